// Why the server refused a request, or closed a connection. Every ERR line is written here.
import ./address { Address }
import ./protocol { max_line_size }

// The caller gets the case's name, for scripts, and its message, for people.
pub table Reason | message: Str {
  busy           | "the server is full"
  stopping       | "the server is shutting down"
  long           | "a line has at most {max_line_size} bytes"
  unfinished     | "the last line has no newline, so it wasn't run"
  newline        | "the line has a carriage return inside it, so it wasn't run"
  unknown        | "there is no such command"
  syntax         | "the arguments don't fit the command"
  slot           | "a slot is a number from 1 to 12"
  model          | "there is no such labware"
  address        | "a well is written as 2:A1, and a block of wells as 2:A1-H12"
  volume         | "a volume is a positive number of microliters, with at most 3 decimals"
  mass           | "a mass is 0.001 to 1000000 nanograms, with at most 3 decimals"
  height         | "a height is 0 to 1000 millimeters, with at most 3 decimals"
  name           | "a name is 1 to 48 letters, digits, dashes, underscores or dots"
  count          | "the head has 1 to 8 tips"
  occupied       | "the slot is taken"
  vacant         | "the slot is empty"
  no_plate       | "there is no plate in that slot"
  no_rack        | "there is no tip rack in that slot"
  used           | "that tip has already been taken"
  size           | "that rack is for another model of tip"
  filled         | "there is already a tip in that place"
  has_tips       | "the head already has tips"
  no_tips        | "the head has no tips"
  mismatch       | "the list needs one volume for each tip on the head"
  reach          | "that is off the edge of the labware"
  duplicate      | "a sample already has that name"
  kind           | "that reagent was loaded another way: plain, BINDS or BEADS"
  empty          | "the well has no liquid, so make the mix first"
  quota          | "there are too many samples and reagents"
  memory         | "the server is low on memory, so discard a plate or reset"
  spill          | "the well would overflow"
  overfill       | "the tip can't hold that much"
  air            | "the liquid would fall below the tip, which would draw air"
  short          | "the tip holds less than that"
  shared         | "a sample would get into a shared reagent"
  foreign        | "the tip would bring a different reagent into a shared one"
  mixup          | "different samples would meet"
  carryover      | "a stray trace of a sample would end up in a pool or in another sample"
}

// A reason, and where it applies. Tips count from 1.
pub data Refusal { reason: Reason, tip: Int? = none, well: Address? = none }

pub fn Refusal.line(self) -> Text {
  var line = "ERR {@reason.name}"
  if @tip is some(number) { line.add(" tip={number}") }
  if @well is some(address) { line.add(" well={address}") }
  "{line} - {@reason.message}"
}
