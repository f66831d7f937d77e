// Parses a line into a request. README.md lists the commands.
import ./labware { Model, SlotNumber }
import ./refusal { Reason }

pub type Request = command(Command) | query(Query)

pub type Command = place(slot: SlotNumber, model: Model)

pub type Query = | deck

// Returns none for a line that is blank, or has only a comment.
pub fn parse(line: [u8]) -> Request? {
  (code, _) = line.cut('#')
  words = (code.utf8() else fail Reason.unknown).words().list()
  verb = try words.first()
  arguments = words[1..]
  match verb {
    "PLACE" => {
      [slot, model] = arguments else fail Reason.syntax
      :command(:place(parse_slot(slot), Model.named(model) else fail Reason.model))
    }
    "DECK" => without_arguments(arguments, :query(:deck))
    else => fail Reason.unknown
  }
}

fn without_arguments(arguments: [Str], take request: Request) -> Request {
  if not arguments.is_empty() { fail Reason.syntax }
  request
}

fn parse_slot(word: Str) -> SlotNumber {
  SlotNumber.of(word.parse_digits(10) else fail Reason.slot) else fail Reason.slot
}
