// Parses a line into a request. README.md lists the commands.
import ./address { Address, Block, Column, Position, Row, SlotNumber }
import ./labware { Model }
import ./liquid { Ingredient, Kind, Nanoliters, Way }
import ./refusal { Reason }
import ./shape { Micrometers }
import ./solids { Mass }
import ./steps { Action, Level, Step, Volumes }
import ./tip { TipCount }
import ./units

pub const max_line_size = 1_024

// How far above the bottom of a well the tips stop, unless the caller says.
const default_height: Micrometers = 500

const max_dna: Mass = 1_000_000_000  // A million nanograms.

pub type Request = command(Command) | query(Query)

pub type Command =
  | place(slot: SlotNumber, model: Model)
  | discard(SlotNumber)
  | load(wells: Block, ingredient: Ingredient, volume: Nanoliters, dna: Mass)
  | make_pools(Block)
  | share(Block)
  | set_magnet(slot: SlotNumber, is_on: Bool)
  | pick_up(first: Address, count: TipCount)
  | return_tips(first: Address)
  | blow_out
  | drop_tips
  | pipette(Step)
  | reset

pub type Query = deck | well(Address) | tips | waste | totals

fn without_comment(line: [u8]) -> [u8] { line.cut('#').0 }

// The caller may have meant such a line as several, so even its comment could hide a request.
fn has_inner_carriage_return(line: [u8]) -> Bool { line.trim().has('\r') }

pub fn needs_reply(line: [u8]) -> Bool {
  has_inner_carriage_return(line) or not without_comment(line).trim().is_empty()
}

// Returns none for a line that is blank, or has only a comment.
pub fn parse(line: [u8]) -> Request? {
  if has_inner_carriage_return(line) { fail Reason.newline }
  words = (without_comment(line).utf8() else fail Reason.unknown).words().list()
  verb = try words.first()
  arguments = words[1..]
  match verb {
    "PLACE" => {
      [slot, model] = arguments else fail Reason.syntax
      :command(:place(parse_slot(slot), Model.named(model) else fail Reason.model))
    }
    "DISCARD" => :command(:discard(parse_slot(only_argument(arguments))))
    "SAMPLE" => :command(parse_load(:sample, arguments))
    "REAGENT" => :command(parse_load(:reagent, arguments))
    "POOL" => :command(:make_pools(parse_block(only_argument(arguments))))
    "SHARE" => :command(:share(parse_block(only_argument(arguments))))
    "MAGNET" => :command(parse_magnet(arguments))
    "PICKUP" => :command(parse_pick_up(arguments))
    "RETURN" => :command(:return_tips(parse_address(only_argument(arguments))))
    "DRAW" => {
      (rest, height) = split_height(arguments)
      :command(parse_step(:draw(height), rest))
    }
    "DISPENSE" => {
      (rest, level) = split_level(arguments)
      :command(parse_step(:dispense(level), rest))
    }
    "MIX" => {
      (rest, height) = split_height(arguments)
      :command(parse_step(:mix(height), rest))
    }
    "BLOWOUT" => without_arguments(arguments, :command(:blow_out))
    "DROP" => without_arguments(arguments, :command(:drop_tips))
    "RESET" => without_arguments(arguments, :command(:reset))
    "TIPS" => without_arguments(arguments, :query(:tips))
    "WELL" => :query(:well(parse_address(only_argument(arguments))))
    "WASTE" => without_arguments(arguments, :query(:waste))
    "TOTALS" => without_arguments(arguments, :query(:totals))
    "DECK" => without_arguments(arguments, :query(:deck))
    else => fail Reason.unknown
  }
}

fn without_arguments(arguments: [Str], take request: Request) -> Request {
  if not arguments.is_empty() { fail Reason.syntax }
  request
}

fn only_argument(arguments: [Str]) -> Str {
  [argument] = arguments else fail Reason.syntax
  argument
}

fn parse_load(kind: Kind, arguments: [Str]) -> Command {
  [wells, name, volume, ..] = arguments else fail Reason.syntax
  var way = Way.plain, mass: Str? = none
  match arguments[3..] {
    [] => {}
    ["DNA", word] if kind is :sample => mass = word
    ["BINDS"] if kind is :reagent => way = :binder
    ["BEADS"] if kind is :reagent => way = :beads
    else => fail Reason.syntax
  }

  block = parse_block(wells)
  ingredient = Ingredient.new(kind, name, way) else fail Reason.name
  :load(
    block,
    ingredient,
    parse_volume(volume),
    if mass is some(word) { parse_mass(word) } else { 0 },
  )
}

fn parse_mass(word: Str) -> Mass {
  mass = units.parse_thousandths(word) else fail Reason.mass
  if not (0 < mass <= max_dna) { fail Reason.mass }
  mass
}

fn parse_magnet(arguments: [Str]) -> Command {
  match arguments {
    [slot, "ON"] => :set_magnet(parse_slot(slot), true)
    [slot, "OFF"] => :set_magnet(parse_slot(slot), false)
    else => fail Reason.syntax
  }
}

fn parse_pick_up(arguments: [Str]) -> Command {
  match arguments {
    [first] => :pick_up(parse_address(first), tip.tips_per_head)
    [first, count] => :pick_up(parse_address(first), parse_tip_count(count))
    else => fail Reason.syntax
  }
}

fn parse_tip_count(word: Str) -> TipCount {
  TipCount.of(word.parse_digits(10) else fail Reason.count) else fail Reason.count
}

fn parse_step(action: Action, arguments: [Str]) -> Command {
  [address, volumes] = arguments else fail Reason.syntax
  :pipette(Step { action, address: parse_address(address), volumes: parse_volumes(volumes) })
}

// Takes an optional "AT height" off the end of the arguments.
fn split_height(arguments: [Str]) -> ([Str], Micrometers) {
  [_, _, "AT", word] = arguments else return (arguments, default_height)
  micrometers = units.parse_thousandths(word) else fail Reason.height
  (arguments[..2], Micrometers.of(micrometers) else fail Reason.height)
}

// Takes an optional "ABOVE" off the end of the arguments.
fn split_level(arguments: [Str]) -> ([Str], Level) {
  if arguments is [_, _, "ABOVE"] { (arguments[..2], :above) } else { (arguments, :inside) }
}

// ## Volumes

fn parse_volume_or_zero(word: Str) -> Nanoliters {
  Nanoliters.of(units.parse_thousandths(word) else fail Reason.volume) else fail Reason.volume
}

fn parse_volume(word: Str) -> Nanoliters {
  volume = parse_volume_or_zero(word)
  if volume == 0 { fail Reason.volume }
  volume
}

fn parse_volumes(word: Str) -> Volumes {
  if not word.has(',') { return :same(parse_volume(word)) }
  :per_tip(word.split(',').map(item => parse_volume_or_zero(item)))
}

// ## Addresses

fn parse_slot(word: Str) -> SlotNumber {
  SlotNumber.of(word.parse_digits(10) else fail Reason.slot) else fail Reason.slot
}

fn parse_position(word: Str) -> Position {
  [letter, ..] = word.bytes else fail Reason.address
  row = Row.of(Int(letter) - 'A') else fail Reason.address
  number = word.bytes[1..].parse_digits(10) else fail Reason.address
  Position { row, column: Column.of(number - 1) else fail Reason.address }
}

fn parse_address(word: Str) -> Address {
  (slot, rest) = word.cut(':')
  position = parse_position(rest else fail Reason.address)
  Address { slot: parse_slot(slot), position }
}

fn parse_block(word: Str) -> Block {
  (start, end) = word.cut('-')
  Address { slot, position: first } = parse_address(start)
  last = if end is some(corner) { parse_position(corner) } else { first }
  if last.row < first.row or last.column < first.column { fail Reason.address }
  Block { slot, first, last }
}
