// The model's commands and refusals, and the lines that stand for them.
import ./labware { Height, Labware, Rack }

// Rows count from 0, and columns from 1.
pub data Spot { slot: Int, row: Int, column: Int }
pub data Block { first: Spot, rows: Int = 1, columns: Int = 1 }
pub type Kind = sample | reagent

// How a reagent is loaded, and the word that ends its line.
pub table Way | word: Str {
  plain       | ""
  binder      | "BINDS"
  beads       | "BEADS"
}

pub data Load { kind: Kind, block: Block, name: Text, volume: Int, dna: Int = 0, way: Way = :plain }

pub type Verb = draw | dispense | mix

pub data Move {
  verb: Verb,
  first: Spot,
  volumes: List<Int>,
  height: Height,
  is_above: Bool = false,
}

pub type Command =
  | place(Int, Labware)
  | place_rack(Int, Rack)
  | load(Load)
  | pool(Block)
  | share(Block)
  | magnet(Int, Bool)
  | pick_up(Spot, Int)
  | put_back(Spot)
  | move(Move)
  | blow_out
  | drop
  | discard(Int)
  | reset

pub type Reason =
  | occupied
  | vacant
  | no_plate
  | no_rack
  | used
  | size
  | filled
  | has_tips
  | no_tips
  | mismatch
  | reach
  | duplicate
  | kind
  | empty
  | spill
  | overfill
  | air
  | short
  | shared
  | foreign
  | mixup
  | carryover

// The tip is an index into the head.
pub data Refusal { reason: Reason, tip: Int? = none, spot: Spot? = none }

fn thousandths(count: Int) -> Text { "{count / 1000}.{(count % 1000).zero_pad(3)}" }

pub fn Spot.position(self) -> Text { "{Char('A' + u8(@row))}{@column}" }

pub fn Spot.address(self) -> Text { "{@slot}:{@position()}" }

pub fn Block.spots(self) -> List<Spot> {
  List.filled_by(@rows * @columns, index => {
    Spot { ..@first, row: @first.row + index % @rows, column: @first.column + index / @rows }
  })
}

fn Block.address(self) -> Text {
  "{@first.address()}-{@spots()[@rows * @columns - 1].position()}"
}

pub fn Command.line(self) -> Text {
  match self {
    :place(slot, labware) => "PLACE {slot} {labware.name}"
    :place_rack(slot, rack) => "PLACE {slot} {rack.name}"
    :load(load) => load.line()
    :pool(block) => "POOL {block.address()}"
    :share(block) => "SHARE {block.address()}"
    :magnet(slot, is_on) => "MAGNET {slot} {if is_on { "ON" } else { "OFF" }}"
    :pick_up(first, count) => "PICKUP {first.address()} {count}"
    :put_back(first) => "RETURN {first.address()}"
    :move(move) => move.line()
    :blow_out => "BLOWOUT"
    :drop => "DROP"
    :discard(slot) => "DISCARD {slot}"
    :reset => "RESET"
  }
}

fn Load.line(self) -> Text {
  line = "{@kind.name.upper_ascii()} {@block.address()} {@name} {thousandths(@volume)}"
  if @dna > 0 { "{line} DNA {thousandths(@dna)}" } else { "{line} {@way.word}" }
}

fn Move.line(self) -> Text {
  volumes = @volumes.map(volume => thousandths(volume)).join(",")
  line = "{@verb.name.upper_ascii()} {@first.address()} {volumes}"
  if @is_above { return "{line} ABOVE" }
  if @verb is :dispense or @height is :usual { return line }
  "{line} AT {thousandths(@height.micrometers)}"
}

// Without its message. A spot beyond row Z has no address.
pub fn Refusal.line(self) -> Text {
  var line = "ERR {@reason.name}"
  if @tip is some(index) { line.add(" tip={index + 1}") }
  if @spot is some(spot) and spot.row < 26 { line.add(" well={spot.address()}") }
  line
}

pub fn Move.spot_under(self, labware: Labware, tip: Int) -> Spot {
  Spot { ..@first, row: @first.row + tip * labware.rows_per_tip }
}
