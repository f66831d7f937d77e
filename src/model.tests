// Compares the robot with a plain model of the rules, over random scripts. The model knows each
// vessel's volume and what it has touched, and shares no code with the robot.
import random
import ./deck { Deck }
import ./driver { deck_after, perform, send }
import ./liquid { Liquid }

// Names are written as in a report, such as "sample dna-A1".
type Vessel { capacity: Int, role: Text = "plain", volume: Int = 0, touched: Set<Text> = Set() }

fn Vessel.samples(self) -> Set<Text> {
  Set.of(@touched.keys().filter(name => name.starts_with("sample")))
}

type Verb = draw | dispense | mix
type Move { verb: Verb, in_trough: Bool, row: Int, column: Int, volumes: List<Int>, is_low: Bool }
type Model { wells: Map<Text, Vessel> = Map(), tips: List<Vessel> = [], waste: Int = 0 }

fn microliters(nanoliters: Int) -> Text { "{nanoliters / 1000}.{(nanoliters % 1000).zero_pad(3)}" }

fn Move.well_under(self, tip: Int) -> Text {
  if @in_trough { "2:A{@column}" } else { "3:{Char('A' + u8(@row + 2 * tip))}{@column}" }
}

// The liquid below a tip at 0.5 mm, worked out by hand from the wells' sizes.
fn Move.out_of_reach(self) -> Int {
  if @is_low { 0 } else if @in_trough { 36_388 } else { 5_445 }
}

fn Move.line(self) -> Text {
  volumes = @volumes.map(volume => microliters(volume)).join(",")
  height: Str = if @is_low and @verb is not :dispense { " AT 0" } else { "" }
  "{@verb.name.upper_ascii()} {@well_under(0)} {volumes}{height}"
}

fn may_meet(first: Vessel, second: Vessel) -> Bool {
  first.samples().is_empty() or second.samples().is_empty() or first.samples() == second.samples()
}

// Judges the move by looking at all the tips at once. Returns none if it has to be refused.
fn Model.after(self, move: Move) -> Model? {
  var next = copy self
  active = List.filled_by(@tips.size, tip => tip).filter(tip => move.volumes[tip] > 0)
  for index in active {
    (tip, volume, address) = (@tips[index], move.volumes[index], move.well_under(index))
    well = try @wells.get(address)
    together = active.filter(other => move.well_under(other) == address)
    moved = together.sum(other => move.volumes[other])

    if well.role == "shared" and not tip.samples().is_empty() { return none }
    are_apart = may_meet(tip, well) and together.all(other => may_meet(tip, @tips[other]))
    if not are_apart and not (well.role == "pool" and move.verb is :dispense) { return none }

    fits = if move.verb is :dispense {
      volume <= tip.volume and well.volume + moved <= well.capacity
    } else {
      tip.volume + volume <= tip.capacity and well.volume - moved >= move.out_of_reach()
    }

    if not fits { return none }

    var touched = copy well.touched
    for other in together { touched.add_all(@tips[other].touched) }
    gain = match move.verb {
      :draw => volume
      :dispense => -volume
      :mix => 0
    }

    next.tips[index] = Vessel { ..tip, volume: tip.volume + gain, touched }
    next.wells[address].volume -= gain
    next.wells[address].touched = touched
  }

  next
}

// Slot 2 has a reagent, a pool and a plain lane. Slot 3 has samples, reagents, pools and plain
// wells.
const layout: List<Text> = [
  "PLACE 1 tips200",
  "PLACE 2 trough12",
  "PLACE 3 flat384",
  "REAGENT 2:A1 water 2000",
  "POOL 2:A2",
  "SAMPLE 3:A1-P1 dna 100",
  "REAGENT 3:A2-H2 tris 100",
  "POOL 3:I2-P2",
]

fn Model.laid_out() -> Model {
  var wells = Map<Text, Vessel>()
  lane = Vessel { capacity: 15_137_200 }
  wells["2:A1"] = Vessel {
    ..lane,
    role: "shared",
    volume: 2_000_000,
    touched: only("reagent water"),
  }

  wells["2:A2"] = Vessel { ..lane, role: "pool" }
  wells["2:A3"] = lane

  well = Vessel { capacity: 125_235 }
  for row in "ABCDEFGHIJKLMNOP".chars {
    wells["3:{row}1"] = Vessel { ..well, volume: 100_000, touched: only("sample dna-{row}1") }
    wells["3:{row}2"] = if row <= 'H' {
      Vessel { ..well, role: "shared", volume: 100_000, touched: only("reagent tris") }
    } else {
      Vessel { ..well, role: "pool" }
    }

    wells["3:{row}3"] = well
  }

  Model { wells }
}

fn only(name: Str) -> Set<Text> { Set.of([copy name]) }

fn random_move(edit rng: random.Rng, tip_count: Int) -> Move {
  largest = [3, 5_000, 40_000, 120_000][rng.below(4)]
  Move {
    verb: Verb.all[rng.below(3)],
    in_trough: rng.below(3) == 0,
    row: rng.below(18 - 2 * tip_count + 1),
    column: 1 + rng.below(3),
    volumes: List.filled_by(tip_count, tip => if tip > 0 and rng.below(4) == 0 {
      0
    } else {
      1 + rng.below(largest)
    }),
    is_low: rng.below(2) == 0,
  }
}

fn expect_same(real: Liquid, modeled: Vessel) {
  expect real.volume == modeled.volume
  expect Set.of(real.amounts.value.map((each, _) => "{each}")) == modeled.touched
}

fn expect_agreement(edit deck: Deck, model: Model) {
  for address, vessel in model.wells {
    report = send(edit deck, "WELL {address}").lines()
    volume = report[1].words().list()[3].trim_prefix("volume=").to_float() else panic("no volume")
    expect (volume * 1000.0).round() == F64(vessel.volume)
    expect Set.of(report[2..].map(line => copy line.cut_last(' ').0)) == vessel.touched
  }

  expect deck.waste.volume == model.waste
}

test "the robot accepts the same moves as the model, and ends in the same state" {
  var rng = random.new(each(0..40)), deck = deck_after(layout.map(line => line[..]))
  var model = Model.laid_out(), accepted = 0
  for column in 1..=12 {
    count = [1, 2, 3, 8][rng.below(4)]
    perform(edit deck, ["PICKUP 1:A{column} {count}"])
    model.tips = List.filled(count, Vessel { capacity: 200_000 })

    for _ in 0..25 {
      move = random_move(edit rng, count)
      expected = model.after(move)
      was_accepted = send(edit deck, move.line()) == "OK"
      expect (move.line(), was_accepted) == (move.line(), expected is not none)
      if expected is some(next) {
        model = copy next
        accepted += 1
      }

      for index, tip in deck.tips { expect_same(tip.liquid, model.tips[index]) }
    }

    perform(edit deck, ["DROP"])
    model.waste += model.tips.sum(tip => tip.volume)
    expect_agreement(edit deck, model)
  }

  expect accepted >= 20  // Or the script would show little.
}
