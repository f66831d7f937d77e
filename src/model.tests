// Compares the robot with a plain model of the rules, over random scripts. The model knows each
// vessel's volume and ingredients, and shares no code with the robot.
import random
import ./deck { Deck }
import ./driver { deck_after, perform, send }

type Vessel {
  capacity: Int,
  role: Text = "plain",
  volume: Int = 0,
  // In nanoliters, and not rounded. A name is written as in a report, and a trace is 0.
  amounts: Map<Text, F64> = Map(),
  // How many splits have affected the amounts since they were last compared. The robot may round
  // each by less than a nanoliter.
  splits: Int = 0,
}

fn Vessel.samples(self) -> Set<Text> {
  Set.of(@amounts.keys().filter(name => name.starts_with("sample")))
}

fn Vessel.touch(edit self, other: Vessel) {
  for name, _ in other.amounts { _ = @amounts.get_or_insert(name, 0.0) }
}

fn Vessel.pour(edit self, edit target: Vessel, volume: Int) {
  for name in @amounts.keys() {
    share = if volume == 0 { 0.0 } else { @amounts[name] * F64(volume) / F64(@volume) }
    @amounts[name] -= share
    target.amounts.get_or_insert(name, 0.0) += share
  }

  @volume -= volume
  target.volume += volume
}

type Verb = draw | dispense | mix
type Move { verb: Verb, in_trough: Bool, row: Int, column: Int, volumes: List<Int>, is_low: Bool }

type Model {
  wells: Map<Text, Vessel> = Map(),
  tips: List<Vessel> = [],
  waste: Vessel = Vessel { capacity: 0 },
}

fn microliters(nanoliters: Int) -> Text { "{nanoliters / 1000}.{(nanoliters % 1000).zero_pad(3)}" }

fn Move.well_under(self, tip: Int) -> Text {
  if @in_trough { "2:A{@column}" } else { "3:{Char('A' + u8(@row + 2 * tip))}{@column}" }
}

// The liquid below a tip at 0.5 mm, worked out by hand from the wells' sizes.
fn Move.out_of_reach(self) -> Int {
  if @is_low { 0 } else if @in_trough { 36_388 } else { 5_445 }
}

fn Move.line(self) -> Text {
  volumes = @volumes.map(volume => microliters(volume)).join(",")
  height: Str = if @is_low and @verb is not :dispense { " AT 0" } else { "" }
  "{@verb.name.upper_ascii()} {@well_under(0)} {volumes}{height}"
}

fn may_meet(first: Vessel, second: Vessel) -> Bool {
  first.samples().is_empty() or second.samples().is_empty() or first.samples() == second.samples()
}

// Judges the move by looking at all the tips at once. Returns none if it has to be refused.
fn Model.after(self, move: Move) -> Model? {
  active = List.filled_by(@tips.size, tip => tip).filter(tip => move.volumes[tip] > 0)
  for index in active {
    (tip, volume, address) = (@tips[index], move.volumes[index], move.well_under(index))
    well = try @wells.get(address)
    together = active.filter(other => move.well_under(other) == address)
    moved = together.sum(other => move.volumes[other])

    if well.role == "shared" and not tip.samples().is_empty() { return none }
    are_apart = may_meet(tip, well) and together.all(other => may_meet(tip, @tips[other]))
    if not are_apart and not (well.role == "pool" and move.verb is :dispense) { return none }

    fits = if move.verb is :dispense {
      volume <= tip.volume and well.volume + moved <= well.capacity
    } else {
      tip.volume + volume <= tip.capacity and well.volume - moved >= move.out_of_reach()
    }

    if not fits { return none }
  }

  var next = copy self
  for index in active { next.wells[move.well_under(index)].touch(@tips[index]) }
  for index in active {
    edit well = next.wells[move.well_under(index)]
    edit tip = next.tips[index]
    together = active.count(other => move.well_under(other) == move.well_under(index))
    well.splits = if move.verb is :mix { 2 * together } else { together }
    tip.splits = well.splits
    tip.touch(well)
    if move.verb is not :dispense { well.pour(edit tip, move.volumes[index]) }
  }

  if move.verb is :draw { return next }
  for index in active {
    next.tips[index].pour(edit next.wells[move.well_under(index)], move.volumes[index])
  }

  next
}

// Slot 2 has a reagent, a pool and a plain lane. Slot 3 has samples, reagents, pools and plain
// wells.
const layout: List<Text> = [
  "PLACE 1 tips200",
  "PLACE 2 trough12",
  "PLACE 3 flat384",
  "REAGENT 2:A1 water 2000",
  "POOL 2:A2",
  "SAMPLE 3:A1-P1 dna 100",
  "REAGENT 3:A2-H2 tris 100",
  "POOL 3:I2-P2",
]

fn Model.laid_out() -> Model {
  var wells = Map<Text, Vessel>()
  lane = Vessel { capacity: 15_137_200 }
  wells["2:A1"] = Vessel {
    ..lane,
    role: "shared",
    volume: 2_000_000,
    amounts: only("reagent water", 2_000_000),
  }

  wells["2:A2"] = Vessel { ..lane, role: "pool" }
  wells["2:A3"] = lane

  well = Vessel { capacity: 125_235 }
  for row in "ABCDEFGHIJKLMNOP".chars {
    wells["3:{row}1"] = Vessel {
      ..well,
      volume: 100_000,
      amounts: only("sample dna-{row}1", 100_000),
    }

    wells["3:{row}2"] = if row <= 'H' {
      Vessel { ..well, role: "shared", volume: 100_000, amounts: only("reagent tris", 100_000) }
    } else {
      Vessel { ..well, role: "pool" }
    }

    wells["3:{row}3"] = well
  }

  Model { wells }
}

fn only(name: Text, volume: Int) -> Map<Text, F64> { Map.of_pairs([(name, F64(volume))]) }

fn random_move(edit rng: random.Rng, tip_count: Int) -> Move {
  largest = [3, 5_000, 40_000, 120_000][rng.below(4)]
  Move {
    verb: Verb.all[rng.below(3)],
    in_trough: rng.below(3) == 0,
    row: rng.below(18 - 2 * tip_count + 1),
    column: 1 + rng.below(3),
    volumes: List.filled_by(tip_count, tip => if tip > 0 and rng.below(4) == 0 {
      0
    } else {
      1 + rng.below(largest)
    }),
    is_low: rng.below(2) == 0,
  }
}

fn nanoliters(word: Str) -> F64 {
  if word == "trace" { return 0.0 }
  ((word.to_float() else panic("{word} isn't a volume")) * 1000.0).round()
}

// Checks a report's heading and ingredients. The model then takes on the robot's rounding, so that
// the allowance for it never builds up.
fn Vessel.expect_report(edit self, lines: [Str]) {
  volume = lines[0].words().first_where(word => word.starts_with("volume=")) else panic("no volume")
  expect nanoliters(volume.trim_prefix("volume=")) == F64(@volume)
  expect Set.of(lines[1..].map(line => copy line.cut_last(' ').0)) == Set.of(@amounts.keys())
  for line in lines[1..] {
    (name, amount) = line.cut_last(' ')
    real = nanoliters(amount else panic("no amount"))
    expect real == @amounts[name] or (real - @amounts[name]).abs() < F64(@splits)
    @amounts[name] = real
  }

  @splits = 0
}

// Compares these wells, the tips and the waste.
fn Model.expect_agreement(edit self, edit deck: Deck, addresses: [Text]) {
  for address in addresses {
    @wells[address].expect_report(send(edit deck, "WELL {address}").lines()[1..])
  }

  report = send(edit deck, "TIPS")
  tips = report.split_text("\ntip ").list()[1..]
  expect tips.size == @tips.size
  for index, tip in tips { @tips[index].expect_report(tip.lines()) }

  @waste.expect_report(send(edit deck, "WASTE").lines()[1..])
}

test "the robot accepts the same moves as the model, and ends in the same state" {
  var rng = random.new(each(0..40)), deck = deck_after(layout.map(line => line[..]))
  var model = Model.laid_out(), accepted = 0
  for column in 1..=12 {
    count = [1, 2, 3, 8][rng.below(4)]
    perform(edit deck, ["PICKUP 1:A{column} {count}"])
    model.tips = List.filled(count, Vessel { capacity: 200_000 })

    for _ in 0..25 {
      move = random_move(edit rng, count)
      expected = model.after(move)
      was_accepted = send(edit deck, move.line()) == "OK"
      expect (move.line(), was_accepted) == (move.line(), expected is not none)
      if expected is some(next) {
        model = copy next
        accepted += 1
      }

      model.expect_agreement(
        edit deck,
        model.wells.keys().filter(each => model.wells[each].splits > 0),
      )
    }

    perform(edit deck, ["DROP"])
    for edit tip in model.tips { tip.pour(edit model.waste, tip.volume) }
    model.tips = []
    model.expect_agreement(edit deck, model.wells.keys())
  }

  expect accepted >= 20  // Or the script would show little.
}
