// Gives random scripts to both the robot and a plain model, and compares them after every command.
import random { Rng }
import ./deck { Deck }
import ./driver { send }
import ./model/commands { Block, Command, Load, Move, Spot, Verb, Way }
import ./model/compare { Pair }
import ./model/labware { Height, Labware, Rack }
import ./model/robot { Model }

fn block(slot: Int, row: Int, column: Int, rows: Int = 1) -> Block {
  Block { first: Spot { slot, row, column }, rows }
}

fn reagent(wells: Block, name: Str, volume: Int, way: Way = :plain) -> Command {
  :load(Load { kind: :reagent, block: wells, name, volume, way })
}

fn sample(wells: Block, name: Str, volume: Int, dna: Int = 0) -> Command {
  :load(Load { kind: :sample, block: wells, name, volume, dna })
}

// Slot 2 has a reagent, a pool and a plain lane. Slot 3 has samples, reagents, pools and plain
// wells.
fn layout() -> List<Command> {
  [
    :place_rack(1, :tips200),
    :place(2, :trough12),
    :place(3, :flat384),
    reagent(block(2, 0, 1), "water", 2_000_000),
    :pool(block(2, 0, 2)),
    sample(block(3, 0, 1, rows: 16), "dna", 100_000, dna: 777_777),
    reagent(block(3, 0, 2, rows: 8), "ampure", 100_000, :beads),
    :pool(block(3, 8, 2, rows: 8)),
  ]
}

fn random_volume(edit rng: Rng, largest: Int) -> Int { 1 + rng.below(largest) }

fn random_move(edit rng: Rng, tip_count: Int) -> Move {
  largest = [3, 5_000, 40_000, 120_000][rng.below(4)]
  in_trough = rng.below(3) == 0
  row = if in_trough { 0 } else { rng.below(18 - 2 * tip_count + 1) }
  verb = Verb.all[rng.below(3)]
  Move {
    verb,
    first: Spot { slot: if in_trough { 2 } else { 3 }, row, column: 1 + rng.below(3) },
    volumes: List.filled_by(tip_count, tip => {
      if tip > 0 and rng.below(4) == 0 { 0 } else { random_volume(edit rng, largest) }
    }),
    height: Height.all[rng.below(if rng.below(2) == 0 { 2 } else { Height.all.size })],
    is_above: verb is :dispense and rng.below(2) == 0,
  }
}

test "the robot accepts the same moves as the model, and ends in the same state" {
  var rng = random.new(each(0..40)), pair = Pair {}, accepted = 0
  for command in layout() { expect pair.run(command) }
  for column in 1..=12 {
    expect pair.run(:magnet(2 + rng.below(2), rng.below(2) == 0))
    count = [1, 2, 3, 8][rng.below(4)]
    expect pair.run(:pick_up(Spot { slot: 1, row: 0, column }, count))
    for _ in 0..40 {
      if pair.run(:move(random_move(edit rng, count))) { accepted += 1 }
    }

    expect pair.run(:drop)
    pair.expect_all_wells()
  }

  expect accepted >= 20  // Or the script would show little.
}

test "eight tips can draw or mix down to any height in any labware, and not a nanoliter below it" {
  (labware, height, verb) = (each(Labware.all), each(Height.all), each(Verb.draw, Verb.mix))
  first = Spot { slot: 2, row: 0, column: 1 }
  drawn_from_each = if labware.rows_per_tip == 0 { 8 * 1_000 } else { 1_000 }
  needed = labware.volume_below(height) + drawn_from_each
  setup: List<Command> = [
    :place_rack(1, :tips20),
    :place(2, labware),
    reagent(Block { first, rows: labware.rows }, "water", min(needed, labware.capacity)),
    :pick_up(Spot { slot: 1, row: 0, column: 1 }, 8),
  ]

  var pair = Pair {}
  for command in setup { expect pair.run(command) }

  move = Move { verb, first, volumes: List.filled(8, 1_000), height }
  expect not pair.run(:move(Move { ..move, volumes: List.filled(7, 1_000) + [1_001] }))

  expect pair.run(:move(move)) == (needed <= labware.capacity)

  if verb is :draw and needed <= labware.capacity {
    expect reported(edit pair.deck, "height") >= height.micrometers
  }
}

// A number from the report on the well 2:A1, in thousandths.
fn reported(edit deck: Deck, field: Str) -> Int {
  (_, after) = send(edit deck, "WELL 2:A1").lines()[1].cut_text(" {field}=")
  number = (after else "").cut(' ').0.to_float() else panic("no {field}")
  (number * 1000.0).round().to_int() else panic("{field} is too large")
}

test "a report gives any labware's capacity, and a height from the nanoliter that reaches it" {
  (labware, height) = (each(Labware.all), each(Height.all))
  needed = labware.volume_below(height)
  if not (0 < needed <= labware.capacity) { return }

  var pair = Pair {}
  expect pair.run(:place(2, labware))
  expect reported(edit pair.deck, "capacity") == labware.capacity

  expect pair.run(reagent(block(2, 0, 1), "water", needed - 1))
  expect reported(edit pair.deck, "height") < height.micrometers
  expect pair.run(reagent(block(2, 0, 1), "water", 1))
  expect reported(edit pair.deck, "height") >= height.micrometers
}

test "a full well's liquid is as high as its brim" {
  (labware, depth) = each(
    (Labware.pcr96, 16_000),
    (Labware.flat96, 10_800),
    (Labware.round96, 10_800),
    (Labware.deep96, 36_000),
    (Labware.flat384, 11_500),
    (Labware.trough12, 27_000),
    (Labware.trough1, 25_000),
  )

  var pair = Pair {}
  expect pair.run(:place(2, labware))
  expect pair.run(reagent(block(2, 0, 1), "water", labware.capacity))
  expect reported(edit pair.deck, "height") == depth
}

// ## Every kind of command

// Keeps to a corner of the plate, so that commands often meet. Now and then it's over the edge.
fn random_spot(edit rng: Rng, model: Model) -> Spot {
  slot = if rng.below(30) == 0 { 1 } else { 2 + rng.below(2) }
  labware = model.plates.get(slot) else return Spot { slot, row: 0, column: 1 }
  if rng.below(12) == 0 {
    return Spot { slot, row: rng.below(labware.rows + 1), column: labware.columns + rng.below(2) }
  }

  Spot {
    slot,
    row: rng.below(min(labware.rows, 3)),
    column: 1 + rng.below(min(labware.columns, 3)),
  }
}

fn random_block(edit rng: Rng, model: Model) -> Block {
  Block {
    first: random_spot(edit rng, model),
    rows: [1, 1, 2, 8][rng.below(4)],
    columns: [1, 1, 1, 2][rng.below(4)],
  }
}

fn random_load(edit rng: Rng, model: Model) -> Command {
  wells = random_block(edit rng, model)
  room = if model.well(wells.first) is some(well) { well.capacity - well.volume } else { 0 }
  volume = [room, room + 1, room / 2, rng.below(room + 1), rng.below(room + 1)][rng.below(5)]

  // A sample and a reagent can have the same name, and so can two samples.
  number = rng.below(12)
  name = "n{number}"
  if rng.below(2) == 0 {
    way = Way.all[if rng.below(8) == 0 { rng.below(3) } else { number % 3 }]
    return reagent(wells, name, max(volume, 1), way)
  }

  sample(wells, name, max(volume, 1), [0, 1, 1 + rng.below(500_000), 1_000_000_000][rng.below(4)])
}

// Few random blocks can be shared, so this often aims at a plain well that has been used.
fn random_share(edit rng: Rng, model: Model) -> Command {
  used = model.wells.keys().filter(spot => {
    model.wells[spot].role is :plain and not model.wells[spot].holds_sample()
  })

  if used.is_empty() or rng.below(3) == 0 { return :share(random_block(edit rng, model)) }
  :share(Block { first: used[rng.below(used.size)], rows: [1, 1, 2][rng.below(3)] })
}

// Now and then, a tip's volume is just all that it or its well can take, or a nanoliter more.
fn random_close_move(edit rng: Rng, model: Model) -> Move {
  var move = Move { ..random_move(edit rng, model.tips.size), first: random_spot(edit rng, model) }
  labware = model.plates.get(move.first.slot) else return move
  if move.verb is :dispense and rng.below(4) > 0 {
    for index, tip in model.tips { move.volumes[index] = min(move.volumes[index], tip.volume) }
    move.volumes[0] = max(move.volumes[0], 1)
  }

  if rng.below(3) > 0 { return move }
  index = rng.below(model.tips.size)
  tip = model.tips[index]
  spot = move.spot_under(labware, index)
  well = model.well(spot) else return move
  others = if labware.rows_per_tip == 0 { move.volumes.sum() - move.volumes[index] } else { 0 }
  limit = if move.verb is :dispense {
    min(tip.volume, well.capacity - well.volume - others)
  } else {
    min(tip.capacity - tip.volume, well.volume - labware.volume_below(move.height) - others)
  }

  move.volumes[index] = max(limit + rng.below(2), 1)
  move
}

// Whether the move is accepted, or gets as far as the last two checks, which few random moves do.
fn gets_far(model: Model, move: Move) -> Bool {
  _ = model.after(:move(move)) catch refusal { return refusal.reason is :carryover | :foreign }
  true
}

// Most random moves are refused early, so half of the time this looks for one that isn't.
fn likely_move(edit rng: Rng, model: Model) -> Move {
  for _ in 0..20 * rng.below(2) {
    move = random_close_move(edit rng, model)
    if gets_far(model, move) { return move }
  }

  random_close_move(edit rng, model)
}

// Most often, this is a place that a tip has been taken from.
fn random_place(edit rng: Rng, model: Model) -> Spot {
  taken = model.taken_tips.keys()
  if taken.is_empty() or rng.below(5) == 0 {
    return Spot { slot: 1 + rng.below(5), row: rng.below(9), column: 1 + rng.below(13) }
  }

  taken[rng.below(taken.size)]
}

fn random_command(edit rng: Rng, model: Model) -> Command {
  slot = 1 + rng.below(3)
  is_vacant = not model.plates.has(slot) and not model.racks.has(slot)
  if is_vacant and rng.below(2) == 0 or rng.below(100) == 0 {
    if slot == 1 { return :place_rack(slot, Rack.all[rng.below(Rack.all.size)]) }
    return :place(slot, Labware.all[rng.below(Labware.all.size)])
  }

  if rng.below(if model.tips.is_empty() { 2 } else { 100 }) == 0 {
    first = Spot { slot: 1, row: [0, 0, 1, 6][rng.below(4)], column: 1 + rng.below(13) }
    return :pick_up(first, [1, 2, 3, 8][rng.below(4)])
  }

  match rng.below(430) {
    0 => :reset
    1..=8 => :discard(1 + rng.below(4))  // Slot 4 is always vacant.
    9..=20 => :blow_out
    21..=44 => :drop
    45..=60 => :pool(random_block(edit rng, model))
    61..=130 => random_load(edit rng, model)
    131..=145 => random_share(edit rng, model)
    146..=165 => :magnet(1 + rng.below(4), rng.below(3) > 0)
    166..=195 => :put_back(random_place(edit rng, model))
    _ if model.tips.is_empty() => random_load(edit rng, model)
    else => :move(likely_move(edit rng, model))
  }
}

// This compares the robot with itself, so the wells have to match exactly, rounding and all.
fn expect_same_as_from_inside(deck: Deck, move: Move) {
  var above = copy deck, inside = copy deck
  expect send(edit above, Command.move(move).line())
    == send(edit inside, Command.move(Move { ..move, is_above: false }).line())
  expect above.slots == inside.slots
}

// Returns the verb of each command, and whether it was accepted.
fn run_random_script(seed: u64, length: Int) -> Set<(Text, Bool)> {
  var rng = random.new(seed), pair = Pair {}, outcomes = Set<(Text, Bool)>()
  for _ in 0..length {
    command = random_command(edit rng, pair.model)
    if command is :discard(_) | :reset { pair.expect_all_wells() }
    if command is :move(move) and move.is_above { expect_same_as_from_inside(pair.deck, move) }
    outcomes.add((copy command.line().cut(' ').0, pair.run(command)))
  }

  pair.expect_all_wells()
  outcomes
}

test "the robot agrees with the model on a script with any commands" (seed: u64) {
  _ = run_random_script(seed, 200)
}

test "the model stays exact in a script that discards a tray with 120 mL" {
  script: List<Command> = [
    :place(2, :trough1),
    sample(block(2, 0, 1), "dna", 119_948_589),
    :discard(2),
  ]

  var pair = Pair {}
  for command in script { expect pair.run(command) }
}

test "a long script has every command accepted, and all but RESET refused" {
  set_time_limit(120s)
  outcomes = run_random_script(each(1, 2), 5_000)
  verbs =
    "PLACE SAMPLE REAGENT POOL SHARE MAGNET PICKUP RETURN DRAW DISPENSE MIX BLOWOUT DROP DISCARD"
  for verb in verbs.words() {
    expect outcomes.has((copy verb, true)) and outcomes.has((copy verb, false))
  }

  expect outcomes.has(("RESET", true))
}

// ## Bead cleanups

// The scripts above seldom bind any DNA. Here, the first three rows of slot 3 have samples in
// column 1 and pools in column 2, and slot 2 has a sample in a lane that all the tips share.
fn cleanup_layout() -> List<Command> {
  [
    :place_rack(1, :tips200),
    :place(2, :trough12),
    :place(3, :pcr96),
    reagent(block(2, 0, 1), "ampure", 9_000_000, :beads),
    reagent(block(2, 0, 2), "ethanol", 9_000_000, :binder),
    reagent(block(2, 0, 3), "water", 9_000_000),
    sample(block(2, 0, 4), "bulk", 60_000, dna: 1_000_000_000),
    sample(block(3, 0, 1, rows: 2), "lib", 30_000, dna: 333_333),
    sample(block(3, 2, 1), "blank", 30_000),
    :pool(block(3, 0, 2, rows: 3)),
  ]
}

// Often takes all that a tip or a well has, so that wells run dry.
fn random_cleanup_move(edit rng: Rng, model: Model, verb: Verb, first: Spot) -> Move {
  var move = Move { ..random_move(edit rng, model.tips.size), verb, first, height: :bottom }
  move.is_above = verb is :dispense and rng.below(2) == 0
  labware = model.plates[first.slot]
  for index, tip in model.tips {
    well = model.well(move.spot_under(labware, index)) else panic("the tips are over the plate")
    others = if labware.rows_per_tip == 0 { move.volumes[..index].sum() } else { 0 }
    limit = if verb is :dispense { tip.volume } else { well.volume - others }
    is_stock = well.role is :shared
    wanted = if is_stock or rng.below(2) == 0 { random_volume(edit rng, 40_000) } else { limit }
    move.volumes[index] = max(min(wanted, limit), if index == 0 { 1 } else { 0 })
  }

  move
}

// Returns whether a dry well ever had DNA.
fn run_random_cleanup(seed: u64) -> Bool {
  var rng = random.new(seed), pair = Pair {}, has_dried_dna = false
  for command in cleanup_layout() { expect pair.run(command) }
  for column in 1..=12 {
    expect pair.run(:pick_up(Spot { slot: 1, row: 0, column }, 1 + rng.below(3)))
    stock = Spot { slot: 2, row: 0, column: if column < 4 { 1 } else { 1 + rng.below(3) } }
    _ = pair.run(:move(random_cleanup_move(edit rng, pair.model, :draw, stock)))
    for turn in 0..6 {
      (slot, lane) = [(3, 1), (3, 1), (3, 1), (3, 2), (3, 3), (2, 4)][rng.below(6)]
      expect pair.run(:magnet(slot, rng.below(4) > 0))
      verb = if turn == 0 { Verb.dispense } else { Verb.all[rng.below(3)] }
      move = random_cleanup_move(edit rng, pair.model, verb, Spot { slot, row: 0, column: lane })
      if move.is_above { expect_same_as_from_inside(pair.deck, move) }
      _ = pair.run(:move(move))
      for _, well in pair.model.wells {
        if well.volume == 0 and well.solids.any((name, _) => name != "beads") {
          has_dried_dna = true
        }
      }
    }

    expect pair.run(:drop)
  }

  pair.expect_all_wells()
  for slot in 2..=3 { expect pair.run(:discard(slot)) }
  has_dried_dna
}

test "the robot agrees with the model on a random cleanup" (seed: u64) {
  _ = run_random_cleanup(seed)
}

test "random cleanups often leave DNA in a dry well" {
  expect List
      .filled_by(30, seed => run_random_cleanup(u64(seed)))
      .count(has_dried_dna => has_dried_dna)
    >= 10
}

// ## Parked tips

// The scripts above seldom come back for a used tip. Returns how often this one did.
fn run_random_parking(seed: u64) -> Int {
  var rng = random.new(seed), pair = Pair {}, reuses = 0
  racks: List<Command> = [:place_rack(4, :tips200), :place_rack(5, :tips1000)]
  for command in layout() + racks { expect pair.run(command) }
  for _ in 0..200 {
    command: Command = if pair.model.tips.is_empty() {
      :pick_up(random_place(edit rng, pair.model), [1, 2, 3, 8][rng.below(4)])
    } else {
      match rng.below(20) {
        0 => :drop
        1 => :blow_out
        2..=7 => :move(likely_move(edit rng, pair.model))
        else => :put_back(random_place(edit rng, pair.model))
      }
    }

    is_pickup = pair.run(command) and command is :pick_up(_, _)
    if is_pickup and pair.model.tips.any(tip => not tip.amounts.is_empty()) { reuses += 1 }
  }

  pair.expect_all_wells()
  for slot in 1..=5 { expect pair.run(:discard(slot)) }
  reuses
}

test "the robot agrees with the model on a script that parks its tips" (seed: u64) {
  _ = run_random_parking(seed)
}

test "scripts that park their tips often pick up used ones" {
  expect List.filled_by(10, seed => run_random_parking(u64(seed))).sum() >= 50
}
