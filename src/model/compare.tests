// Gives commands to both the robot and the model, and compares the robot's reports with the model.
import ../deck { Deck }
import ../driver { send }
import ./commands { Block, Command, Spot }
import ./robot { Model, Vessel }

pub data Pair { deck: Deck = Deck.new(), model: Model = Model {} }

// Gives the command to both, and returns whether they accepted it.
pub fn Pair.run(edit self, command: Command) -> Bool {
  line = command.line()
  reply = send(edit @deck, line)
  next = @model.after(command) catch refusal {
    expect (line, reply) == (line, refusal.line())
    return false
  }

  expect (line, reply) == (line, "OK")
  changed = next.wells.keys().filter(spot => next.wells.get(spot) != @model.wells.get(spot))
  @model = next
  for spot in changed { @expect_well(spot) }
  @expect_slots()
  @expect_tips()
  @model.waste.expect_report(send(edit @deck, "WASTE").lines()[1..], @deck.waste.binds)
  @expect_totals()
  true
}

fn Pair.expect_slots(edit self) {
  slots = send(edit @deck, "DECK")
  marked = slots.lines().filter(each => each.ends_with(" magnet"))
  expect Set.of(marked.filter_map(each => each.words().list()[1].to_int())) == @model.magnets
  for slot, rack in @model.racks {
    taken = @model.taken_tips.count(spot => spot.slot == slot)
    returned = @model.returned_tips.count((spot, _) => spot.slot == slot)
    expect slots.lines().has("slot {slot} {rack.name} tips={96 - taken + returned}")
  }
}

fn Pair.expect_tips(edit self) {
  report = send(edit @deck, "TIPS")
  tips = report.split_text("\ntip ").list()[1..]
  expect tips.size == @model.tips.size
  for index, tip in tips {
    @model.tips[index].expect_report(tip.lines(), @deck.tips[index].liquid.binds)
  }
}

fn Pair.expect_totals(edit self) {
  totals = [
    @model.loaded,
    @model.wells.values().sum(well => well.volume),
    (@model.tips + @model.returned_tips.values()).sum(tip => tip.volume),
    @model.waste.volume,
  ]
  expect send(edit @deck, "TOTALS").lines()[1..].map(each => nanoliters(each.cut(' ').1 else ""))
    == totals.map(total => F64(total))
}

// Compares every well, even those that no command was meant to reach.
pub fn Pair.expect_all_wells(edit self) {
  for slot, labware in copy @model.plates {
    first = Spot { slot, row: 0, column: 1 }
    for spot in (Block { first, rows: labware.rows, columns: labware.columns }).spots() {
      @expect_well(spot)
    }
  }
}

fn Pair.expect_well(edit self, spot: Spot) {
  var well = @model.well(spot) else panic("there is no such well")
  report = send(edit @deck, "WELL {spot.address()}")
  expect report.lines()[1].starts_with("well {spot.address()} {well.role.name} ")
  index = (spot.column - 1) * @model.plates[spot.slot].rows + spot.row
  well.expect_report(report.lines()[1..], @deck.plate(spot.slot).wells[index].liquid.binds)
  if @model.wells.has(spot) { @model.wells[spot] = well }
}

fn nanoliters(word: Str) -> F64 {
  if word == "trace" { return 0.0 }
  ((word.to_float() else panic("{word} isn't a volume")) * 1000.0).round()
}

// Checks a report's heading and its list, and whether the liquid binds, which no report shows. The
// model then takes on the robot's rounding, so that the allowance for it never builds up.
fn Vessel.expect_report(edit self, lines: [Str], binds: Bool) {
  volume = lines[0].words().first_where(word => word.starts_with("volume=")) else panic("no volume")
  expect nanoliters(volume.trim_prefix("volume=")) == F64(@volume)
  expect lines[1..].is_sorted()
  var amounts = Map<Text, F64>(), solids = Map<Text, F64>()
  for line in lines[1..] {
    (name, amount) = line.cut_last(' ')
    real = nanoliters(amount else panic("no amount"))
    if name.starts_with("sample ") or name.starts_with("reagent ") {
      amounts[name] = real
    } else {
      expect real > 0.0 and @solids.has(name)
      solids[name] = real
    }
  }

  expect Set.of(amounts.keys()) == Set.of(@amounts.keys())
  for name, exact in @amounts { expect @is_close(amounts[name], exact) }
  for name, exact in @solids { expect @is_close(solids.get(name) else 0.0, exact) }

  // Each split rounds all the DNA together to the nearest thousandth. 0.0001 allows for floats.
  dna = @solids.keys().filter(name => name != "beads")
  dna_error = dna.sum(name => (solids.get(name) else 0.0) - @solids[name])
  expect dna_error.abs() <= F64(@splits) / 2.0 + 0.0001

  if @volume > 0 and @binds is some(expected) { expect binds == expected }
  @binds = binds
  @amounts = amounts
  @solids = solids
  @splits = 0
}

fn Vessel.is_close(self, real: F64, exact: F64) -> Bool {
  real == exact or (real - exact).abs() < F64(@splits)
}
