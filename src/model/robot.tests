// A plain model of the rules, which scripts.tests compares the robot with. It knows each vessel's
// volume and ingredients, and shares no code with the robot.
import ./commands { Block, Command, Kind, Load, Move, Reason, Refusal, Spot, Way }
import ./labware { Labware, Rack }

// ## Wells and tips

pub type Role = plain | shared | pool

pub data Vessel {
  capacity: Int,
  role: Role = :plain,
  volume: Int = 0,
  // In nanoliters, and not rounded. A name is written as in a report, and a trace is 0.
  amounts: Map<Text, F64> = Map(),
  // The same for DNA and beads, in thousandths. One that isn't in a report is 0, or isn't here.
  solids: Map<Text, F64> = Map(),
  // The ingredients that were loaded or poured here since it last had neither liquid nor DNA.
  held: Set<Text> = Set(),
  // How many splits have affected the amounts since they were last compared. The robot may round
  // each by less than a nanoliter.
  splits: Int = 0,
  // The names in `amounts` that were loaded as binders.
  binders: Set<Text> = Set(),
  // This is none if the robot's rounding decides it, until the two are next compared.
  binds: Bool? = false,
}

// Call this once the volume and the amounts include what was added.
fn Vessel.blend(edit self, added: Int, binds: Bool?) {
  if added == 0 or binds == @binds { return }
  if added == @volume {
    @binds = binds
    return
  }

  excess = @binders.keys().sum(name => @amounts[name]) - F64(@volume) / 3.0
  is_clear = excess.abs() >= F64(@splits * @binders.size)

  // If one of the two is in doubt, the blend is too, unless it comes out like the other.
  has_third = excess >= 0.0
  @binds = if is_clear and (binds == has_third or @binds == has_third) { has_third } else { none }
}

fn of_kind(names: [Text], kind: Kind) -> Set<Text> {
  Set.of(names.filter(name => name.starts_with(kind.name)))
}

// Those that it holds, and those that it has only a trace of.
fn Vessel.samples(self) -> Set<Text> { of_kind(@amounts.keys(), :sample) }

fn Vessel.reagents(self) -> Set<Text> { of_kind(@amounts.keys(), :reagent) }

fn Vessel.has_sample(self) -> Bool { not @samples().is_empty() }

pub fn Vessel.holds_sample(self) -> Bool { not of_kind(@held.keys(), :sample).is_empty() }

fn Vessel.touch(edit self, other: Vessel) {
  for name, _ in other.amounts { _ = @amounts.get_or_insert(name, 0.0) }
}

// The solids that are named in `kept` stay behind.
fn Vessel.pour(edit self, edit target: Vessel, volume: Int, kept: [Text] = []) {
  // Dividing first keeps the amounts exact when all of it is poured.
  fraction = if volume == @volume { 1.0 } else { F64(volume) / F64(@volume) }
  for name in @amounts.keys() {
    share = @amounts[name] * fraction
    @amounts[name] -= share
    target.amounts.get_or_insert(name, 0.0) += share
  }

  for name in @solids.keys().filter(name => not kept.has(name)) {
    share = @solids[name] * fraction
    @solids[name] -= share
    target.solids.get_or_insert(name, 0.0) += share
  }

  @volume -= volume
  target.volume += volume
  target.binders.add_all(@binders)
  target.blend(volume, @binds)
  target.held.add_all(@held)
  has_dna = @solids.any((name, mass) => name != "beads" and mass > 0.0)
  if @volume == 0 and not has_dna { @held.clear() }
}

// A sample that only came by touch spoils any that was put here on purpose, and a pool that it's
// new to.
fn Vessel.is_spoiled(self, before: Vessel) -> Bool {
  @samples().difference(@held).any(stray => {
    @holds_sample() or (@role is :pool and not before.amounts.has(stray))
  })
}

// Whether a shared well doesn't list one of this tip's reagents, or has liquid that doesn't hold
// one that the tip holds.
fn Vessel.is_foreign_to(self, well: Vessel) -> Bool {
  is_unlisted = not well.reagents().has_all(@reagents())
  is_unheld = well.volume > 0 and not well.held.has_all(of_kind(@held.keys(), :reagent))
  well.role is :shared and (is_unlisted or is_unheld)
}

fn may_meet(first: Vessel, second: Vessel) -> Bool {
  not first.has_sample() or not second.has_sample() or first.samples() == second.samples()
}

// ## Commands

pub data Model {
  plates: Map<Int, Labware> = Map(),
  racks: Map<Int, Rack> = Map(),
  wells: Map<Spot, Vessel> = Map(),  // Only those that have been used.
  magnets: Set<Int> = Set(),
  taken_tips: Set<Spot> = Set(),  // The places whose new tips are gone.
  returned_tips: Map<Spot, Vessel> = Map(),
  tips: List<Vessel> = [],
  waste: Vessel = Vessel { capacity: 0 },
  names: Set<Text> = Set(),
  ways: Map<Text, Way> = Map(),  // How each reagent was loaded.
  loaded: Int = 0,
}

pub fn Model.well(self, spot: Spot) -> Vessel? {
  labware = try @plates.get(spot.slot)
  if spot.row >= labware.rows or spot.column > labware.columns { return none }
  if @wells.get(spot) is some(well) { well } else { Vessel { capacity: labware.capacity } }
}

// Fails with the refusal that the robot has to give.
pub fn Model.after(self, command: Command) -> Model {
  var next = copy self
  match command {
    :place(slot, _) | :place_rack(slot, _) if @has_labware(slot) => fail Refusal {
      reason: :occupied,
    }
    :place(slot, labware) => next.plates[slot] = labware
    :place_rack(slot, rack) => next.racks[slot] = rack
    :load(load) => next.load(load)
    :pool(block) => for spot in block.spots() {
      well = @named_well(spot)
      if well.role is :shared { fail Refusal { reason: :shared, spot } }
      next.wells[spot] = Vessel { ..well, role: :pool }
    }
    :share(block) => for spot in block.spots() {
      well = @named_well(spot)
      if well.role is :pool or well.has_sample() { fail Refusal { reason: :shared, spot } }
      if well.role is :plain and well.volume == 0 { fail Refusal { reason: :empty, spot } }
      next.wells[spot] = Vessel { ..well, role: :shared }
    }
    :magnet(slot, _) if not @plates.has(slot) => fail Refusal { reason: :no_plate }
    :magnet(slot, true) => _ = next.magnets.add(slot)
    :magnet(slot, false) => _ = next.magnets.swap_remove(slot)
    :pick_up(first, count) => next.pick_up(first, count)
    :put_back(first) => next.put_back(first)
    :move(move) => return @after_move(move)
    :blow_out | :drop => {
      if @tips.is_empty() { fail Refusal { reason: :no_tips } }
      for edit tip in next.tips { tip.pour(edit next.waste, tip.volume) }
      if command is :drop { next.tips = [] }
    }
    :discard(slot) => next.discard(slot)
    :reset => return Model {}
  }

  next
}

fn Model.has_labware(self, slot: Int) -> Bool { @plates.has(slot) or @racks.has(slot) }

fn Model.named_well(self, spot: Spot) -> Vessel {
  if not @plates.has(spot.slot) { fail Refusal { reason: :no_plate } }
  @well(spot) else fail Refusal { reason: :reach, spot }
}

fn Model.load(edit self, load: Load) {
  Load { kind, block, name, volume, dna, way } = load
  for spot in block.spots() {
    is_numbered = kind is :sample and block.spots().size > 1
    label = if is_numbered { "sample {name}-{spot.position()}" } else { "{kind.name} {name}" }
    var well = @named_well(spot)
    fault: Reason? = match kind {
      :sample if @names.has(label) => :duplicate
      :sample if well.role is :shared => :shared
      :sample if well.has_sample() => :mixup
      :reagent if well.role is :pool or well.has_sample() => :shared
      _ if well.volume + volume > well.capacity => :spill
      else => none
    }

    if fault is some(reason) { fail Refusal { reason, spot } }
    if kind is :sample { @names.add(label) } else { well.role = :shared }
    well.held.add(label)
    well.volume += volume
    well.amounts.get_or_insert(label, 0.0) += F64(volume)
    if way is not :plain { well.binders.add(label) }
    well.blend(volume, way is not :plain)
    if dna > 0 { well.solids["dna {label.trim_prefix("sample ")}"] = F64(dna) }
    if way is :beads { well.solids.get_or_insert("beads", 0.0) += F64(volume) }
    @wells[spot] = well
    @loaded += volume
  }

  if kind is :reagent and @ways.get_or_insert(name, way) != way { fail Refusal { reason: :kind } }
}

fn is_on_rack(spot: Spot) -> Bool { spot.row < 8 and spot.column <= 12 }

fn Model.pick_up(edit self, first: Spot, count: Int) {
  if not @tips.is_empty() { fail Refusal { reason: :has_tips } }
  rack = @racks.get(first.slot) else fail Refusal { reason: :no_rack }
  for tip, spot in (Block { first, rows: count }).spots() {
    if not is_on_rack(spot) { fail Refusal { reason: :reach, tip, spot } }
    if @taken_tips.add(spot) {
      @tips.push(Vessel { capacity: rack.capacity })
    } else {
      @tips.push(@returned_tips.swap_remove(spot) else fail Refusal { reason: :used, tip, spot })
    }
  }
}

fn Model.put_back(edit self, first: Spot) {
  if @tips.is_empty() { fail Refusal { reason: :no_tips } }
  rack = @racks.get(first.slot) else fail Refusal { reason: :no_rack }
  if rack.capacity != @tips[0].capacity { fail Refusal { reason: :size } }
  for tip, spot in (Block { first, rows: @tips.size }).spots() {
    if not is_on_rack(spot) { fail Refusal { reason: :reach, tip, spot } }
    is_filled = not @taken_tips.has(spot) or @returned_tips.has(spot)
    if is_filled { fail Refusal { reason: :filled, tip, spot } }
    @returned_tips[spot] = @tips[tip]
  }

  @tips = []
}

fn Model.discard(edit self, slot: Int) {
  if not @has_labware(slot) { fail Refusal { reason: :vacant } }
  for spot in @wells.keys().filter(spot => spot.slot == slot) {
    @wells[spot].pour(edit @waste, @wells[spot].volume)
  }

  for spot in @returned_tips.keys().filter(spot => spot.slot == slot) {
    @returned_tips[spot].pour(edit @waste, @returned_tips[spot].volume)
  }

  @plates.retain((each, _) => each != slot)
  @magnets.retain(each => each != slot)
  @racks.retain((each, _) => each != slot)
  @wells.retain((spot, _) => spot.slot != slot)
  @taken_tips.retain(spot => spot.slot != slot)
  @returned_tips.retain((spot, _) => spot.slot != slot)
}

// ## Moves

fn Move.active_tips(self) -> List<Int> {
  List.filled_by(@volumes.size, tip => tip).filter(tip => @volumes[tip] > 0)
}

// The tips that go into the same well as this one, including itself.
fn Move.tips_with(self, labware: Labware, tip: Int) -> List<Int> {
  @active_tips().filter(other => @spot_under(labware, other) == @spot_under(labware, tip))
}

// Fails for the first tip in which `fault` finds one. It's given the tip's index and its well.
fn Model.check_tips(self, move: Move, fault: fn(Int, Vessel) -> Reason?) {
  for tip in move.active_tips() {
    spot = move.spot_under(@plates[move.first.slot], tip)
    well = @well(spot) else fail Refusal { reason: :reach, tip, spot }
    if fault(tip, well) is some(reason) { fail Refusal { reason, tip, spot } }
  }
}

// Judges the move, with its refusals in the order that they rank. Only carryover goes by the wells
// as the move leaves them.
fn Model.after_move(self, move: Move) -> Model {
  labware = @plates.get(move.first.slot) else fail Refusal { reason: :no_plate }
  if @tips.is_empty() { fail Refusal { reason: :no_tips } }
  if move.volumes.size != @tips.size { fail Refusal { reason: :mismatch } }

  @check_tips(move, (_, _) => none)  // Every tip has to reach a well.

  @check_tips(move, (index, well) => {
    tip = @tips[index]
    if well.role is :shared and tip.has_sample() { return :shared }
    if well.role is :pool and move.verb is :dispense { return none }
    earlier = move.tips_with(labware, index).filter(other => other < index)
    are_apart = may_meet(tip, well) and earlier.all(other => may_meet(tip, @tips[other]))
    if are_apart { none } else { :mixup }
  })

  @check_tips(move, (index, well) => {
    (tip, volume) = (@tips[index], move.volumes[index])
    so_far = move.tips_with(labware, index).filter(other => other <= index)
    moved = so_far.sum(other => move.volumes[other])
    match move.verb {
      :dispense if volume > tip.volume => :short
      :dispense if well.volume + moved > well.capacity => :spill
      :draw | :mix if tip.volume + volume > tip.capacity => :overfill
      :draw | :mix if well.volume - moved < labware.volume_below(move.height) => :air
      else => none
    }
  })

  next = @with_liquid_moved(move)
  for spot in move.active_tips().map(tip => move.spot_under(labware, tip)) {
    if next.wells[spot].is_spoiled(@named_well(spot)) { fail Refusal { reason: :carryover, spot } }
  }

  @check_tips(move, (index, well) => if @tips[index].is_foreign_to(well) { :foreign } else { none })
  next
}

// The names of the solids that a tip can't draw from this well.
fn Model.on_magnet(self, spot: Spot) -> List<Text> {
  if not @magnets.has(spot.slot) { return [] }
  well = @wells[spot]
  if well.solids.has("beads") and well.binds == true { well.solids.keys() } else { ["beads"] }
}

fn Model.with_liquid_moved(self, move: Move) -> Model {
  labware = @plates[move.first.slot]
  var next = copy self
  for index in move.active_tips() {
    spot = move.spot_under(labware, index)
    next.wells.get_or_insert(spot, Vessel { capacity: labware.capacity }).touch(@tips[index])
  }

  for index in move.active_tips() {
    spot = move.spot_under(labware, index)
    edit well = next.wells[spot]
    edit tip = next.tips[index]
    well.splits = move.tips_with(labware, index).size * if move.verb is :mix { 2 } else { 1 }
    tip.splits = well.splits
    if not move.is_above { tip.touch(well) }
    if move.verb is not :dispense { well.pour(edit tip, move.volumes[index], @on_magnet(spot)) }
  }

  if move.verb is :draw { return next }
  for index in move.active_tips() {
    next.tips[index].pour(edit next.wells[move.spot_under(labware, index)], move.volumes[index])
  }

  next
}
