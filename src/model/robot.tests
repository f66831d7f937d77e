// A plain model of the rules, which scripts.tests compares the robot with. It knows each vessel's
// volume and ingredients, and shares no code with the robot.
import ./commands { Block, Command, Kind, Load, Move, Spot, Way }
import ./labware { Labware, Rack }

pub type Role = plain | shared | pool

pub data Vessel {
  capacity: Int,
  role: Role = :plain,
  volume: Int = 0,
  // In nanoliters, and not rounded. A name is written as in a report, and a trace is 0.
  amounts: Map<Text, F64> = Map(),
  // The same for DNA and beads, in thousandths. One that isn't in a report is 0, or isn't here.
  solids: Map<Text, F64> = Map(),
  // The ingredients that were loaded or poured here since it last had neither liquid nor DNA.
  held: Set<Text> = Set(),
  // How many splits have affected the amounts since they were last compared. The robot may round
  // each by less than a nanoliter.
  splits: Int = 0,
  // The names in `amounts` that were loaded as binders.
  binders: Set<Text> = Set(),
  // This is none if the robot's rounding decides it, until the two are next compared.
  binds: Bool? = false,
}

// Call this once the volume and the amounts include what was added.
fn Vessel.blend(edit self, added: Int, binds: Bool?) {
  if added == 0 or binds == @binds { return }
  if added == @volume {
    @binds = binds
    return
  }

  excess = @binders.keys().sum(name => @amounts[name]) - F64(@volume) / 3.0
  is_clear = excess.abs() >= F64(@splits * @binders.size)

  // If one of the two is in doubt, the blend is too, unless it comes out like the other.
  has_third = excess >= 0.0
  @binds = if is_clear and (binds == has_third or @binds == has_third) { has_third } else { none }
}

fn of_kind(names: [Text], kind: Kind) -> Set<Text> {
  Set.of(names.filter(name => name.starts_with(kind.name)))
}

// Those that it holds, and those that it has only a trace of.
fn Vessel.samples(self) -> Set<Text> { of_kind(@amounts.keys(), :sample) }

fn Vessel.reagents(self) -> Set<Text> { of_kind(@amounts.keys(), :reagent) }

pub fn Vessel.holds_sample(self) -> Bool { not of_kind(@held.keys(), :sample).is_empty() }

fn Vessel.touch(edit self, other: Vessel) {
  for name, _ in other.amounts { _ = @amounts.get_or_insert(name, 0.0) }
}

// The solids that are named in `kept` stay behind.
fn Vessel.pour(edit self, edit target: Vessel, volume: Int, kept: [Text] = []) {
  // Dividing first keeps the amounts exact when all of it is poured.
  fraction = if volume == @volume { 1.0 } else { F64(volume) / F64(@volume) }
  for name in @amounts.keys() {
    share = @amounts[name] * fraction
    @amounts[name] -= share
    target.amounts.get_or_insert(name, 0.0) += share
  }

  for name in @solids.keys().filter(name => not kept.has(name)) {
    share = @solids[name] * fraction
    @solids[name] -= share
    target.solids.get_or_insert(name, 0.0) += share
  }

  @volume -= volume
  target.volume += volume
  target.binders.add_all(@binders)
  target.blend(volume, @binds)
  target.held.add_all(@held)
  has_dna = @solids.any((name, mass) => name != "beads" and mass > 0.0)
  if @volume == 0 and not has_dna { @held.clear() }
}

// A sample that only came by touch spoils any that was put here on purpose, and a pool that it's
// new to.
fn Vessel.is_spoiled(self, before: Vessel) -> Bool {
  @samples().difference(@held).any(stray => {
    @holds_sample() or (@role is :pool and not before.amounts.has(stray))
  })
}

fn may_meet(first: Vessel, second: Vessel) -> Bool {
  first.samples().is_empty() or second.samples().is_empty() or first.samples() == second.samples()
}

pub data Model {
  plates: Map<Int, Labware> = Map(),
  racks: Map<Int, Rack> = Map(),
  wells: Map<Spot, Vessel> = Map(),  // Only those that have been used.
  magnets: Set<Int> = Set(),
  taken_tips: Set<Spot> = Set(),  // The places whose new tips are gone.
  returned_tips: Map<Spot, Vessel> = Map(),
  tips: List<Vessel> = [],
  waste: Vessel = Vessel { capacity: 0 },
  names: Set<Text> = Set(),
  ways: Map<Text, Way> = Map(),  // How each reagent was loaded, by its name in a report.
  loaded: Int = 0,
}

pub fn Model.well(self, spot: Spot) -> Vessel? {
  labware = try @plates.get(spot.slot)
  if spot.row >= labware.rows or spot.column > labware.columns { return none }
  if @wells.get(spot) is some(well) { well } else { Vessel { capacity: labware.capacity } }
}

// Returns none if the command has to be refused.
pub fn Model.after(self, command: Command) -> Model? {
  var next = copy self
  match command {
    :place(slot, _) | :place_rack(slot, _) if @has_labware(slot) => return none
    :place(slot, labware) => next.plates[slot] = labware
    :place_rack(slot, rack) => next.racks[slot] = rack
    :load(load) if @is_wrong_kind(load) => return none
    :load(load) => return @after_loading(load)
    :pool(block) => for spot in block.spots() {
      well = try @well(spot)
      if well.role is :shared { return none }
      next.wells[spot] = Vessel { ..well, role: :pool }
    }
    :share(block) => for spot in block.spots() {
      well = try @well(spot)
      is_mix = well.role is :plain and well.samples().is_empty() and well.volume > 0
      if well.role is not :shared and not is_mix { return none }
      next.wells[spot] = Vessel { ..well, role: :shared }
    }
    :magnet(slot, _) if not @plates.has(slot) => return none
    :magnet(slot, true) => _ = next.magnets.add(slot)
    :magnet(slot, false) => _ = next.magnets.swap_remove(slot)
    :pick_up(first, count) => {
      if not @tips.is_empty() or first.row + count > 8 or first.column > 12 { return none }
      next.tips = List.filled(count, Vessel { capacity: (try @racks.get(first.slot)).capacity })
      for index, spot in (Block { first, rows: count }).spots() {
        if next.taken_tips.add(spot) { continue }
        next.tips[index] = try next.returned_tips.swap_remove(spot)
      }
    }
    :put_back(first) if @return_refusal(first) is not none => return none
    :put_back(first) => {
      for index, tip in @tips {
        next.returned_tips[Spot { ..first, row: first.row + index }] = tip
      }

      next.tips = []
    }
    :move(move) if @foreign_refusal(move) is not none => return none
    :move(move) => return @after_safe_move(move)
    :blow_out | :drop => {
      if @tips.is_empty() { return none }
      for edit tip in next.tips { tip.pour(edit next.waste, tip.volume) }
      if command is :drop { next.tips = [] }
    }
    :discard(slot) => {
      if not @has_labware(slot) { return none }
      for spot in @wells.keys().filter(spot => spot.slot == slot) {
        next.wells[spot].pour(edit next.waste, @wells[spot].volume)
      }

      for spot in @returned_tips.keys().filter(spot => spot.slot == slot) {
        next.returned_tips[spot].pour(edit next.waste, @returned_tips[spot].volume)
      }

      next.plates.retain((each, _) => each != slot)
      next.magnets.retain(each => each != slot)
      next.racks.retain((each, _) => each != slot)
      next.wells.retain((spot, _) => spot.slot != slot)
      next.taken_tips.retain(spot => spot.slot != slot)
      next.returned_tips.retain((spot, _) => spot.slot != slot)
    }
    :reset => return Model {}
  }

  next
}

fn Model.has_labware(self, slot: Int) -> Bool { @plates.has(slot) or @racks.has(slot) }

pub fn Model.return_refusal(self, first: Spot) -> Text? {
  if @tips.is_empty() { return "ERR no_tips" }
  rack = @racks.get(first.slot) else return "ERR no_rack"
  if rack.capacity != @tips[0].capacity { return "ERR size" }
  for index, spot in (Block { first, rows: @tips.size }).spots() {
    place = "tip={index + 1} well={spot.address()}"
    if spot.row >= 8 or spot.column > 12 { return "ERR reach {place}" }
    if not @taken_tips.has(spot) or @returned_tips.has(spot) { return "ERR filled {place}" }
  }

  none
}

// Whether the only fault is a reagent that was loaded another way before.
pub fn Model.is_wrong_kind(self, load: Load) -> Bool {
  way = @ways.get("{load.kind.name} {load.name}") else return false
  way != load.way and @after_loading(load) is not none
}

fn Model.after_loading(self, load: Load) -> Model? {
  Load { kind, block, name, volume, dna, way } = load
  var next = copy self
  for spot in block.spots() {
    is_numbered = kind is :sample and block.spots().size > 1
    label = if is_numbered { "sample {name}-{spot.position()}" } else { "{kind.name} {name}" }
    var well = try @well(spot)
    if not well.samples().is_empty() or well.volume + volume > well.capacity { return none }
    match kind {
      :sample => if well.role is :shared or not next.names.add(label) { return none }
      :reagent if well.role is :pool => return none
      :reagent => well.role = :shared
    }

    well.held.add(label)
    well.volume += volume
    well.amounts.get_or_insert(label, 0.0) += F64(volume)
    if way is not :plain { well.binders.add(label) }
    well.blend(volume, way is not :plain)
    if dna > 0 { well.solids["dna {label.trim_prefix("sample ")}"] = F64(dna) }
    if way is :beads { well.solids.get_or_insert("beads", 0.0) += F64(volume) }
    if kind is :reagent { next.ways[label] = way }
    next.wells[spot] = well
    next.loaded += volume
  }

  next
}

fn Move.active_tips(self) -> List<Int> {
  List.filled_by(@volumes.size, tip => tip).filter(tip => @volumes[tip] > 0)
}

// The tips that go into the same well as this one, including itself.
fn Move.tips_with(self, labware: Labware, tip: Int) -> List<Int> {
  @active_tips().filter(other => @spot_under(labware, other) == @spot_under(labware, tip))
}

// Judges the move by looking at all the tips at once. `after` also looks for foreign reagents, and
// at what the move leaves behind.
pub fn Model.allows(self, move: Move) -> Bool {
  labware = @plates.get(move.first.slot) else return false
  move.volumes.size == @tips.size and move.active_tips().all(index => {
    (tip, volume) = (@tips[index], move.volumes[index])
    well = @well(move.spot_under(labware, index)) else return false
    together = move.tips_with(labware, index)
    moved = together.sum(other => move.volumes[other])

    if well.role is :shared and not tip.samples().is_empty() { return false }
    are_apart = may_meet(tip, well) and together.all(other => may_meet(tip, @tips[other]))
    if not are_apart and not (well.role is :pool and move.verb is :dispense) { return false }

    if move.verb is :dispense {
      volume <= tip.volume and well.volume + moved <= well.capacity
    } else {
      tip.volume + volume <= tip.capacity
        and well.volume - moved >= labware.volume_below(move.height)
    }
  })
}

// The reply to a move whose only fault is a reagent that is foreign to a shared well.
pub fn Model.foreign_refusal(self, move: Move) -> Text? {
  if not @allows(move) { return none }
  for index in move.active_tips() {
    spot = move.spot_under(@plates[move.first.slot], index)
    well = try @well(spot)
    is_unlisted = not well.reagents().has_all(@tips[index].reagents())
    is_unheld =
      well.volume > 0 and not well.held.has_all(of_kind(@tips[index].held.keys(), :reagent))
    if well.role is :shared and (is_unlisted or is_unheld) {
      if @after_safe_move(move) is none { return none }
      return "ERR foreign tip={index + 1} well={spot.address()}"
    }
  }

  none
}

// Returns none if the move has any fault other than a foreign reagent.
fn Model.after_safe_move(self, move: Move) -> Model? {
  if not @allows(move) { return none }
  next = @after_moving(move)
  for spot, well in next.wells {
    if well.is_spoiled(try @well(spot)) { return none }
  }

  next
}

// The names of the solids that a tip can't draw from this well.
fn Model.on_magnet(self, spot: Spot) -> List<Text> {
  if not @magnets.has(spot.slot) { return [] }
  well = @wells[spot]
  if well.solids.has("beads") and well.binds == true { well.solids.keys() } else { ["beads"] }
}

fn Model.after_moving(self, move: Move) -> Model {
  labware = @plates[move.first.slot]
  var next = copy self
  for index in move.active_tips() {
    spot = move.spot_under(labware, index)
    next.wells.get_or_insert(spot, Vessel { capacity: labware.capacity }).touch(@tips[index])
  }

  for index in move.active_tips() {
    spot = move.spot_under(labware, index)
    edit well = next.wells[spot]
    edit tip = next.tips[index]
    well.splits = move.tips_with(labware, index).size * if move.verb is :mix { 2 } else { 1 }
    tip.splits = well.splits
    if not move.is_above { tip.touch(well) }
    if move.verb is not :dispense { well.pour(edit tip, move.volumes[index], @on_magnet(spot)) }
  }

  if move.verb is :draw { return next }
  for index in move.active_tips() {
    next.tips[index].pour(edit next.wells[move.spot_under(labware, index)], move.volumes[index])
  }

  next
}
