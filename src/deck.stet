// The whole robot, and the commands that change it.
import ./address { Address, Block, SlotNumber }
import ./labware { Model }
import ./liquid { Liquid, Measure }
import ./loading { Portion }
import ./plate { Plate }
import ./rack { Rack }
import ./refusal { Reason, Refusal }
import ./rules
import ./steps { Step }
import ./tip { Tip, TipCount }
import ./well { Well }

pub type Slot = vacant | plate(Plate) | rack(Rack)

pub spec fn Slot.quantity(self, measure: Measure) -> Int {
  match self {
    :vacant => 0
    :plate(plate) => plate.quantity(measure)
    :rack(rack) => rack.quantity(measure)
  }
}

pub type Deck {
  pub readonly slots: List<Slot>,
  pub readonly tips: List<Tip>,  // Those on the head, starting with the one nearest to row A.
  pub readonly waste: Liquid,
  pub readonly loaded: Liquid,  // All that callers have put in wells by hand.
}
  claim @slots.size == address.slot_count and @tips.size <= tip.tips_per_head

  // No liquid, DNA or beads appear or vanish.
  claim every measure: Measure {
    @slots.sum(slot => slot.quantity(measure))
        + @tips.sum(tip => tip.liquid.quantity(measure))
        + @waste.quantity(measure)
      == @loaded.quantity(measure)
  }

  // A well that holds a sample has no trace of one that wasn't poured into it.
  claim every slot in @slots { rules.has_no_contamination(slot) }

  // Only loading changes what the total has to be.
  claim every method except [load] { identical(@loaded, old @loaded) }

  // A command that is refused changes nothing, so if one tip can't perform a step, none does.
  claim every method {
    if fails { identical(self, old self) }
  }

  // A clean tip only comes with a new rack, and a clean well with a new plate.
  claim every method except [drop_tips, return_tips] { rules.keeps_tip_traces(old @tips, @tips) }
  claim every method except [discard, pick_up, return_tips] { rules.keeps_racks(old self, self) }
  claim every method except [discard] { rules.keeps_plates(old self, self) }

  // Only a step can bring samples together, and `pipette` claims which steps do.
  claim every method except [pipette] { rules.adds_to_no_sample(old self, self) }
  claim every method except [pipette] { rules.keeps_samples_apart(old self, self) }

  // Nothing is thrown away unless a caller says so.
  claim every method except [blow_out, discard, drop_tips] { identical(@waste, old @waste) }

  // The rules let pools off, so only a caller may make one.
  claim every method except [make_pools] { rules.marks_no_well(:pool, old self, self) }

  // A well is only shared because a caller said so.
  claim every method except [load, share] { rules.marks_no_well(:shared, old self, self) }

  // A magnet is off for a new plate, and stays as a caller set it until the plate is discarded.
  claim every method except [discard, set_magnet] { rules.keeps_magnets(old self, self) }

  // Only loading or a step can free DNA, and `pipette` claims that a draw on the magnet doesn't.
  claim every method except [load, pipette] { rules.keeps_dna_bound(old self, self) }

pub fn Deck.new() -> Deck {
  Deck {
    slots: List.filled(address.slot_count, Slot.vacant),
    tips: [],
    waste: Liquid.empty(),
    loaded: Liquid.empty(),
  }
}

pub fn Deck.plate(self, slot: SlotNumber) -> read Plate {
  :plate(plate) = @slots[slot - 1] else fail Reason.no_plate
  plate
}

pub fn Deck.well(self, address: Address) -> read Well {
  // A report looks at the well that a step's first tip goes into, when both have this address.
  claim if succeeds {
    @slots[address.slot - 1] is :plate(found)
      and address.position.row < found.model.rows
      and identical(
        result,
        found.wells[rules.well_index(found.model, address.position.row, address.position.column)],
      )
  }

  plate = @plate(address.slot)
  plate.wells[plate.index_of(address.position) else fail Reason.reach]
}

pub data Totals { loaded: Int, wells: Int, tips: Int, waste: Int }

pub fn Deck.totals(self) -> Totals {
  claim result.wells + result.tips + result.waste == result.loaded
  claim result.loaded == @loaded.volume and result.waste == @waste.volume
  claim result.wells
    == @slots.sum(slot => if slot is :plate(plate) { plate.quantity(:everything) } else { 0 })

  in_racks = @slots.sum(slot => if slot is :rack(rack) { rack.volume() } else { 0 })
  Totals {
    loaded: @loaded.volume,
    wells: @slots.sum(slot => if slot is :plate(plate) { plate.volume() } else { 0 }),
    tips: @tips.sum(tip => tip.liquid.volume) + in_racks,
    waste: @waste.volume,
  }
}

// ## Laying out

pub fn Deck.place(edit self, slot: SlotNumber, model: Model) {
  if @slots[slot - 1] is not :vacant { fail Reason.occupied }
  @slots[slot - 1] = match model {
    :plate(plate_model) => :plate(Plate.new(plate_model))
    :rack(rack_model) => :rack(Rack.new(rack_model))
  }
}

// Whatever a plate's wells or a rack's tips hold goes in the waste with it.
pub fn Deck.discard(edit self, slot: SlotNumber) {
  claim succeeds == ((old @slots)[slot - 1] is not :vacant) and identical(@tips, old @tips)
  claim if succeeds {
    @slots[slot - 1] is :vacant and rules.keeps_other_slots(slot, old self, self)
  }

  match @slots[slot - 1] {
    :vacant => fail Reason.vacant
    :plate(plate) => @waste.add(plate.contents())
    :rack(rack) => @waste.add(rack.contents())
  }

  @slots[slot - 1] = :vacant
}

// Puts liquid in a plate's wells by hand.
pub fn Deck.load(edit self, slot: SlotNumber, portions: [Portion]) {
  // The total that liquid is conserved against is what callers really loaded.
  claim if succeeds {
    every measure: Measure {
      @loaded.quantity(measure)
        == old @loaded.quantity(measure)
          + portions.sum(portion => rules.portion_quantity(portion, measure))
    }
  }

  claim if succeeds {
    (old @slots)[slot - 1] is :plate(before)
      and @slots[slot - 1] is :plate(after)
      and rules.has_portions(before, after, portions)
      and rules.shares_only_reagents(before, after, portions)
  }

  claim rules.keeps_other_slots(slot, old self, self) and identical(@tips, old @tips)

  // A sample's name is taken for good.
  claim if succeeds { rules.are_new_samples(portions, old @loaded) }
  claim if succeeds {
    every portion in portions { @loaded.has(portion.ingredient) }
  }

  claim @loaded.has_all_of(old @loaded)

  // The first of these that fails gives the refusal. A name that's loaded another way would count
  // as one more ingredient, so its kind has to be checked before the quota.
  var plate = copy @plate(slot), loaded = copy @loaded
  loaded.add(loading.fill_wells(edit plate, slot, portions, @loaded))
  loading.check_kinds(loaded, portions)
  loading.check_quota(loaded)

  @loaded = loaded
  @slots[slot - 1] = :plate(plate)
}

pub fn Deck.make_pools(edit self, block: Block) {
  claim if succeeds { rules.marks_block(block, :pool, old self, self) }

  @slots[block.slot - 1] = :plate(@plate(block.slot).marked(block, :pool))
}

// Makes shared reagents of what the wells already have, such as a mix that the robot made.
pub fn Deck.share(edit self, block: Block) {
  claim succeeds == rules.can_share(block, old self)
  claim if succeeds { rules.marks_block(block, :shared, old self, self) }
  claim identical(@tips, old @tips)

  @slots[block.slot - 1] = :plate(@plate(block.slot).marked(block, :shared))
}

pub fn Deck.set_magnet(edit self, slot: SlotNumber, is_on: Bool) {
  claim succeeds == ((old @slots)[slot - 1] is :plate(_))
  claim if succeeds { rules.sets_magnet(slot, is_on, old self, self) }

  :plate(plate) = edit @slots[slot - 1] else fail Reason.no_plate
  plate.is_on_magnet = is_on
}

// ## Tips

// Takes tips from one column of a rack, starting at `first`.
pub fn Deck.pick_up(edit self, first: Address, count: TipCount) {
  claim succeeds == rules.can_take_tips(first, count, old self)
  claim if succeeds { rules.takes_tips(first, count, old self, self) }

  if not @tips.is_empty() { fail Reason.has_tips }
  :rack(before) = @slots[first.slot - 1] else fail Reason.no_rack

  var rack = copy before, tips = List<Tip>()
  for index in 0..count {
    invariant tips.size == index and rules.differ_by(tips, first.position, rack, before)
    invariant index == 0 or rules.has_places(before, first.position, index, are_filled: true)
    invariant every measure: Measure {
      rack.quantity(measure) + tips.sum(each => each.liquid.quantity(measure))
        == before.quantity(measure)
    }

    place = first.rows_down(index) else fail Refusal { reason: :reach, tip: index + 1 }
    tip = rack.take_tip(place.position) catch reason {
      fail Refusal { reason, tip: index + 1, well: place }
    }

    tips.push(tip)
  }

  @tips = tips
  @slots[first.slot - 1] = :rack(rack)
}

// Puts all the tips in one column of a rack, starting at `first`, with whatever they hold.
pub fn Deck.return_tips(edit self, first: Address) {
  claim succeeds == rules.can_return_tips(first, old self)
  claim if succeeds { rules.returns_tips(first, old self, self) }
  claim rules.tips_on(self) == rules.tips_on(old self)

  if @tips.is_empty() { fail Reason.no_tips }
  :rack(before) = @slots[first.slot - 1] else fail Reason.no_rack
  if @tips.any(tip => tip.model != before.model) { fail Reason.size }

  var rack = copy before
  for index, tip in @tips {
    invariant rules.differ_by(@tips[..index], first.position, before, rack)
    invariant index == 0 or rules.has_places(before, first.position, index, are_filled: false)
    invariant rules.tips_in(rack) == rules.tips_in(before) + index
    invariant every measure: Measure {
      rack.quantity(measure)
        == before.quantity(measure) + @tips[..index].sum(each => each.liquid.quantity(measure))
    }

    place = first.rows_down(index) else fail Refusal { reason: :reach, tip: index + 1 }
    rack.put_tip(place.position, tip) catch reason {
      fail Refusal { reason, tip: index + 1, well: place }
    }
  }

  @tips = []
  @slots[first.slot - 1] = :rack(rack)
}

// Empties the tips from above the waste, so that they touch nothing.
pub fn Deck.blow_out(edit self) {
  claim succeeds == not (old @tips).is_empty()
  claim every tip in @tips {
    every measure: Measure { tip.liquid.quantity(measure) == 0 }
  }

  claim @tips.size == (old @tips).size and identical(@slots, old @slots)

  if @tips.is_empty() { fail Reason.no_tips }
  for index in 0..@tips.size { @waste.add(@tips[index].blow_out()) }
}

// Whatever the tips hold goes in the waste with them.
pub fn Deck.drop_tips(edit self) {
  claim succeeds == not (old @tips).is_empty()
  claim @tips.is_empty() and identical(@slots, old @slots)

  if @tips.is_empty() { fail Reason.no_tips }

  for index, tip in @tips {
    invariant every measure: Measure {
      @waste.quantity(measure)
        == old @waste.quantity(measure) + @tips[..index].sum(each => each.liquid.quantity(measure))
    }

    @waste.add(tip.liquid)
  }

  @tips = []
}

// ## Pipetting

pub fn Deck.pipette(edit self, step: Step) {
  claim succeeds == rules.is_safe(step, old self)
  claim if succeeds { rules.obeys_step_rules(step, old self, self) }
  claim if rules.draws_on_magnet(step, old self) { rules.keeps_dna_bound(old self, self) }

  // The first stage that fails gives the refusal. Each goes through the tips in order.
  // 1. no_plate, then no_tips, then mismatch, then reach.
  slot = step.address.slot
  before = @plate(slot)
  strokes = step.strokes(before, @tips.size)

  // 2. shared or mixup.
  var plate = copy before, tips = copy @tips
  steps.leave_traces(edit plate.wells, tips, strokes, step.action.arrival())

  // 3. overfill or else air for a draw or a mix, and short or else spill for a dispense.
  steps.move_liquid(edit plate.wells, edit tips, strokes, step.action)

  // 4. carryover.
  proof steps.strokes_pass_ingredients(step, before, @tips, strokes, plate)
  proof steps.carryover_shows(step, self, before, plate)
  steps.check_carryover(before.wells, plate.wells, strokes)

  // 5. foreign.
  steps.check_foreign_reagents(before.wells, @tips, strokes)

  @slots[slot - 1] = :plate(plate)
  @tips = tips
  proof steps.samples_meet_only_in_pools(step, old self, self)
}
