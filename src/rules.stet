// The terms of the claims about whole commands. They speak of what the caller wrote and of the deck
// before and after. They mustn't call the code that decides on a command or carries it out, or one
// slip would change both. They do rely on the labware's sizes and the formulas in shape.stet.
import ./address { Address, Block, Position }
import ./deck { Deck, Portion, Slot }
import ./labware { PlateModel }
import ./liquid { Ingredient, Liquid, Measure }
import ./plate { Plate }
import ./rack { Rack }
import ./solids { Solid }
import ./steps { Action, Step }
import ./tip { Tip }
import ./well { Role, Well }

// ## What a step asks for

pub spec fn volume_for(step: Step, tip: Int) -> Int {
  match step.volumes {
    :same(volume) => volume
    :per_tip(listed) => listed.get(tip) else 0
  }
}

pub spec fn row_under(step: Step, model: PlateModel, tip: Int) -> Int {
  step.address.position.row + tip * model.rows_per_tip
}

pub spec fn is_over_plate(step: Step, model: PlateModel, tip: Int) -> Bool {
  row_under(step, model, tip) < model.rows and step.address.position.column < model.columns
}

// An index into the plate's wells, if the tip is over the plate.
pub spec fn well_under(step: Step, model: PlateModel, tip: Int) -> Int {
  step.address.position.column * model.rows + row_under(step, model, tip)
}

// The volumes of all the tips that go into one well, which in a trough can be eight.
pub spec fn volume_at(step: Step, model: PlateModel, tip_count: Int, well: Int) -> Int {
  range_list(0, tip_count).sum(tip => {
    if well_under(step, model, tip) == well { volume_for(step, tip) } else { 0 }
  })
}

// How much more a tip holds after it has moved this volume.
pub spec fn gain(action: Action, volume: Int) -> Int {
  match action {
    :draw(_) => volume
    :dispense(_) => -volume
    :mix(_) => 0
  }
}

// ## What an accepted step does

// Every tip that has a volume moved just that much, and the other tips are as they were.
pub spec fn moved_tips(step: Step, before: [Tip], after: [Tip]) -> Bool {
  after.size == before.size and every index, tip in after {
    volume = volume_for(step, index)
    tip.liquid.volume == before[index].liquid.volume + gain(step.action, volume)
      and (if volume == 0 { identical(tip, before[index]) })
  }
}

// Every well lost what the tips in it gained, and the other wells are as they were.
pub spec fn moved_wells(step: Step, tip_count: Int, before: Plate, after: Plate) -> Bool {
  after.model == before.model and every index, well in after.wells {
    volume = volume_at(step, before.model, tip_count, index)
    well.liquid.volume == before.wells[index].liquid.volume - gain(step.action, volume)
      and (if volume == 0 { identical(well, before.wells[index]) })
  }
}

pub spec fn keeps_other_slots(slot: Int, before: Deck, after: Deck) -> Bool {
  every index, each in after.slots {
    if index != slot - 1 { identical(each, before.slots[index]) }
  }
}

// The step did all that the caller asked for, and nothing else.
pub spec fn is_carried_out(step: Step, before: Deck, after: Deck) -> Bool {
  slot = step.address.slot
  :plate(plate) = before.slots[slot - 1] else return false
  :plate(changed) = after.slots[slot - 1] else return false
  moved_tips(step, before.tips, after.tips)
    and moved_wells(step, before.tips.size, plate, changed)
    and every tip in 0..before.tips.size {
      if volume_for(step, tip) > 0 { is_over_plate(step, plate.model, tip) }
    }
    and keeps_other_slots(slot, before, after)
    and identical(after.waste, before.waste)
}

// Every well that is drawn from or mixed still reaches the tips' height, even at the moment when
// all the tips in it have drawn. For a mix, that's before any of them dispenses.
pub spec fn draws_no_air(step: Step, before: Deck) -> Bool {
  :draw(height) | :mix(height) = step.action else return true
  :plate(plate) = before.slots[step.address.slot - 1] else return false
  every index, well in plate.wells {
    volume = volume_at(step, plate.model, before.tips.size, index)
    if volume > 0 {
      well.liquid.volume - volume >= well.shape.volume_to_reach(height)
    }
  }
}

// The same from the caller's side: afterward, WELL reports at least that height under every tip.
// `Well.height` claims that this is what `reaches` means.
pub spec fn leaves_tips_covered(step: Step, after: Deck) -> Bool {
  :draw(height) | :mix(height) = step.action else return true
  :plate(plate) = after.slots[step.address.slot - 1] else return false
  every tip in 0..after.tips.size {
    if volume_for(step, tip) > 0 {
      plate.wells.get(well_under(step, plate.model, tip)) is some(well) and well.reaches(height)
    }
  }
}

// ## What is never forgotten

// Every tip that was on the head is still in its place, with a trace of all that it had touched.
pub spec fn keeps_tip_traces(before: [Tip], after: [Tip]) -> Bool {
  before.size <= after.size and every index, tip in before {
    after[index].model == tip.model and after[index].liquid.has_all_of(tip.liquid)
  }
}

// Every well has its shape and its traces, and a shared reagent or a pool is still one.
pub spec fn keeps_well_traces(before: [Well], after: [Well]) -> Bool {
  after.size == before.size and every index, well in before {
    after[index].shape == well.shape
      and after[index].liquid.has_all_of(well.liquid)
      and (if well.role is not :plain { after[index].role == well.role })
  }
}

// Every plate is still in its slot, and none of its wells has forgotten anything.
pub spec fn keeps_plates(before: Deck, after: Deck) -> Bool {
  every index, slot in before.slots {
    if slot is :plate(plate) {
      after.slots[index] is :plate(later)
        and later.model == plate.model
        and keeps_well_traces(plate.wells, later.wells)
    }
  }
}

// A tip and the well that it has been in both have a trace of all that either has. After a
// dispense from above, that only goes for the well.
pub spec fn exchanges_traces(step: Step, after: Deck) -> Bool {
  :plate(plate) = after.slots[step.address.slot - 1] else return false
  every index, tip in after.tips {
    if volume_for(step, index) > 0 {
      plate.wells.get(well_under(step, plate.model, index)) is some(well)
        and (step.action is :dispense(:above) or tip.liquid.has_all_of(well.liquid))
        and well.liquid.has_all_of(tip.liquid)
    }
  }
}

// A tip that dispenses from above gains no trace, from its well or from another tip.
pub spec fn spares_tips_above(step: Step, before: Deck, after: Deck) -> Bool {
  if step.action is :dispense(:above) {
    every index, tip in after.tips {
      before.tips.get(index) is some(earlier) and earlier.liquid.has_all_of(tip.liquid)
    }
  }
}

// No tip that has touched a sample goes into a shared reagent.
pub spec fn spares_reagents(step: Step, before: Deck) -> Bool {
  :plate(plate) = before.slots[step.address.slot - 1] else return false
  every index, tip in before.tips {
    if volume_for(step, index) > 0 and not tip.liquid.is_free_of_samples() {
      plate.wells.get(well_under(step, plate.model, index)) is some(well)
        and well.role is not :shared
    }
  }
}

// ## Keeping shared reagents pure

// No tip goes into a shared well with a reagent that the well has no trace of. If the well
// has liquid, it also has to hold each reagent that the tip holds.
pub spec fn avoids_foreign_reagents(step: Step, before: Deck) -> Bool {
  :plate(plate) = before.slots[step.address.slot - 1] else return false
  every index, tip in before.tips {
    if volume_for(step, index) > 0
        and plate.wells.get(well_under(step, plate.model, index)) is some(well)
        and well.role is :shared {
      every each: Ingredient {
        if each.kind is :reagent and tip.liquid.has(each) {
          well.liquid.has(each)
            and (if tip.liquid.holds(each) and well.liquid.volume > 0 { well.liquid.holds(each) })
        }
      }
    }
  }
}

// The harm itself is that a shared well, anywhere on the deck, gains an ingredient of either kind,
// or that one which it only had a trace of gets into its liquid.
pub spec fn keeps_reagents_pure(before: Deck, after: Deck) -> Bool {
  every index, slot in before.slots {
    if slot is :plate(plate) {
      after.slots[index] is :plate(later) and every at, well in plate.wells {
        if well.role is :shared {
          later.wells.get(at) is some(changed)
            and well.liquid.has_all_of(changed.liquid)
            and (if well.liquid.volume > 0 { well.liquid.holds_all_of(changed.liquid) })
        }
      }
    }
  }
}

// ## Keeping samples apart

pub spec fn is_pooling(action: Action, well: Well) -> Bool {
  action is :dispense(_) and well.role is :pool
}

// Unless it's dispensing into a pool, a tip with a sample stays out of a well that has other ones,
// and doesn't share a trough with a tip that has.
pub spec fn avoids_mixups(step: Step, before: Deck) -> Bool {
  :plate(plate) = before.slots[step.address.slot - 1] else return false
  every index, tip in before.tips {
    under = well_under(step, plate.model, index)
    if volume_for(step, index) > 0
        and plate.wells.get(under) is some(well)
        and not is_pooling(step.action, well) {
      tip.liquid.may_meet(well.liquid) and every other_index, other in before.tips {
        if volume_for(step, other_index) > 0
            and well_under(step, plate.model, other_index) == under {
          tip.liquid.may_meet(other.liquid)
        }
      }
    }
  }
}

// Whether a well that had a sample has gained no other.
pub spec fn gains_no_sample(before: Well, after: Well) -> Bool {
  before.liquid.is_free_of_samples() or before.liquid.has_samples_of(after.liquid)
}

// No well that had a sample gains another, not even a pool.
pub spec fn adds_to_no_sample(before: Deck, after: Deck) -> Bool {
  every index, slot in before.slots {
    if slot is :plate(plate) and after.slots[index] is :plate(later) {
      every at, well in plate.wells {
        later.wells.get(at) is some(changed) and gains_no_sample(well, changed)
      }
    }
  }
}

// The same for a step, except for the pools that it dispenses into.
pub spec fn adds_only_to_pools(step: Step, before: Deck, after: Deck) -> Bool {
  :plate(plate) = before.slots[step.address.slot - 1] else return false
  :plate(later) = after.slots[step.address.slot - 1] else return false
  every at, well in plate.wells {
    later.wells.get(at) is some(changed)
      and (is_pooling(step.action, well) or gains_no_sample(well, changed))
  }
}

// The harm itself, whatever the rules above allow, is that two samples which were apart end up in
// one well or tip.
pub spec fn has_both(liquid: Liquid, first: Ingredient, second: Ingredient) -> Bool {
  first != second
    and first.kind is :sample
    and second.kind is :sample
    and liquid.has(first)
    and liquid.has(second)
}

pub spec fn joins_no_samples(before: Liquid, after: Liquid) -> Bool {
  every first: Ingredient {
    every second: Ingredient {
      if has_both(after, first, second) { has_both(before, first, second) }
    }
  }
}

pub spec fn are_apart(deck: Deck, first: Ingredient, second: Ingredient) -> Bool {
  every tip in deck.tips { not has_both(tip.liquid, first, second) } and every slot in deck.slots {
    match slot {
      :vacant => true
      :plate(plate) => every well in plate.wells { not has_both(well.liquid, first, second) }
      :rack(rack) => every place in rack.places.value {
        if place is some(tip) { not has_both(tip.liquid, first, second) }
      }
    }
  }
}

pub spec fn keeps_samples_apart(before: Deck, after: Deck) -> Bool {
  every first: Ingredient {
    every second: Ingredient {
      if are_apart(before, first, second) { are_apart(after, first, second) }
    }
  }
}

// Samples that were apart meet only in a pool that the step dispenses into, and on the tips in it.
pub spec fn joins_samples_only_in_pools(step: Step, before: Deck, after: Deck) -> Bool {
  :plate(plate) = after.slots[step.address.slot - 1] else return false
  every first: Ingredient {
    every second: Ingredient {
      if are_apart(before, first, second) {
        every well in plate.wells {
          if has_both(well.liquid, first, second) { is_pooling(step.action, well) }
        }
          and every index, tip in after.tips {
            if has_both(tip.liquid, first, second) {
              plate.wells.get(well_under(step, plate.model, index)) is some(well)
                and is_pooling(step.action, well)
            }
          }
      }
    }
  }
}

// ## Carrying samples over
// The rules above let off any dispense into a pool, and samples that have met before. These don't.

// Whether a liquid that holds a sample also has a trace of one that was never poured into it.
pub spec fn is_contaminated(liquid: Liquid) -> Bool {
  any held: Ingredient { held.kind is :sample and liquid.holds(held) } and any stray: Ingredient {
    stray.kind is :sample and liquid.has(stray) and not liquid.holds(stray)
  }
}

pub spec fn has_no_contamination(slot: Slot) -> Bool {
  if slot is :plate(plate) {
    every well in plate.wells { not is_contaminated(well.liquid) }
  }
}

// Whether a tip that empties liquid into the well with this index holds the ingredient.
pub spec fn pours(
  step: Step,
  model: PlateModel,
  tips: [Tip],
  well: Int,
  ingredient: Ingredient,
) -> Bool {
  step.action is not :draw(_) and any index, tip in tips {
    volume_for(step, index) > 0
      and well_under(step, model, index) == well
      and tip.liquid.holds(ingredient)
  }
}

// A pool gains a sample only from a tip that pours it in.
pub spec fn pools_only_what_is_poured(step: Step, before: Deck, after: Deck) -> Bool {
  :plate(plate) = before.slots[step.address.slot - 1] else return false
  :plate(later) = after.slots[step.address.slot - 1] else return false
  every at, well in plate.wells {
    later.wells.get(at) is some(changed) and every sample: Ingredient {
      if well.role is :pool and sample.kind is :sample and changed.liquid.has(sample) {
        well.liquid.has(sample) or pours(step, plate.model, before.tips, at, sample)
      }
    }
  }
}

// Whether a tip that goes into the well with this index has touched the ingredient.
pub spec fn brings(
  step: Step,
  model: PlateModel,
  tips: [Tip],
  well: Int,
  ingredient: Ingredient,
) -> Bool {
  any index, tip in tips {
    volume_for(step, index) > 0
      and well_under(step, model, index) == well
      and tip.liquid.has(ingredient)
  }
}

// Each well ends with a trace of just what it had and what its tips brought. It holds what they
// poured, and what it held unless it now has neither liquid nor DNA.
pub spec fn passes_ingredients(step: Step, tips: [Tip], before: Plate, after: Plate) -> Bool {
  after.wells.size == before.wells.size and every at, well in after.wells {
    every each: Ingredient {
      earlier = before.wells[at].liquid
      well.liquid.has(each) == (earlier.has(each) or brings(step, before.model, tips, at, each))
        and well.liquid.holds(each)
          == (pours(step, before.model, tips, at, each)
            or (earlier.holds(each) and not well.liquid.is_used_up()))
    }
  }
}

pub spec fn shows_carryover(before: Well, after: Well) -> Bool {
  is_contaminated(after.liquid)
    or (after.role is :pool and any stray: Ingredient {
      stray.kind is :sample
        and after.liquid.has(stray)
        and not after.liquid.holds(stray)
        and not before.liquid.has(stray)
    })
}

// A sample is stray if the well or a tip in it has a trace, but the well doesn't hold it and no tip
// pours it. One mustn't be new to a pool, or be with a sample that is held or poured.
pub spec fn avoids_carryover(step: Step, before: Deck) -> Bool {
  :plate(plate) = before.slots[step.address.slot - 1] else return false
  every at, well in plate.wells {
    every stray: Ingredient {
      if stray.kind is :sample
          and (well.liquid.has(stray) or brings(step, plate.model, before.tips, at, stray))
          and not (well.liquid.holds(stray) or pours(step, plate.model, before.tips, at, stray)) {
        (if well.role is :pool { well.liquid.has(stray) }) and every other: Ingredient {
          if other.kind is :sample {
            not (well.liquid.holds(other) or pours(step, plate.model, before.tips, at, other))
          }
        }
      }
    }
  }
}

// ## The magnet

pub spec fn has_magnet(slot: Slot) -> Bool { slot is :plate(plate) and plate.is_on_magnet }

pub spec fn keeps_magnets(before: Deck, after: Deck) -> Bool {
  every index, slot in after.slots { has_magnet(slot) == has_magnet(before.slots[index]) }
}

// The slot's magnet is as the caller asked, and nothing has moved.
pub spec fn sets_magnet(slot: Int, is_on: Bool, before: Deck, after: Deck) -> Bool {
  :plate(plate) = before.slots[slot - 1] else return false
  :plate(later) = after.slots[slot - 1] else return false
  later.is_on_magnet == is_on
    and identical(later.wells, plate.wells)
    and keeps_other_slots(slot, before, after)
    and identical(after.tips, before.tips)
}

pub spec fn binder_volume(liquid: Liquid) -> Int {
  liquid.amounts.value.entry_list().sum(entry => {
    if entry.key.binding is :binds | :beads { entry.value } else { 0 }
  })
}

pub spec fn is_bound(liquid: Liquid) -> Bool { liquid.solids.mass(:beads) > 0 and liquid.binds }

pub spec fn is_in_pellet(plate: Plate, well: Well, solid: Solid) -> Bool {
  plate.is_on_magnet and (solid is :beads or is_bound(well.liquid))
}

// No well on a magnet, anywhere on the deck, ends with less of its beads or its bound DNA.
pub spec fn keeps_pellets(before: Deck, after: Deck) -> Bool {
  every index, slot in before.slots {
    if slot is :plate(plate) {
      after.slots[index] is :plate(later) and every at, well in plate.wells {
        later.wells.get(at) is some(changed) and every solid: Solid {
          if is_in_pellet(plate, well, solid) {
            changed.liquid.solids.mass(solid) >= well.liquid.solids.mass(solid)
          }
        }
      }
    }
  }
}

pub spec fn draws_on_magnet(step: Step, deck: Deck) -> Bool {
  step.action is :draw(_) and has_magnet(deck.slots[step.address.slot - 1])
}

// A well whose DNA was bound still has it all, and it's still bound, so the same goes for the next
// draw, and for any number after that.
pub spec fn keeps_dna_bound(before: Deck, after: Deck) -> Bool {
  every index, slot in before.slots {
    if slot is :plate(plate) and after.slots[index] is :plate(later) {
      every at, well in plate.wells {
        if is_bound(well.liquid) {
          later.wells.get(at) is some(changed) and is_bound(changed.liquid) and every solid: Solid {
            changed.liquid.solids.mass(solid) >= well.liquid.solids.mass(solid)
          }
        }
      }
    }
  }
}

// ## Which steps are accepted

// There's a volume for each tip on the head, and those that go down are over the plate.
pub spec fn fits_head(step: Step, model: PlateModel, tip_count: Int) -> Bool {
  tip_count > 0
    and (if step.volumes is :per_tip(listed) { listed.size == tip_count })
    and every tip in 0..tip_count {
      if volume_for(step, tip) > 0 { is_over_plate(step, model, tip) }
    }
}

pub spec fn can_move(action: Action, tip: Tip, volume: Int) -> Bool {
  if action is :dispense(_) {
    volume <= tip.liquid.volume
  } else {
    tip.liquid.volume + volume <= tip.model.tip_capacity
  }
}

pub spec fn has_room(well: Well, volume: Int) -> Bool {
  well.liquid.volume + volume <= well.shape.capacity()
}

pub spec fn is_safe(step: Step, deck: Deck) -> Bool {
  :plate(plate) = deck.slots[step.address.slot - 1] else return false
  fits_head(step, plate.model, deck.tips.size)
    and every index, tip in deck.tips { can_move(step.action, tip, volume_for(step, index)) }
    and every index, well in plate.wells {
      if step.action is :dispense(_) {
        has_room(well, volume_at(step, plate.model, deck.tips.size, index))
      }
    }
    and draws_no_air(step, deck)
    and spares_reagents(step, deck)
    and avoids_mixups(step, deck)
    and avoids_carryover(step, deck)
    and avoids_foreign_reagents(step, deck)
}

// ## Laying out

pub spec fn is_well_at(model: PlateModel, index: Int, position: Position) -> Bool {
  position.row < model.rows and index == position.column * model.rows + position.row
}

pub spec fn is_in_block(model: PlateModel, index: Int, block: Block) -> Bool {
  any position: Position { block.has(position) and is_well_at(model, index, position) }
}

// Whether the well with this index is a pool.
pub spec fn has_pool(slot: Slot, index: Int) -> Bool {
  slot is :plate(plate) and plate.wells.get(index) is some(well) and well.role is :pool
}

pub spec fn makes_no_pool(before: Deck, after: Deck) -> Bool {
  every index, slot in after.slots {
    every at: Int {
      if has_pool(slot, at) { has_pool(before.slots[index], at) }
    }
  }
}

// The block's wells have this role, no other well's has changed, and no liquid has moved.
pub spec fn marks_block(block: Block, role: Role, before: Deck, after: Deck) -> Bool {
  :plate(plate) = before.slots[block.slot - 1] else return false
  :plate(later) = after.slots[block.slot - 1] else return false
  keeps_other_slots(block.slot, before, after) and every index, well in plate.wells {
    later.wells.get(index) is some(changed)
      and changed.role == (if is_in_block(plate.model, index, block) { role } else { well.role })
      and identical(changed.liquid, well.liquid)
  }
}

// Whether the well with this index is shared.
pub spec fn has_shared_well(slot: Slot, index: Int) -> Bool {
  slot is :plate(plate) and plate.wells.get(index) is some(well) and well.role is :shared
}

pub spec fn shares_no_well(before: Deck, after: Deck) -> Bool {
  every index, slot in after.slots {
    every at: Int {
      if has_shared_well(slot, at) { has_shared_well(before.slots[index], at) }
    }
  }
}

// The block's wells are shared, and no other well has become so.
pub spec fn shares_block(block: Block, before: Deck, after: Deck) -> Bool {
  :plate(plate) = before.slots[block.slot - 1] else return false
  :plate(later) = after.slots[block.slot - 1] else return false
  keeps_other_slots(block.slot, before, after) and every index, well in later.wells {
    plate.wells.get(index) is some(earlier)
      and (well.role is :shared)
        == (earlier.role is :shared or is_in_block(plate.model, index, block))
  }
}

pub spec fn can_be_shared(well: Well) -> Bool {
  well.role is :shared
    or (well.role is :plain and well.liquid.is_free_of_samples() and well.liquid.volume > 0)
}

pub spec fn can_share_at(plate: Plate, position: Position) -> Bool {
  position.row < plate.model.rows
    and position.column < plate.model.columns
    and plate.wells.get(position.column * plate.model.rows + position.row) is some(well)
    and can_be_shared(well)
}

pub spec fn can_share(block: Block, deck: Deck) -> Bool {
  :plate(plate) = deck.slots[block.slot - 1] else return false
  every position: Position {
    if block.has(position) { can_share_at(plate, position) }
  }
}

pub spec fn portion_quantity(portion: Portion, measure: Measure) -> Int {
  loaded_quantity(portion.ingredient, portion.volume, portion.dna, measure)
}

pub spec fn loaded_quantity(
  ingredient: Ingredient,
  volume: Int,
  dna: Int,
  measure: Measure,
) -> Int {
  match measure {
    :everything => volume
    :only(counted) => if counted == ingredient { volume } else { 0 }
    :solid(:beads) => if ingredient.binding is :beads { volume } else { 0 }
    :solid(:dna(sample)) => if sample == ingredient { dna } else { 0 }
  }
}

// Each well gained just the portions that were meant for it, and is shared if one was a reagent.
pub spec fn has_portions(before: Plate, after: Plate, portions: [Portion]) -> Bool {
  after.wells.size == before.wells.size and every index, well in after.wells {
    every measure: Measure {
      well.liquid.quantity(measure)
        == before.wells[index].liquid.quantity(measure)
          + portions.sum(portion => if is_well_at(before.model, index, portion.position) {
            portion_quantity(portion, measure)
          } else {
            0
          })
    }
      and every portion in portions {
        if portion.ingredient.kind is :reagent
            and is_well_at(before.model, index, portion.position) {
          well.role is :shared
        }
      }
  }
}

// A well has become shared only if a portion of a reagent was meant for it.
pub spec fn shares_only_reagents(before: Plate, after: Plate, portions: [Portion]) -> Bool {
  after.wells.size == before.wells.size and every index, well in after.wells {
    if well.role is :shared and before.wells[index].role is not :shared {
      any portion in portions {
        portion.ingredient.kind is :reagent and is_well_at(before.model, index, portion.position)
      }
    }
  }
}

// No sample has the name of one that was loaded before it.
pub spec fn are_new_samples(portions: [Portion], loaded: Liquid) -> Bool {
  every index, portion in portions {
    if portion.ingredient.kind is :sample {
      not loaded.has(portion.ingredient)
        and every earlier in portions[..index] { earlier.ingredient != portion.ingredient }
    }
  }
}

// ## Tips

// An index into a rack's places, which have 8 rows and 12 columns.
pub spec fn place_under(first: Position, tip: Int) -> Int { first.column * 8 + first.row + tip }

// That many places, going down the column, are on the rack, and are all filled or all empty.
pub spec fn has_places(rack: Rack, first: Position, count: Int, are_filled: Bool) -> Bool {
  first.row + count <= 8 and first.column < 12 and every at, place in rack.places.value {
    if place_under(first, 0) <= at < place_under(first, count) { (place is not none) == are_filled }
  }
}

// The fuller rack has these very tips, in order, in places where the other has none. The two are
// otherwise the same.
pub spec fn differ_by(tips: [Tip], first: Position, emptier: Rack, fuller: Rack) -> Bool {
  fuller.model == emptier.model and every at, place in fuller.places.value {
    index = at - place_under(first, 0)
    if 0 <= index < tips.size {
      emptier.places.value[at] is none and place is some(tip) and identical(tip, tips[index])
    } else {
      identical(place, emptier.places.value[at])
    }
  }
}

pub spec fn can_take_tips(first: Address, count: Int, deck: Deck) -> Bool {
  :rack(rack) = deck.slots[first.slot - 1] else return false
  deck.tips.is_empty() and has_places(rack, first.position, count, are_filled: true)
}

// The head has that many tips, just as they were in the rack, and no others have left it.
pub spec fn takes_tips(first: Address, count: Int, before: Deck, after: Deck) -> Bool {
  :rack(rack) = before.slots[first.slot - 1] else return false
  :rack(later) = after.slots[first.slot - 1] else return false
  after.tips.size == count
    and differ_by(after.tips, first.position, emptier: later, fuller: rack)
    and keeps_other_slots(first.slot, before, after)
}

pub spec fn can_return_tips(first: Address, deck: Deck) -> Bool {
  :rack(rack) = deck.slots[first.slot - 1] else return false
  not deck.tips.is_empty()
    and every tip in deck.tips { tip.model == rack.model }
    and has_places(rack, first.position, deck.tips.size, are_filled: false)
}

// The head is empty, and its tips are in the rack just as they were, in places that were empty.
pub spec fn returns_tips(first: Address, before: Deck, after: Deck) -> Bool {
  :rack(rack) = before.slots[first.slot - 1] else return false
  :rack(later) = after.slots[first.slot - 1] else return false
  after.tips.is_empty()
    and differ_by(before.tips, first.position, emptier: rack, fuller: later)
    and keeps_other_slots(first.slot, before, after)
}

pub spec fn tips_in(rack: Rack) -> Int { rack.places.value.count(place => place is not none) }

// Wherever the tips were meant to go, the harm is that this changes.
pub spec fn tips_on(deck: Deck) -> Int {
  deck.tips.size + deck.slots.sum(slot => if slot is :rack(rack) { tips_in(rack) } else { 0 })
}

// Every rack is just as it was, and any new one is full of clean tips.
pub spec fn keeps_racks(before: Deck, after: Deck) -> Bool {
  every index, slot in after.slots {
    if before.slots[index] is :rack(_) {
      identical(slot, before.slots[index])
    } else if slot is :rack(rack) {
      every place in rack.places.value { place is some(tip) and tip.liquid.is_clean() }
    }
  }
}
