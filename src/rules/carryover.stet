// Carrying a sample over on a used tip. The rules in samples.stet let off any dispense into a pool,
// and samples that have met before. These don't.
part of rules

// Whether a liquid that holds a sample also has a trace of one that was never poured into it.
pub spec fn is_contaminated(liquid: Liquid) -> Bool {
  any held: Ingredient { held.kind is :sample and liquid.holds(held) } and any stray: Ingredient {
    stray.kind is :sample and liquid.has(stray) and not liquid.holds(stray)
  }
}

pub spec fn has_no_contamination(slot: Slot) -> Bool {
  if slot is :plate(plate) {
    every well in plate.wells { not is_contaminated(well.liquid) }
  }
}

// Whether a tip that empties liquid into the well with this index holds the ingredient.
pub spec fn pours(
  step: Step,
  model: PlateModel,
  tips: [Tip],
  well: Int,
  ingredient: Ingredient,
) -> Bool {
  step.action is not :draw(_) and any index, tip in tips {
    volume_for(step, index) > 0
      and well_under(step, model, index) == well
      and tip.liquid.holds(ingredient)
  }
}

// A pool gains a sample only from a tip that pours it in.
pub spec fn pools_only_what_is_poured(step: Step, before: Deck, after: Deck) -> Bool {
  :plate(plate) = before.slots[step.address.slot - 1] else return false
  :plate(later) = after.slots[step.address.slot - 1] else return false
  every at, well in plate.wells {
    later.wells.get(at) is some(changed) and every sample: Ingredient {
      if well.role is :pool and sample.kind is :sample and changed.liquid.has(sample) {
        well.liquid.has(sample) or pours(step, plate.model, before.tips, at, sample)
      }
    }
  }
}

// Whether a tip that goes into the well with this index has touched the ingredient.
pub spec fn brings(
  step: Step,
  model: PlateModel,
  tips: [Tip],
  well: Int,
  ingredient: Ingredient,
) -> Bool {
  any index, tip in tips {
    volume_for(step, index) > 0
      and well_under(step, model, index) == well
      and tip.liquid.has(ingredient)
  }
}

// Each well ends with a trace of just what it had and what its tips brought. It holds what they
// poured, and what it held unless it now has neither liquid nor DNA.
pub spec fn passes_ingredients(step: Step, tips: [Tip], before: Plate, after: Plate) -> Bool {
  after.wells.size == before.wells.size and every at, well in after.wells {
    every each: Ingredient {
      earlier = before.wells[at].liquid
      well.liquid.has(each) == (earlier.has(each) or brings(step, before.model, tips, at, each))
        and well.liquid.holds(each)
          == (pours(step, before.model, tips, at, each)
            or (earlier.holds(each) and not well.liquid.is_used_up()))
    }
  }
}

pub spec fn shows_carryover(before: Well, after: Well) -> Bool {
  is_contaminated(after.liquid)
    or (after.role is :pool and any stray: Ingredient {
      stray.kind is :sample
        and after.liquid.has(stray)
        and not after.liquid.holds(stray)
        and not before.liquid.has(stray)
    })
}

// A sample is stray if the well or a tip in it has a trace, but the well doesn't hold it and no tip
// pours it. One mustn't be new to a pool, or be with a sample that is held or poured.
pub spec fn avoids_carryover(step: Step, before: Deck) -> Bool {
  :plate(plate) = before.slots[step.address.slot - 1] else return false
  every at, well in plate.wells {
    every stray: Ingredient {
      if stray.kind is :sample
          and (well.liquid.has(stray) or brings(step, plate.model, before.tips, at, stray))
          and not (well.liquid.holds(stray) or pours(step, plate.model, before.tips, at, stray)) {
        (if well.role is :pool { well.liquid.has(stray) }) and every other: Ingredient {
          if other.kind is :sample {
            not (well.liquid.holds(other) or pours(step, plate.model, before.tips, at, other))
          }
        }
      }
    }
  }
}
