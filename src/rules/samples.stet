// Keeping samples apart, except in a pool.
part of rules

pub spec fn is_pooling(action: Action, well: Well) -> Bool {
  action is :dispense(_) and well.role is :pool
}

// Unless it's dispensing into a pool, a tip with a sample stays out of a well that has other ones,
// and doesn't share a trough with a tip that has.
pub spec fn avoids_mixups(step: Step, before: Deck) -> Bool {
  :plate(plate) = before.slots[step.address.slot - 1] else return false
  every index, tip in before.tips {
    under = well_under(step, plate.model, index)
    if volume_for(step, index) > 0
        and plate.wells.get(under) is some(well)
        and not is_pooling(step.action, well) {
      tip.liquid.may_meet(well.liquid) and every other_index, other in before.tips {
        if volume_for(step, other_index) > 0
            and well_under(step, plate.model, other_index) == under {
          tip.liquid.may_meet(other.liquid)
        }
      }
    }
  }
}

// Whether a well that had a sample has gained no other.
pub spec fn gains_no_sample(before: Well, after: Well) -> Bool {
  before.liquid.is_free_of_samples() or before.liquid.has_samples_of(after.liquid)
}

// No well that had a sample gains another, not even a pool.
pub spec fn adds_to_no_sample(before: Deck, after: Deck) -> Bool {
  every index, slot in before.slots {
    if slot is :plate(plate) and after.slots[index] is :plate(later) {
      every at, well in plate.wells {
        later.wells.get(at) is some(changed) and gains_no_sample(well, changed)
      }
    }
  }
}

// The same for a step, except for the pools that it dispenses into.
pub spec fn adds_only_to_pools(step: Step, before: Deck, after: Deck) -> Bool {
  :plate(plate) = before.slots[step.address.slot - 1] else return false
  :plate(later) = after.slots[step.address.slot - 1] else return false
  every at, well in plate.wells {
    later.wells.get(at) is some(changed)
      and (is_pooling(step.action, well) or gains_no_sample(well, changed))
  }
}

// The harm itself, whatever the rules above allow, is that two samples which were apart end up in
// one well or tip.
pub spec fn has_both(liquid: Liquid, first: Ingredient, second: Ingredient) -> Bool {
  first != second
    and first.kind is :sample
    and second.kind is :sample
    and liquid.has(first)
    and liquid.has(second)
}

pub spec fn joins_no_samples(before: Liquid, after: Liquid) -> Bool {
  every first: Ingredient {
    every second: Ingredient {
      if has_both(after, first, second) { has_both(before, first, second) }
    }
  }
}

pub spec fn are_apart(deck: Deck, first: Ingredient, second: Ingredient) -> Bool {
  every tip in deck.tips { not has_both(tip.liquid, first, second) } and every slot in deck.slots {
    match slot {
      :vacant => true
      :plate(plate) => every well in plate.wells { not has_both(well.liquid, first, second) }
      :rack(rack) => every place in rack.places.value {
        if place is some(tip) { not has_both(tip.liquid, first, second) }
      }
    }
  }
}

pub spec fn keeps_samples_apart(before: Deck, after: Deck) -> Bool {
  every first: Ingredient {
    every second: Ingredient {
      if are_apart(before, first, second) { are_apart(after, first, second) }
    }
  }
}

// Samples that were apart meet only in a pool that the step dispenses into, and on the tips in it.
pub spec fn joins_samples_only_in_pools(step: Step, before: Deck, after: Deck) -> Bool {
  :plate(plate) = after.slots[step.address.slot - 1] else return false
  every first: Ingredient {
    every second: Ingredient {
      if are_apart(before, first, second) {
        every well in plate.wells {
          if has_both(well.liquid, first, second) { is_pooling(step.action, well) }
        }
          and every index, tip in after.tips {
            if has_both(tip.liquid, first, second) {
              plate.wells.get(well_under(step, plate.model, index)) is some(well)
                and is_pooling(step.action, well)
            }
          }
      }
    }
  }
}
