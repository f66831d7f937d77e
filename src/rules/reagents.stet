// Keeping samples and other reagents out of a shared well.
part of rules

// No tip that has touched a sample goes into a shared reagent.
pub spec fn spares_reagents(step: Step, before: Deck) -> Bool {
  :plate(plate) = before.slots[step.address.slot - 1] else return false
  every index, tip in before.tips {
    if volume_for(step, index) > 0 and not tip.liquid.is_free_of_samples() {
      plate.wells.get(well_under(step, plate.model, index)) is some(well)
        and well.role is not :shared
    }
  }
}

// No tip goes into a shared well with a reagent that the well has no trace of. If the well
// has liquid, it also has to hold each reagent that the tip holds.
pub spec fn avoids_foreign_reagents(step: Step, before: Deck) -> Bool {
  :plate(plate) = before.slots[step.address.slot - 1] else return false
  every index, tip in before.tips {
    if volume_for(step, index) > 0
        and plate.wells.get(well_under(step, plate.model, index)) is some(well)
        and well.role is :shared {
      every each: Ingredient {
        if each.kind is :reagent and tip.liquid.has(each) {
          well.liquid.has(each)
            and (if tip.liquid.holds(each) and well.liquid.volume > 0 { well.liquid.holds(each) })
        }
      }
    }
  }
}

// The harm itself is that a shared well, anywhere on the deck, gains an ingredient of either kind,
// or that one which it only had a trace of gets into its liquid.
pub spec fn keeps_reagents_pure(before: Deck, after: Deck) -> Bool {
  every index, slot in before.slots {
    if slot is :plate(plate) {
      after.slots[index] is :plate(later) and every at, well in plate.wells {
        if well.role is :shared {
          later.wells.get(at) is some(changed)
            and well.liquid.has_all_of(changed.liquid)
            and (if well.liquid.volume > 0 { well.liquid.holds_all_of(changed.liquid) })
        }
      }
    }
  }
}
