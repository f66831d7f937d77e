// What tips and wells pass to each other, and never forget.
part of rules

// Every tip that was on the head is still in its place, with a trace of all that it had touched.
pub spec fn keeps_tip_traces(before: [Tip], after: [Tip]) -> Bool {
  before.size <= after.size and every index, tip in before {
    after[index].model == tip.model and after[index].liquid.has_all_of(tip.liquid)
  }
}

// Every well has its shape and its traces, and a shared reagent or a pool is still one.
pub spec fn keeps_well_traces(before: [Well], after: [Well]) -> Bool {
  after.size == before.size and every index, well in before {
    after[index].shape == well.shape
      and after[index].liquid.has_all_of(well.liquid)
      and (if well.role is not :plain { after[index].role == well.role })
  }
}

// Every plate is still in its slot, and none of its wells has forgotten anything.
pub spec fn keeps_plates(before: Deck, after: Deck) -> Bool {
  every index, slot in before.slots {
    if slot is :plate(plate) {
      after.slots[index] is :plate(later)
        and later.model == plate.model
        and keeps_well_traces(plate.wells, later.wells)
    }
  }
}

// A tip and the well that it has been in both have a trace of all that either has. After a
// dispense from above, that only goes for the well.
pub spec fn exchanges_traces(step: Step, after: Deck) -> Bool {
  :plate(plate) = after.slots[step.address.slot - 1] else return false
  every index, tip in after.tips {
    if volume_for(step, index) > 0 {
      plate.wells.get(well_under(step, plate.model, index)) is some(well)
        and (step.action is :dispense(:above) or tip.liquid.has_all_of(well.liquid))
        and well.liquid.has_all_of(tip.liquid)
    }
  }
}

// A tip that dispenses from above gains no trace, from its well or from another tip.
pub spec fn spares_tips_above(step: Step, before: Deck, after: Deck) -> Bool {
  if step.action is :dispense(:above) {
    every index, tip in after.tips {
      before.tips.get(index) is some(earlier) and earlier.liquid.has_all_of(tip.liquid)
    }
  }
}
