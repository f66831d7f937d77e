// The magnet, and the beads and bound DNA that it keeps in a well.
part of rules

pub spec fn has_magnet(slot: Slot) -> Bool { slot is :plate(plate) and plate.is_on_magnet }

pub spec fn keeps_magnets(before: Deck, after: Deck) -> Bool {
  every index, slot in after.slots { has_magnet(slot) == has_magnet(before.slots[index]) }
}

// The slot's magnet is as the caller asked, and nothing has moved.
pub spec fn sets_magnet(slot: Int, is_on: Bool, before: Deck, after: Deck) -> Bool {
  :plate(plate) = before.slots[slot - 1] else return false
  :plate(later) = after.slots[slot - 1] else return false
  later.is_on_magnet == is_on
    and identical(later.wells, plate.wells)
    and keeps_other_slots(slot, before, after)
    and identical(after.tips, before.tips)
}

pub spec fn binder_volume(liquid: Liquid) -> Int {
  liquid.amounts.value.entry_list().sum(entry => {
    if entry.key.way is :binder | :beads { entry.value } else { 0 }
  })
}

pub spec fn is_bound(liquid: Liquid) -> Bool { liquid.solids.mass(:beads) > 0 and liquid.binds }

pub spec fn is_in_pellet(plate: Plate, well: Well, solid: Solid) -> Bool {
  plate.is_on_magnet and (solid is :beads or is_bound(well.liquid))
}

// No well on a magnet, anywhere on the deck, ends with less of its beads or its bound DNA.
pub spec fn keeps_pellets(before: Deck, after: Deck) -> Bool {
  every index, slot in before.slots {
    if slot is :plate(plate) {
      after.slots[index] is :plate(later) and every at, well in plate.wells {
        later.wells.get(at) is some(changed) and every solid: Solid {
          if is_in_pellet(plate, well, solid) {
            changed.liquid.solids.mass(solid) >= well.liquid.solids.mass(solid)
          }
        }
      }
    }
  }
}

pub spec fn draws_on_magnet(step: Step, deck: Deck) -> Bool {
  step.action is :draw(_) and has_magnet(deck.slots[step.address.slot - 1])
}

// A well whose DNA was bound still has it all, and it's still bound, so the same goes for the next
// draw, and for any number after that.
pub spec fn keeps_dna_bound(before: Deck, after: Deck) -> Bool {
  every index, slot in before.slots {
    if slot is :plate(plate) and after.slots[index] is :plate(later) {
      every at, well in plate.wells {
        if is_bound(well.liquid) {
          later.wells.get(at) is some(changed) and is_bound(changed.liquid) and every solid: Solid {
            changed.liquid.solids.mass(solid) >= well.liquid.solids.mass(solid)
          }
        }
      }
    }
  }
}
