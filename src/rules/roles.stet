// Which wells become pools or shared.
part of rules

// Whether the slot has a plate, whose well with this index has this role.
pub spec fn has_role(slot: Slot, index: Int, role: Role) -> Bool {
  slot is :plate(plate) and plate.wells.get(index) is some(well) and well.role == role
}

// Every well that has this role had it before.
pub spec fn marks_no_well(role: Role, before: Deck, after: Deck) -> Bool {
  every index, slot in after.slots {
    every at: Int {
      if has_role(slot, at, role) { has_role(before.slots[index], at, role) }
    }
  }
}

// The block's wells have this role, no other well's has changed, and no liquid has moved.
pub spec fn marks_block(block: Block, role: Role, before: Deck, after: Deck) -> Bool {
  :plate(plate) = before.slots[block.slot - 1] else return false
  :plate(later) = after.slots[block.slot - 1] else return false
  keeps_other_slots(block.slot, before, after) and marks_wells(block, role, plate, later)
}

pub spec fn marks_wells(block: Block, role: Role, before: Plate, after: Plate) -> Bool {
  every index, well in before.wells {
    after.wells.get(index) is some(changed)
      and changed.role == (if is_in_block(before.model, index, block) { role } else { well.role })
      and identical(changed.liquid, well.liquid)
  }
}

// The block's wells are shared, and no other well has become so.
pub spec fn shares_block(block: Block, before: Deck, after: Deck) -> Bool {
  :plate(plate) = before.slots[block.slot - 1] else return false
  :plate(later) = after.slots[block.slot - 1] else return false
  keeps_other_slots(block.slot, before, after) and every index, well in later.wells {
    plate.wells.get(index) is some(earlier)
      and (well.role is :shared)
        == (earlier.role is :shared or is_in_block(plate.model, index, block))
  }
}

pub spec fn can_be_shared(well: Well) -> Bool {
  well.role is :shared
    or (well.role is :plain and well.liquid.is_free_of_samples() and well.liquid.volume > 0)
}

pub spec fn can_share_at(plate: Plate, position: Position) -> Bool {
  position.row < plate.model.rows
    and position.column < plate.model.columns
    and plate.wells.get(well_index(plate.model, position.row, position.column)) is some(well)
    and can_be_shared(well)
}

pub spec fn can_share(block: Block, deck: Deck) -> Bool {
  :plate(plate) = deck.slots[block.slot - 1] else return false
  every position: Position {
    if block.has(position) { can_share_at(plate, position) }
  }
}
