// Taking tips from a rack, and putting them back.
part of rules

// An index into a rack's places, which have 8 rows and 12 columns.
pub spec fn place_under(first: Position, tip: Int) -> Int { first.column * 8 + first.row + tip }

// That many places, going down the column, are on the rack, and are all filled or all empty.
pub spec fn has_places(rack: Rack, first: Position, count: Int, are_filled: Bool) -> Bool {
  first.row + count <= 8 and first.column < 12 and every at, place in rack.places.value {
    if place_under(first, 0) <= at < place_under(first, count) { (place is not none) == are_filled }
  }
}

// The fuller rack has these very tips, in order, in places where the other has none. The two are
// otherwise the same.
pub spec fn differ_by(tips: [Tip], first: Position, emptier: Rack, fuller: Rack) -> Bool {
  fuller.model == emptier.model and every at, place in fuller.places.value {
    index = at - place_under(first, 0)
    if 0 <= index < tips.size {
      emptier.places.value[at] is none and place is some(tip) and identical(tip, tips[index])
    } else {
      identical(place, emptier.places.value[at])
    }
  }
}

pub spec fn can_take_tips(first: Address, count: Int, deck: Deck) -> Bool {
  :rack(rack) = deck.slots[first.slot - 1] else return false
  deck.tips.is_empty() and has_places(rack, first.position, count, are_filled: true)
}

// The head has that many tips, just as they were in the rack, and no others have left it.
pub spec fn takes_tips(first: Address, count: Int, before: Deck, after: Deck) -> Bool {
  :rack(rack) = before.slots[first.slot - 1] else return false
  :rack(later) = after.slots[first.slot - 1] else return false
  after.tips.size == count
    and differ_by(after.tips, first.position, emptier: later, fuller: rack)
    and keeps_other_slots(first.slot, before, after)
}

pub spec fn can_return_tips(first: Address, deck: Deck) -> Bool {
  :rack(rack) = deck.slots[first.slot - 1] else return false
  not deck.tips.is_empty()
    and every tip in deck.tips { tip.model == rack.model }
    and has_places(rack, first.position, deck.tips.size, are_filled: false)
}

// The head is empty, and its tips are in the rack just as they were, in places that were empty.
pub spec fn returns_tips(first: Address, before: Deck, after: Deck) -> Bool {
  :rack(rack) = before.slots[first.slot - 1] else return false
  :rack(later) = after.slots[first.slot - 1] else return false
  after.tips.is_empty()
    and differ_by(before.tips, first.position, emptier: rack, fuller: later)
    and keeps_other_slots(first.slot, before, after)
}

pub spec fn tips_in(rack: Rack) -> Int { rack.places.value.count(place => place is not none) }

// Wherever the tips were meant to go, the harm is that this changes.
pub spec fn tips_on(deck: Deck) -> Int {
  deck.tips.size + deck.slots.sum(slot => if slot is :rack(rack) { tips_in(rack) } else { 0 })
}

// Every rack is just as it was, and any new one is full of clean tips.
pub spec fn keeps_racks(before: Deck, after: Deck) -> Bool {
  every index, slot in after.slots {
    if before.slots[index] is :rack(_) {
      identical(slot, before.slots[index])
    } else if slot is :rack(rack) {
      every place in rack.places.value { place is some(tip) and tip.liquid.is_clean() }
    }
  }
}
