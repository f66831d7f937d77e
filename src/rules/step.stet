// What a step asks for, when it's accepted, and what it then does.
part of rules

// ## What a step asks for

pub spec fn volume_for(step: Step, tip: Int) -> Int {
  match step.volumes {
    :same(volume) => volume
    :per_tip(listed) => listed.get(tip) else 0
  }
}

pub spec fn row_under(step: Step, model: PlateModel, tip: Int) -> Int {
  step.address.position.row + tip * model.rows_per_tip
}

pub spec fn is_over_plate(step: Step, model: PlateModel, tip: Int) -> Bool {
  row_under(step, model, tip) < model.rows and step.address.position.column < model.columns
}

// An index into the plate's wells, if the tip is over the plate.
pub spec fn well_under(step: Step, model: PlateModel, tip: Int) -> Int {
  well_index(model, row_under(step, model, tip), step.address.position.column)
}

// The volumes of all the tips that go into one well, which in a trough can be eight.
pub spec fn volume_at(step: Step, model: PlateModel, tip_count: Int, well: Int) -> Int {
  range_list(0, tip_count).sum(tip => {
    if well_under(step, model, tip) == well { volume_for(step, tip) } else { 0 }
  })
}

// How much more a tip holds after it has moved this volume.
pub spec fn gain(action: Action, volume: Int) -> Int {
  match action {
    :draw(_) => volume
    :dispense(_) => -volume
    :mix(_) => 0
  }
}

// ## Which steps are accepted

pub spec fn is_safe(step: Step, deck: Deck) -> Bool {
  :plate(plate) = deck.slots[step.address.slot - 1] else return false
  fits_head(step, plate.model, deck.tips.size)
    and every index, tip in deck.tips { can_move(step.action, tip, volume_for(step, index)) }
    and every index, well in plate.wells {
      if step.action is :dispense(_) {
        has_room(well, volume_at(step, plate.model, deck.tips.size, index))
      }
    }
    and draws_no_air(step, deck)
    and spares_reagents(step, deck)
    and avoids_mixups(step, deck)
    and avoids_carryover(step, deck)
    and avoids_foreign_reagents(step, deck)
}

// There's a volume for each tip on the head, and those that go down are over the plate.
pub spec fn fits_head(step: Step, model: PlateModel, tip_count: Int) -> Bool {
  tip_count > 0
    and (if step.volumes is :per_tip(listed) { listed.size == tip_count })
    and every tip in 0..tip_count {
      if volume_for(step, tip) > 0 { is_over_plate(step, model, tip) }
    }
}

pub spec fn can_move(action: Action, tip: Tip, volume: Int) -> Bool {
  if action is :dispense(_) {
    volume <= tip.liquid.volume
  } else {
    tip.liquid.volume + volume <= tip.model.tip_capacity
  }
}

pub spec fn has_room(well: Well, volume: Int) -> Bool {
  well.liquid.volume + volume <= well.shape.capacity()
}

// Every well that is drawn from or mixed still reaches the tips' height, even at the moment when
// all the tips in it have drawn. For a mix, that's before any of them dispenses.
pub spec fn draws_no_air(step: Step, before: Deck) -> Bool {
  :draw(height) | :mix(height) = step.action else return true
  :plate(plate) = before.slots[step.address.slot - 1] else return false
  every index, well in plate.wells {
    volume = volume_at(step, plate.model, before.tips.size, index)
    if volume > 0 {
      well.liquid.volume - volume >= well.shape.volume_to_reach(height)
    }
  }
}

// ## What an accepted step does

// `Deck.pipette` and `commands.run` both claim this, so a new rule on steps goes here.
pub spec fn obeys_step_rules(step: Step, before: Deck, after: Deck) -> Bool {
  is_carried_out(step, before, after)
    and draws_no_air(step, before)
    and leaves_tips_covered(step, after)
    and exchanges_traces(step, after)
    and spares_tips_above(step, before, after)
    and spares_reagents(step, before)
    and keeps_reagents_pure(before, after)
    and avoids_mixups(step, before)
    and adds_only_to_pools(step, before, after)
    and joins_samples_only_in_pools(step, before, after)
    and pools_only_what_is_poured(step, before, after)
    and keeps_pellets(before, after)
}

// The step did all that the caller asked for, and nothing else.
pub spec fn is_carried_out(step: Step, before: Deck, after: Deck) -> Bool {
  slot = step.address.slot
  :plate(plate) = before.slots[slot - 1] else return false
  :plate(changed) = after.slots[slot - 1] else return false
  moved_tips(step, before.tips, after.tips)
    and moved_wells(step, before.tips.size, plate, changed)
    and every tip in 0..before.tips.size {
      if volume_for(step, tip) > 0 { is_over_plate(step, plate.model, tip) }
    }
    and keeps_other_slots(slot, before, after)
    and identical(after.waste, before.waste)
}

// Every tip that has a volume moved just that much, and the other tips are as they were.
pub spec fn moved_tips(step: Step, before: [Tip], after: [Tip]) -> Bool {
  after.size == before.size and every index, tip in after {
    volume = volume_for(step, index)
    tip.liquid.volume == before[index].liquid.volume + gain(step.action, volume)
      and (if volume == 0 { identical(tip, before[index]) })
  }
}

// Every well lost what the tips in it gained, and the other wells are as they were.
pub spec fn moved_wells(step: Step, tip_count: Int, before: Plate, after: Plate) -> Bool {
  after.model == before.model and every index, well in after.wells {
    volume = volume_at(step, before.model, tip_count, index)
    well.liquid.volume == before.wells[index].liquid.volume - gain(step.action, volume)
      and (if volume == 0 { identical(well, before.wells[index]) })
  }
}

// The same from the caller's side: afterward, WELL reports at least that height under every tip.
// `Well.height` claims that this is what `reaches` means.
pub spec fn leaves_tips_covered(step: Step, after: Deck) -> Bool {
  :draw(height) | :mix(height) = step.action else return true
  :plate(plate) = after.slots[step.address.slot - 1] else return false
  every tip in 0..after.tips.size {
    if volume_for(step, tip) > 0 {
      plate.wells.get(well_under(step, plate.model, tip)) is some(well) and well.reaches(height)
    }
  }
}
