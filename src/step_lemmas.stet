// The lemmas that take `Deck.pipette` from the claims about strokes to those about whole steps.
part of steps

pub proof fn strokes_pass_ingredients(
  step: Step,
  before: Plate,
  tips: [Tip],
  strokes: [Stroke],
  after: Plate,
) {
  require every stroke in strokes {
    stroke.tip < tips.size
      and stroke.well < after.wells.size
      and stroke.well == rules.well_under(step, before.model, stroke.tip)
      and rules.volume_for(step, stroke.tip) > 0
      and after.wells[stroke.well].liquid.has_all_of(tips[stroke.tip].liquid)
  }

  require every tip in 0..tips.size {
    if rules.volume_for(step, tip) > 0 {
      any stroke in strokes { stroke.tip == tip }
    }
  }

  require rules.keeps_well_traces(before.wells, after.wells)
  require has_known_traces(after.wells, before.wells, tips, strokes)
  require has_known_contents(after.wells, before.wells, tips, strokes, step.action is not :draw(_))

  claim rules.passes_ingredients(step, tips, before, after)
}

// Looking at the wells after a step refuses just the steps that would carry a sample over.
pub proof fn carryover_shows(step: Step, deck: Deck, before: Plate, after: Plate) {
  require deck.slots[step.address.slot - 1] is :plate(plate) and identical(plate, before)
  require rules.passes_ingredients(step, deck.tips, before, after)
  require rules.avoids_mixups(step, deck)
  require every at, well in after.wells {
    well.role == before.wells[at].role
      and (step.action is :draw(_) or well.liquid.volume >= before.wells[at].liquid.volume)
  }

  claim rules.avoids_carryover(step, deck)
    == every at, well in after.wells { not rules.shows_carryover(before.wells[at], well) }
}

// Outside a pool, one of the liquids that met in a well already had all of its samples.
pub proof fn samples_meet_only_in_pools(step: Step, before: Deck, after: Deck) {
  require rules.avoids_mixups(step, before) and rules.moved_tips(step, before.tips, after.tips)
  require rules.exchanges_traces(step, after) and rules.spares_tips_above(step, before, after)
  require before.slots[step.address.slot - 1] is :plate(plate)
    and after.slots[step.address.slot - 1] is :plate(later)
    and later.model == plate.model
    and rules.passes_ingredients(step, before.tips, plate, later)
    and every at, well in later.wells { well.role == plate.wells[at].role }

  claim rules.joins_samples_only_in_pools(step, before, after)
}
