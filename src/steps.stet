// One step of the head, in which each tip goes into a well and moves some liquid. `Deck.pipette`
// runs its stages, in the order that they have here.
part step_terms, step_lemmas

import ./address { Address }
import ./deck { Deck }
import ./liquid { Ingredient, Measure, Nanoliters }
import ./plate { Plate }
import ./refusal { Reason, Refusal }
import ./rules
import ./shape { Micrometers }
import ./solids { Pellet, Solid }
import ./tip { Tip }
import ./well { Arrival, Well }

// Tips that dispense from above stay over the rim, where they touch nothing.
pub type Level = inside | above

// A height is that of the tips' ends, above the lowest point of their wells.
pub type Action = draw(height: Micrometers) | dispense(Level) | mix(height: Micrometers)

pub fn Action.arrival(self) -> Arrival {
  if self is :dispense(_) { :dispensed } else { :touched }
}

// In a list, 0 keeps that tip up and out of the plate.
pub type Volumes = same(Nanoliters) | per_tip(List<Nanoliters>)

// The address is the one under the first tip.
pub data Step { action: Action, address: Address, volumes: Volumes }

// One tip's part in a step. `tip` and `well` are indexes into the head and the plate. The
// pellet goes by the well before the step, so that in a trough it's the same for every tip.
pub data Stroke { tip: Size, well: Size, address: Address, volume: Nanoliters, pellet: Pellet }

fn Stroke.refusal(self, reason: Reason) -> Refusal {
  Refusal { reason, tip: @tip + 1, well: @address }
}

// ## The stages of a step

// Finds the well under each tip that takes part. In a trough, they're all over the same one.
pub fn Step.strokes(self, plate: Plate, tip_count: Size) -> List<Stroke> {
  claim succeeds == rules.fits_head(self, plate.model, tip_count)
  claim if succeeds {
    every stroke in result {
      stroke.well < plate.wells.size
        and stroke.tip < tip_count
        and stroke.volume > 0
        and stroke.well == rules.well_under(self, plate.model, stroke.tip)
    }
  }

  claim if succeeds {
    every stroke in result {
      every solid: Solid {
        solids.keeps(stroke.pellet, solid)
          == rules.is_in_pellet(plate, plate.wells[stroke.well], solid)
      }
    }
  }

  claim if succeeds { has_distinct_tips(result) }
  claim if succeeds {
    every tip in 0..tip_count { volume_by_tip(result, tip) == rules.volume_for(self, tip) }
  }

  claim if succeeds {
    every tip in 0..tip_count {
      if rules.volume_for(self, tip) > 0 {
        any stroke in result { stroke.tip == tip }
      }
    }
  }

  claim if succeeds {
    every well in 0..plate.wells.size {
      volume_by_well(result, well) == rules.volume_at(self, plate.model, tip_count, well)
    }
  }

  if tip_count == 0 { fail Reason.no_tips }
  volumes = match @volumes {
    :same(volume) => List.filled(tip_count, volume)
    :per_tip(listed) => listed
  }

  if volumes.size != tip_count { fail Reason.mismatch }

  var strokes = List<Stroke>()
  for tip, volume in volumes {
    invariant every each in 0..plate.wells.size {
      volume_by_well(strokes, each) == rules.volume_at(self, plate.model, tip, each)
    }

    if volume == 0 { continue }
    address = @address.rows_down(tip * plate.model.rows_per_tip)
      else fail Refusal { reason: :reach, tip: tip + 1 }
    well = plate.index_of(address.position)
      else fail Refusal { reason: :reach, tip: tip + 1, well: address }
    strokes.push(Stroke { tip, well, address, volume, pellet: plate.pellet(plate.wells[well]) })
  }

  strokes
}

// The tips go down together, so every well gets its tips' traces before any tip gets its well's.
// In a trough, the first tip then picks up what the last one brings.
pub fn leave_traces(edit wells: List<Well>, tips: [Tip], strokes: [Stroke], arrival: Arrival) {
  require every stroke in strokes { stroke.well < wells.size and stroke.tip < tips.size }

  claim succeeds == may_enter(old wells, tips, strokes, arrival is :dispensed)
  claim is_conserved(wells, tips, old wells, tips) and loses_no_solid(wells, old wells)
  claim keeps_idle_wells(wells, old wells, strokes) and binds_as_before(wells, old wells)
  claim every index, well in wells { well.liquid.volume == (old wells)[index].liquid.volume }
  claim every index, well in wells { well.liquid.holds_same_as((old wells)[index].liquid) }
  claim every index, well in wells {
    well.role == (old wells)[index].role and well.liquid.has_all_of((old wells)[index].liquid)
  }

  claim if succeeds { has_known_traces(wells, old wells, tips, strokes) }
  claim if succeeds {
    has_no_mixup(wells, old wells, tips, strokes, arrival is :dispensed)
  }

  for at, stroke in strokes {
    invariant is_conserved(wells, tips, old wells, tips)
    invariant rules.keeps_well_traces(old wells, wells)
    invariant has_known_traces(wells, old wells, tips, strokes[..at])
    invariant has_no_mixup(wells, old wells, tips, strokes[..at], arrival is :dispensed)

    spec before = wells[stroke.well]
    wells[stroke.well].receive(tips[stroke.tip].liquid.traces(), arrival) catch reason {
      fail stroke.refusal(reason)
    }

    spec after = wells[stroke.well]
    spec tip = tips[stroke.tip]
    spec is_pooling = arrival is :dispensed and after.role is :pool
    prove after.role == before.role
      and after.liquid.has_all_of(before.liquid)
      and after.liquid.has_all_of(tip.liquid)
    prove is_pooling or rules.gains_no_sample(before, after)
    prove is_pooling or tip.liquid.is_free_of_samples() or tip.liquid.has_samples_of(after.liquid)
  }
}

// If this fails, discard the wells and the tips, since some strokes may have been made.
pub fn move_liquid(
  edit wells: List<Well>,
  edit tips: List<Tip>,
  strokes: [Stroke],
  action: Action,
) {
  require every stroke in strokes { stroke.well < wells.size and stroke.tip < tips.size }
  proved require has_distinct_tips(strokes)

  // The wells have already taken the tips' traces.
  proved require every stroke in strokes { tips[stroke.tip].is_admitted(wells[stroke.well]) }

  claim succeeds == has_liquid_and_room(old wells, old tips, strokes, action)
  claim if succeeds { is_conserved(wells, tips, old wells, old tips) }
  claim if succeeds { is_moved(wells, tips, old wells, old tips, strokes, action) }
  claim keeps_idle_tips(tips, old tips, strokes) and keeps_idle_wells(wells, old wells, strokes)
  claim rules.keeps_tip_traces(old tips, tips) and rules.keeps_well_traces(old wells, wells)
  claim every index, well in wells {
    well.role == (old wells)[index].role and (old wells)[index].liquid.has_all_of(well.liquid)
  }

  claim if succeeds { loses_only_loose_solids(wells, old wells, strokes) }
  claim if action is :draw(_) { binds_as_before(wells, old wells) }

  // No tip draws air, however many share its well.
  claim if succeeds and action is :draw(height) | :mix(height) {
    every stroke in strokes { wells[stroke.well].reaches(height) }
  }

  // A tip that has been in a well has touched all that was there.
  claim if succeeds and action is not :dispense(:above) {
    every stroke in strokes { is_marked_alike(tips[stroke.tip], wells[stroke.well]) }
  }

  claim if action is :dispense(:above) {
    every index, tip in tips { (old tips)[index].liquid.has_all_of(tip.liquid) }
  }

  claim if succeeds {
    has_known_contents(wells, old wells, old tips, strokes, action is not :draw(_))
  }

  match action {
    :draw(height) => {
      pick_up_traces(wells, edit tips, strokes)
      draw(edit wells, edit tips, strokes, height)
    }
    :dispense(level) => {
      // The level matters only once the wells are done, so it can't change them or a refusal.
      dispense(edit wells, edit tips, strokes)
      if level is :inside { pick_up_traces(wells, edit tips, strokes) }
    }
    :mix(height) => {
      pick_up_traces(wells, edit tips, strokes)
      draw(edit wells, edit tips, strokes, height)
      dispense(edit wells, edit tips, strokes)
    }
  }
}

// This looks at the finished step, since in a trough one tip may pour in the sample that another
// has only touched. For the same reason, a refusal names no tip.
pub fn check_carryover(before: [Well], after: [Well], strokes: [Stroke]) {
  require every stroke in strokes { stroke.well < before.size and stroke.well < after.size }

  claim succeeds == every stroke in strokes {
    not rules.shows_carryover(before[stroke.well], after[stroke.well])
  }

  for stroke in strokes {
    if after[stroke.well].has_carryover(before[stroke.well]) {
      fail Refusal { reason: :carryover, well: stroke.address }
    }
  }
}

// Give this the wells and the tips from before the step, since in a trough a clean tip picks up
// what another brings. `leave_traces` keeps samples out, so anything new here is a reagent.
pub fn check_foreign_reagents(wells: [Well], tips: [Tip], strokes: [Stroke]) {
  require every stroke in strokes { stroke.well < wells.size and stroke.tip < tips.size }

  claim succeeds == every stroke in strokes {
    if wells[stroke.well].role is :shared {
      (stock, brought) = (wells[stroke.well].liquid, tips[stroke.tip].liquid)
      stock.has_all_of(brought) and (stock.volume == 0 or stock.holds_all_of(brought))
    }
  }

  for stroke in strokes {
    if wells[stroke.well].role is not :shared { continue }
    stock = wells[stroke.well].liquid
    brought = tips[stroke.tip].liquid
    if stock.lacks_trace_of(brought) or (stock.volume > 0 and stock.lacks_content_of(brought)) {
      fail stroke.refusal(:foreign)
    }
  }
}

// ## The parts of move_liquid

fn pick_up_traces(wells: [Well], edit tips: List<Tip>, strokes: [Stroke]) {
  require every stroke in strokes { stroke.well < wells.size and stroke.tip < tips.size }
  proved require has_distinct_tips(strokes)
  proved require every stroke in strokes {
    wells[stroke.well].liquid.has_all_of(tips[stroke.tip].liquid)
  }

  claim every stroke in strokes { is_marked_alike(tips[stroke.tip], wells[stroke.well]) }
  claim is_conserved(wells, tips, wells, old tips)
  claim keeps_idle_tips(tips, old tips, strokes)
  claim every index, tip in tips { tip.liquid.volume == (old tips)[index].liquid.volume }
  claim every index, tip in tips { tip.liquid.holds_same_as((old tips)[index].liquid) }

  for at, stroke in strokes {
    invariant every each in strokes { wells[each.well].liquid.has_all_of(tips[each.tip].liquid) }
    invariant every each in strokes[..at] {
      tips[each.tip].liquid.has_all_of(wells[each.well].liquid)
    }

    tips[stroke.tip].touch(wells[stroke.well])
  }
}

fn draw(edit wells: List<Well>, edit tips: List<Tip>, strokes: [Stroke], height: Micrometers) {
  proved require every stroke in strokes {
    stroke.well < wells.size
      and stroke.tip < tips.size
      and is_marked_alike(tips[stroke.tip], wells[stroke.well])
  }

  proved require has_distinct_tips(strokes)

  claim succeeds == has_liquid_and_room(old wells, old tips, strokes, :draw(height))
  claim if succeeds {
    has_known_contents(wells, old wells, old tips, strokes, false)
  }

  claim if succeeds {
    every stroke in strokes {
      has_drawn(tips[stroke.tip], (old tips)[stroke.tip], (old wells)[stroke.well])
    }
  }

  claim has_same_traces(wells, tips, old wells, old tips)
  claim if succeeds { is_conserved(wells, tips, old wells, old tips) }
  claim keeps_idle_tips(tips, old tips, strokes) and keeps_idle_wells(wells, old wells, strokes)
  claim if succeeds {
    is_moved(wells, tips, old wells, old tips, strokes, :draw(height))
  }

  claim loses_only_loose_solids(wells, old wells, strokes) and binds_as_before(wells, old wells)
  claim if succeeds {
    every stroke in strokes { wells[stroke.well].reaches(height) }
  }

  for at, stroke in strokes {
    invariant has_same_traces(wells, tips, old wells, old tips)
    invariant is_moved(wells, tips, old wells, old tips, strokes[..at], :draw(height))
    invariant has_known_contents(wells, old wells, old tips, strokes, false)
    invariant keeps_idle_tips(tips, old tips, strokes[..at])
    invariant every each in strokes[..at] {
      has_drawn(tips[each.tip], (old tips)[each.tip], (old wells)[each.well])
    }

    invariant has_liquid_and_room(old wells, old tips, strokes[..at], :draw(height))

    tips[stroke.tip].draw(
      edit wells[stroke.well],
      stroke.volume,
      height,
      stroke.pellet,
    ) catch reason {
      fail stroke.refusal(reason)
    }
  }
}

// This moves the liquid and gives the tips no traces, as a dispense from above does.
fn dispense(edit wells: List<Well>, edit tips: List<Tip>, strokes: [Stroke]) {
  proved require every stroke in strokes {
    stroke.well < wells.size
      and stroke.tip < tips.size
      and tips[stroke.tip].is_admitted(wells[stroke.well])
  }

  proved require has_distinct_tips(strokes)

  claim succeeds == has_liquid_and_room(old wells, old tips, strokes, :dispense(:above))
  claim loses_no_solid(wells, old wells)
  claim if succeeds {
    has_known_contents(wells, old wells, old tips, strokes, true)
  }

  claim has_same_traces(wells, tips, old wells, old tips)
  claim if succeeds { is_conserved(wells, tips, old wells, old tips) }
  claim keeps_idle_tips(tips, old tips, strokes) and keeps_idle_wells(wells, old wells, strokes)
  claim if succeeds {
    is_moved(wells, tips, old wells, old tips, strokes, :dispense(:above))
  }

  for at, stroke in strokes {
    invariant has_same_traces(wells, tips, old wells, old tips)
    invariant is_moved(wells, tips, old wells, old tips, strokes[..at], :dispense(:above))
    invariant has_known_contents(wells, old wells, old tips, strokes[..at], true)
    invariant keeps_idle_tips(tips, old tips, strokes[..at])
    invariant every index, well in wells {
      every each: Ingredient {
        if (old wells)[index].liquid.holds(each) { well.liquid.holds(each) }
      }
    }

    tips[stroke.tip].dispense(edit wells[stroke.well], stroke.volume) catch reason {
      fail stroke.refusal(reason)
    }
  }
}
