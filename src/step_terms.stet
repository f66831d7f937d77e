// The terms of the claims about strokes, from which the rules in rules.stet are proved.
part of steps

pub spec fn volume_by_tip(strokes: [Stroke], tip: Int) -> Int {
  claim result >= 0

  strokes.sum(stroke => if stroke.tip == tip { stroke.volume } else { 0 })
}

pub spec fn volume_by_well(strokes: [Stroke], well: Int) -> Int {
  claim result >= 0

  strokes.sum(stroke => if stroke.well == well { stroke.volume } else { 0 })
}

// Whether the wells and the tips together hold the same as before, in all and of each ingredient.
pub spec fn is_conserved(wells: [Well], tips: [Tip], old_wells: [Well], old_tips: [Tip]) -> Bool {
  every measure: Measure {
    wells.sum(well => well.liquid.quantity(measure)) + tips.sum(tip => tip.liquid.quantity(measure))
      == old_wells.sum(well => well.liquid.quantity(measure))
        + old_tips.sum(tip => tip.liquid.quantity(measure))
  }
}

// Whether the tips that have no stroke are as they were.
pub spec fn keeps_idle_tips(tips: [Tip], old_tips: [Tip], strokes: [Stroke]) -> Bool {
  tips.size == old_tips.size and every index, tip in tips {
    if every stroke in strokes { stroke.tip != index } { identical(tip, old_tips[index]) }
  }
}

// Whether the wells that have no stroke are as they were.
pub spec fn keeps_idle_wells(wells: [Well], old_wells: [Well], strokes: [Stroke]) -> Bool {
  wells.size == old_wells.size and every index, well in wells {
    if every stroke in strokes { stroke.well != index } { identical(well, old_wells[index]) }
  }
}

// Whether each stroke's volume went between its well and its tip, as the action says.
pub spec fn is_moved(
  wells: [Well],
  tips: [Tip],
  old_wells: [Well],
  old_tips: [Tip],
  strokes: [Stroke],
  action: Action,
) -> Bool {
  tips.size == old_tips.size
    and wells.size == old_wells.size
    and every index, tip in tips {
      tip.liquid.volume
        == old_tips[index].liquid.volume + rules.gain(action, volume_by_tip(strokes, index))
    }
    and every index, well in wells {
      well.liquid.volume
        == old_wells[index].liquid.volume - rules.gain(action, volume_by_well(strokes, index))
    }
}

pub spec fn is_marked_alike(tip: Tip, well: Well) -> Bool {
  tip.liquid.has_all_of(well.liquid) and well.liquid.has_all_of(tip.liquid)
}

// Whether no tip has two strokes.
pub spec fn has_distinct_tips(strokes: [Stroke]) -> Bool {
  every i in 0..strokes.size {
    every j in 0..i { strokes[j].tip < strokes[i].tip }
  }
}

// Whether each tip and each well has touched just what it had before.
pub spec fn has_same_traces(
  wells: [Well],
  tips: [Tip],
  old_wells: [Well],
  old_tips: [Tip],
) -> Bool {
  tips.size == old_tips.size and wells.size == old_wells.size and every ingredient: Ingredient {
    every index, tip in tips {
      tip.liquid.has(ingredient) == old_tips[index].liquid.has(ingredient)
    }
      and every index, well in wells {
        well.liquid.has(ingredient) == old_wells[index].liquid.has(ingredient)
      }
  }
}

// Whether each well has touched nothing but what it had, and what the tips in it had.
pub spec fn has_known_traces(
  wells: [Well],
  old_wells: [Well],
  old_tips: [Tip],
  strokes: [Stroke],
) -> Bool {
  wells.size == old_wells.size and every index, well in wells {
    every ingredient: Ingredient {
      if well.liquid.has(ingredient) and not old_wells[index].liquid.has(ingredient) {
        any stroke in strokes {
          stroke.well == index
            and stroke.tip < old_tips.size
            and old_tips[stroke.tip].liquid.has(ingredient)
        }
      }
    }
  }
}

// Whether each well holds what it did, unless it's now used up, and what was poured in.
pub spec fn has_known_contents(
  wells: [Well],
  old_wells: [Well],
  old_tips: [Tip],
  strokes: [Stroke],
  is_pouring: Bool,
) -> Bool {
  wells.size == old_wells.size and every index, well in wells {
    every ingredient: Ingredient {
      is_poured = is_pouring and any stroke in strokes {
        stroke.well == index
          and stroke.tip < old_tips.size
          and old_tips[stroke.tip].liquid.holds(ingredient)
      }

      well.liquid.holds(ingredient)
        == (is_poured
          or (old_wells[index].liquid.holds(ingredient) and not well.liquid.is_used_up()))
    }
  }
}

// Whether a tip that drew from a well holds just what the two held before.
pub spec fn has_drawn(tip: Tip, old_tip: Tip, old_well: Well) -> Bool {
  every ingredient: Ingredient {
    tip.liquid.holds(ingredient)
      == (old_tip.liquid.holds(ingredient) or old_well.liquid.holds(ingredient))
  }
}

pub spec fn loses_no_solid(wells: [Well], old_wells: [Well]) -> Bool {
  wells.size == old_wells.size and every index, well in wells {
    every solid: Solid {
      well.liquid.solids.mass(solid) >= old_wells[index].liquid.solids.mass(solid)
    }
  }
}

// Whether a well has less of a solid only if it has a stroke, and the solid isn't in the pellet.
pub spec fn loses_only_loose_solids(wells: [Well], old_wells: [Well], strokes: [Stroke]) -> Bool {
  wells.size == old_wells.size and every index, well in wells {
    every solid: Solid {
      well.liquid.solids.mass(solid) >= old_wells[index].liquid.solids.mass(solid)
        or any stroke in strokes {
          stroke.well == index and not solids.keeps(stroke.pellet, solid)
        }
    }
  }
}

pub spec fn binds_as_before(wells: [Well], old_wells: [Well]) -> Bool {
  wells.size == old_wells.size
    and every index, well in wells { well.liquid.binds == old_wells[index].liquid.binds }
}

// Whether a well ends with no samples but those of any tip that brought some, and those that it
// had, if it had any. `may_pool` lets the pools off.
pub spec fn has_no_mixup(
  wells: [Well],
  old_wells: [Well],
  old_tips: [Tip],
  strokes: [Stroke],
  may_pool: Bool,
) -> Bool {
  wells.size == old_wells.size
    and every index, well in wells {
      (may_pool and well.role is :pool) or rules.gains_no_sample(old_wells[index], well)
    }
    and every stroke in strokes {
      wells.get(stroke.well) is some(well)
        and old_tips.get(stroke.tip) is some(tip)
        and well.liquid.has_all_of(tip.liquid)
        and ((may_pool and well.role is :pool)
          or tip.liquid.is_free_of_samples()
          or tip.liquid.has_samples_of(well.liquid))
    }
}

// Whether the tips may go into their wells, given what they have all touched.
pub spec fn may_enter(wells: [Well], tips: [Tip], strokes: [Stroke], may_pool: Bool) -> Bool {
  every stroke in strokes {
    wells.get(stroke.well) is some(well)
      and tips.get(stroke.tip) is some(tip)
      and (if well.role is :shared { tip.liquid.is_free_of_samples() })
      and (if not (may_pool and well.role is :pool) {
        tip.liquid.may_meet(well.liquid) and every other in strokes {
          if other.well == stroke.well and tips.get(other.tip) is some(neighbor) {
            tip.liquid.may_meet(neighbor.liquid)
          }
        }
      })
  }
}

// Whether the tips and the wells have enough liquid, and enough room, for all the strokes.
pub spec fn has_liquid_and_room(
  wells: [Well],
  tips: [Tip],
  strokes: [Stroke],
  action: Action,
) -> Bool {
  every index, tip in tips { rules.can_move(action, tip, volume_by_tip(strokes, index)) }
    and every index, well in wells {
      volume = volume_by_well(strokes, index)
      match action {
        :dispense(_) => rules.has_room(well, volume)
        :draw(height) | :mix(height) =>
          volume == 0 or well.liquid.volume - volume >= well.shape.volume_to_reach(height)
      }
    }
}
