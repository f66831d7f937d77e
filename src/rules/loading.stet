// What loading by hand puts in the wells.
part of rules

pub spec fn portion_quantity(portion: Portion, measure: Measure) -> Int {
  loaded_quantity(portion.ingredient, portion.volume, portion.dna, measure)
}

pub spec fn loaded_quantity(
  ingredient: Ingredient,
  volume: Int,
  dna: Int,
  measure: Measure,
) -> Int {
  match measure {
    :everything => volume
    :only(counted) => if counted == ingredient { volume } else { 0 }
    :solid(:beads) => if ingredient.way is :beads { volume } else { 0 }
    :solid(:dna(sample)) => if sample == ingredient { dna } else { 0 }
  }
}

// Each well gained just the portions that were meant for it, and is shared if one was a reagent.
pub spec fn has_portions(before: Plate, after: Plate, portions: [Portion]) -> Bool {
  after.wells.size == before.wells.size and every index, well in after.wells {
    every measure: Measure {
      well.liquid.quantity(measure)
        == before.wells[index].liquid.quantity(measure)
          + portions.sum(portion => if is_well_at(before.model, index, portion.position) {
            portion_quantity(portion, measure)
          } else {
            0
          })
    }
      and every portion in portions {
        if portion.ingredient.kind is :reagent
            and is_well_at(before.model, index, portion.position) {
          well.role is :shared
        }
      }
  }
}

// A well has become shared only if a portion of a reagent was meant for it.
pub spec fn shares_only_reagents(before: Plate, after: Plate, portions: [Portion]) -> Bool {
  after.wells.size == before.wells.size and every index, well in after.wells {
    if well.role is :shared and before.wells[index].role is not :shared {
      any portion in portions {
        portion.ingredient.kind is :reagent and is_well_at(before.model, index, portion.position)
      }
    }
  }
}

// No sample has the name of one that was loaded before it.
pub spec fn are_new_samples(portions: [Portion], loaded: Liquid) -> Bool {
  every index, portion in portions {
    if portion.ingredient.kind is :sample {
      not loaded.has(portion.ingredient)
        and every earlier in portions[..index] { earlier.ingredient != portion.ingredient }
    }
  }
}
