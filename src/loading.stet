// The stages of putting liquid in wells by hand, which `Deck.load` runs in this order.
import ./address { Address, Position, SlotNumber }
import ./liquid { Ingredient, Liquid, Measure, Nanoliters }
import ./plate { Plate }
import ./refusal { Reason, Refusal }
import ./rules
import ./solids { Mass }

// This bounds the time that one step can take, since a well may hold every ingredient.
const max_ingredients = 20_000

pub data Portion { position: Position, ingredient: Ingredient, volume: Nanoliters, dna: Mass }

// Returns all that it added. `loaded` is all that was loaded before. A refusal names the first well
// at fault, and the plate then has to be discarded, since the earlier wells have been filled.
pub fn fill_wells(
  edit plate: Plate,
  slot: SlotNumber,
  portions: [Portion],
  loaded: Liquid,
) -> Liquid {
  claim plate.model == (old plate).model and plate.is_on_magnet == (old plate).is_on_magnet
  claim if succeeds {
    is_sum_of(result, portions) and has_gained(old plate, plate, result)
  }

  claim if succeeds { rules.has_portions(old plate, plate, portions) }
  claim if succeeds { rules.shares_only_reagents(old plate, plate, portions) }
  claim if succeeds { spoils_no_well(old plate, plate) }
  claim if succeeds { rules.are_new_samples(portions, loaded) }

  var added = Liquid.empty()
  for done, Portion { position, ingredient, volume, dna } in portions {
    invariant is_sum_of(added, portions[..done])
    invariant has_gained(old plate, plate, added)
    invariant rules.has_portions(old plate, plate, portions[..done])
    invariant rules.shares_only_reagents(old plate, plate, portions[..done])
    invariant spoils_no_well(old plate, plate)

    well = Address { slot, position }
    index = plate.index_of(position) else fail Refusal { reason: :reach, well }
    if is_duplicate(ingredient, loaded, added) { fail Refusal { reason: :duplicate, well } }
    plate.wells[index].load(ingredient, volume, dna) catch reason { fail Refusal { reason, well } }
    added.add(Liquid.of(ingredient, volume, dna))
  }

  added
}

// Samples are told apart by their names, so a second one with a name could hide a mix-up.
fn is_duplicate(ingredient: Ingredient, loaded: Liquid, added: Liquid) -> Bool {
  ingredient.kind is :sample and (loaded.has(ingredient) or added.has(ingredient))
}

// A reagent's name is always loaded the same way.
pub fn check_kinds(loaded: Liquid, portions: [Portion]) {
  if portions.any(portion => loaded.has_other_way_of(portion.ingredient)) { fail Reason.kind }
}

pub fn check_quota(loaded: Liquid) {
  if loaded.ingredients.value.size > max_ingredients { fail Reason.quota }
}

// ## The terms of fill_wells's claims

pub spec fn is_sum_of(liquid: Liquid, portions: [Portion]) -> Bool {
  every portion in portions { liquid.has(portion.ingredient) } and every measure: Measure {
    liquid.quantity(measure) == portions.sum(portion => rules.portion_quantity(portion, measure))
  }
}

pub spec fn has_gained(before: Plate, after: Plate, added: Liquid) -> Bool {
  every measure: Measure {
    after.quantity(measure) == before.quantity(measure) + added.quantity(measure)
  }
}

// No well has lost a trace, become a pool, gained a second sample or been contaminated.
pub spec fn spoils_no_well(before: Plate, after: Plate) -> Bool {
  rules.keeps_well_traces(before.wells, after.wells) and every at, well in after.wells {
    earlier = before.wells[at]
    (if well.role is :pool { earlier.role is :pool })
      and rules.gains_no_sample(earlier, well)
      and rules.joins_no_samples(earlier.liquid, well.liquid)
      and (if rules.is_contaminated(well.liquid) { rules.is_contaminated(earlier.liquid) })
  }
}
