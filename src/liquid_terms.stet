// The terms of the claims about a liquid. None of them runs, and the code in liquid.stet that asks
// the same questions is written apart from them, so that one slip can't change both.
part of liquid

// What a claim about conservation counts.
pub type Measure = everything | only(Ingredient) | solid(Solid)

pub spec fn Liquid.quantity(self, measure: Measure) -> Int {
  match measure {
    :everything => @volume
    :only(ingredient) => @amount(ingredient)
    :solid(solid) => @solids.mass(solid)
  }
}

pub spec fn Liquid.is_used_up(self) -> Bool {
  @volume == 0 and every sample: Ingredient { @solids.mass(:dna(sample)) == 0 }
}

pub spec fn Liquid.is_clean(self) -> Bool {
  @volume == 0
    and every ingredient: Ingredient { not @has(ingredient) }
    and every solid: Solid { @solids.mass(solid) == 0 }
}

pub spec fn Liquid.is_free_of_samples(self) -> Bool {
  every ingredient: Ingredient {
    if @has(ingredient) { ingredient.kind is not :sample }
  }
}

pub spec fn Liquid.has_all_of(self, other: Liquid) -> Bool {
  every ingredient: Ingredient {
    if other.has(ingredient) { @has(ingredient) }
  }
}

pub spec fn Liquid.holds_all_of(self, other: Liquid) -> Bool {
  every ingredient: Ingredient {
    if other.holds(ingredient) { @holds(ingredient) }
  }
}

pub spec fn Liquid.holds_same_as(self, other: Liquid) -> Bool {
  every ingredient: Ingredient { @holds(ingredient) == other.holds(ingredient) }
}

pub spec fn Liquid.has_samples_of(self, other: Liquid) -> Bool {
  every ingredient: Ingredient {
    if ingredient.kind is :sample and other.has(ingredient) { @has(ingredient) }
  }
}

// Whether the two can touch without either's samples meeting a new one.
pub spec fn Liquid.may_meet(self, other: Liquid) -> Bool {
  @is_free_of_samples()
    or other.is_free_of_samples()
    or (@has_samples_of(other) and other.has_samples_of(self))
}
