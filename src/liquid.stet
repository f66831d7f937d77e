// A liquid and its ingredients, counted in whole nanoliters.
part liquid_terms

import ./rules
import ./solids { Mass, Pellet, Solid, Solids }

pub type Nanoliters = Int where it >= 0

pub type Kind = sample | reagent
type Name = Text where is_name(it)

// How an ingredient was loaded. A binder keeps DNA on beads, and `beads` is a binder that brings
// them too, at 1 µg in each µL.
pub type Way = plain | binder | beads

// A pooled ingredient can be in thousands of wells, which all share one copy of its name.
pub data Ingredient { kind: Kind, way: Way, name: Frozen<Name> }

pub fn Ingredient.new(kind: Kind, name: Str, way: Way = :plain) -> Ingredient? {
  Ingredient { kind, way, name: Frozen.of(try Name.of(name)) }
}

pub Ingredient is Shown {
  fn text(self) -> Text { "{@kind.name} {@name.value}" }
}

fn is_name(text: Str) -> Bool {
  1 <= text.size <= 48
    and text.bytes.all(c => c is 'a'..='z' | 'A'..='Z' | '0'..='9' | '-' | '_' | '.')
}

// What a well, a tip or the waste holds, and all that has touched it. Every change drafts a copy of
// the deck, and the wells that it leaves alone share their maps and sets with the original.
pub type Liquid {
  pub readonly volume: Nanoliters,
  // What is in the liquid. An ingredient that's diluted to under a nanoliter has an amount of 0,
  // and so have all those of a well that is drawn dry but keeps some DNA.
  pub readonly amounts: Frozen<Map<Ingredient, Nanoliters>>,
  // Those, and whatever was used up or only rubbed off here. Nothing is ever forgotten.
  pub readonly ingredients: Frozen<Set<Ingredient>>,
  pub readonly solids: Solids,
  // Whether the liquid keeps DNA on beads. This can't be worked out from the amounts, since a split
  // can round the binders to either side of a third.
  pub readonly binds: Bool,
}
  claim @volume == @amounts.value.values().sum()
  claim every ingredient: Ingredient {
    if @holds(ingredient) { @has(ingredient) and not @is_used_up() }
  }

  // Whatever has a sample's DNA holds that sample, so the rules on samples cover the DNA too.
  claim every sample: Ingredient {
    if @solids.mass(:dna(sample)) > 0 { @holds(sample) }
  }

pub fn Liquid.empty() -> Liquid {
  Liquid {
    volume: 0,
    amounts: Frozen.of(Map()),
    ingredients: Frozen.of(Set()),
    solids: Solids.empty(),
    binds: false,
  }
}

pub fn Liquid.of(ingredient: Ingredient, volume: Nanoliters, dna: Mass = 0) -> Liquid {
  claim result.volume == volume and result.amount(ingredient) == volume
  claim every other: Ingredient { result.has(other) == (other == ingredient) }
  claim result.holds(ingredient) == (volume > 0 or dna > 0)
  claim result.binds == (ingredient.way is :binder | :beads)

  var amounts = Map<Ingredient, Nanoliters>()
  if volume > 0 or dna > 0 { amounts[ingredient] = volume }
  beads = if ingredient.way is :beads { volume } else { 0 }
  Liquid {
    volume,
    amounts: Frozen.of(amounts),
    ingredients: Frozen.of(Set.of([ingredient])),
    solids: Solids.of(beads, ingredient, dna),
    binds: ingredient.way is not :plain,
  }
}

// Whether the ingredient is here, even as a trace.
pub fn Liquid.has(self, ingredient: Ingredient) -> Bool { @ingredients.value.has(ingredient) }

// Whether the ingredient is part of the liquid, however diluted.
pub fn Liquid.holds(self, ingredient: Ingredient) -> Bool { @amounts.value.has(ingredient) }

pub fn Liquid.amount(self, ingredient: Ingredient) -> Nanoliters {
  @amounts.value.get(ingredient) else 0
}

pub fn Liquid.has_sample(self) -> Bool {
  claim result == not @is_free_of_samples()

  @ingredients.value.any(ingredient => ingredient.kind is :sample)
}

// Whether this is a sample that only rubbed off here, or was left behind when the liquid ran out.
pub fn Liquid.is_stray(self, ingredient: Ingredient) -> Bool {
  ingredient.kind is :sample and @has(ingredient) and not @holds(ingredient)
}

pub fn Liquid.holds_sample(self) -> Bool {
  claim result == any ingredient: Ingredient { ingredient.kind is :sample and @holds(ingredient) }

  @amounts.value.any((ingredient, _) => ingredient.kind is :sample)
}

pub fn Liquid.is_dna_bound(self) -> Bool {
  claim result == rules.is_bound(self)

  @binds and @solids.mass(:beads) > 0
}

// Whether the two would bind if they were poured together.
fn Liquid.binds_with(self, other: Liquid) -> Bool {
  if other.volume == 0 { return @binds }
  if @volume == 0 or @binds == other.binds { return other.binds }
  3 * (@binder_volume() + other.binder_volume()) >= @volume + other.volume
}

fn Liquid.binder_volume(self) -> Int {
  claim result == rules.binder_volume(self)

  var binders = 0
  for ingredient, amount in @amounts.value {
    if ingredient.way is not :plain { binders += amount }
  }

  binders
}

// Whether the ingredient's name is here, but was loaded another way.
pub fn Liquid.has_other_way_of(self, ingredient: Ingredient) -> Bool {
  Way.all.any(way => way != ingredient.way and @has(Ingredient { ..ingredient, way }))
}

// Whether the other has an ingredient, even as a trace, that this has no trace of.
pub fn Liquid.lacks_trace_of(self, other: Liquid) -> Bool {
  claim result == not @has_all_of(other)

  not @ingredients.value.has_all(other.ingredients.value)
}

// Whether the other holds an ingredient that this doesn't hold.
pub fn Liquid.lacks_content_of(self, other: Liquid) -> Bool {
  claim result == not @holds_all_of(other)

  other.amounts.value.any((ingredient, _) => not @holds(ingredient))
}

// Whether the other has a sample, even as a trace, that this has no trace of.
fn Liquid.lacks_sample_of(self, other: Liquid) -> Bool {
  claim result == not @has_samples_of(other)

  other.ingredients.value.any(ingredient => ingredient.kind is :sample and not @has(ingredient))
}

pub fn Liquid.has_same_samples(self, other: Liquid) -> Bool {
  claim result == (@has_samples_of(other) and other.has_samples_of(self))

  not @lacks_sample_of(other) and not other.lacks_sample_of(self)
}

pub fn Liquid.add(edit self, other: Liquid) {
  claim @volume == old @volume + other.volume
  claim every ingredient: Ingredient {
    @amount(ingredient) == old @amount(ingredient) + other.amount(ingredient)
      and @has(ingredient) == (old @has(ingredient) or other.has(ingredient))
      and @holds(ingredient) == (old @holds(ingredient) or other.holds(ingredient))
  }

  claim every solid: Solid {
    @solids.mass(solid) == old @solids.mass(solid) + other.solids.mass(solid)
  }

  // Rounding can only matter where a liquid that binds meets one that doesn't.
  claim if other.volume == 0 or other.binds == old @binds { @binds == old @binds }
  claim if other.volume > 0 and old @volume == 0 { @binds == other.binds }
  claim if other.volume > 0 and old @volume > 0 and other.binds != old @binds {
    @binds == (3 * (rules.binder_volume(old self) + rules.binder_volume(other)) >= @volume)
  }

  ingredients = union(@ingredients, other.ingredients)
  if other.amounts.value.is_empty() {
    @solids.add(other.solids)
    @ingredients = ingredients
    return
  }

  var amounts = copy @amounts.value
  for ingredient, amount in other.amounts.value {
    invariant amounts.values().sum() + _rest.entry_list().sum(entry => entry.value)
      == @volume + other.volume
    invariant every each: Ingredient {
      is_done = other.holds(each) and not _rest.has(each)
      (amounts.get(each) else 0) == @amount(each) + (if is_done { other.amount(each) } else { 0 })
        and amounts.has(each) == (@holds(each) or is_done)
    }

    amounts.get_or_insert(ingredient, 0) += amount
  }

  binds = @binds_with(other)
  @solids.add(other.solids)
  self = Liquid {
    volume: @volume + other.volume,
    amounts: Frozen.of(amounts),
    ingredients,
    solids: @solids,
    binds,
  }
}

// Shares one of the two sets if it can, so that the portions of a pool don't each have a copy.
fn union(
  first: Frozen<Set<Ingredient>>,
  second: Frozen<Set<Ingredient>>,
) -> Frozen<Set<Ingredient>> {
  if first.value.has_all(second.value) { return first }
  if second.value.has_all(first.value) { return second }
  Frozen.of(first.value.union(second.value))
}

// What rubs off on anything that touches this liquid: every ingredient, and nothing else.
pub fn Liquid.traces(self) -> Liquid {
  claim result.volume == 0
  claim every ingredient: Ingredient {
    result.has(ingredient) == @has(ingredient) and result.amount(ingredient) == 0
  }

  claim every solid: Solid { result.solids.mass(solid) == 0 }

  Liquid { ..self, volume: 0, amounts: Frozen.of(Map()), solids: Solids.empty() }
}

// Takes out a portion that has the same makeup, as nearly as whole nanoliters allow. Both parts
// keep a trace of every ingredient.
pub fn Liquid.withdraw(edit self, volume: Nanoliters, pellet: Pellet = :nothing) -> Liquid {
  require 0 < volume <= @volume

  claim result.volume == volume and @volume == old @volume - volume
  claim result.binds == old @binds and @binds == old @binds
  claim every ingredient: Ingredient {
    @amount(ingredient) + result.amount(ingredient) == old @amount(ingredient)
      and @has(ingredient) == old @has(ingredient)
      and result.has(ingredient) == old @has(ingredient)
      and @holds(ingredient) == (old @holds(ingredient) and not @is_used_up())
      and result.holds(ingredient) == old @holds(ingredient)
  }

  // Each ingredient's part is less than a nanoliter from its exact share.
  claim every ingredient: Ingredient {
    -(old @volume)
      < result.amount(ingredient) * old @volume - old @amount(ingredient) * volume
      < old @volume
  }

  // So is each solid's, by less than a thousandth, unless it's in the pellet.
  claim every solid: Solid {
    @solids.mass(solid) + result.solids.mass(solid) == old @solids.mass(solid)
      and if solids.keeps(pellet, solid) {
        result.solids.mass(solid) == 0
      } else {
        -(old @volume)
          < result.solids.mass(solid) * old @volume - old @solids.mass(solid) * volume
          < old @volume
      }
  }

  // However many samples there are, their rounding doesn't add up in the DNA as a whole.
  claim if pellet is not :beads_and_dna {
    solids.is_nearest_share(
      result.solids.total_dna(),
      (old @solids).total_dna(),
      volume,
      old @volume,
    )
  }

  carried = @solids.withdraw(volume, @volume, pellet)
  if volume == @volume and not @solids.has_dna() {
    whole = replace(edit self, Liquid { ..@traces(), solids: @solids })
    return Liquid { ..whole, solids: carried }
  }

  // What one share loses by rounding is carried to the next, so that the shares add up exactly.
  // Starting from a half rounds to the nearest nanoliter, and not always down.
  var taken = Map<Ingredient, Nanoliters>(), left = Map<Ingredient, Nanoliters>()
  var carry = @volume / 2
  for ingredient, amount in @amounts.value {
    invariant 0 <= carry < @volume
    invariant taken.values().sum()
        + left.values().sum()
        + _rest.entry_list().sum(entry => entry.value)
      == @volume
    invariant taken.values().sum() * @volume + carry
      == (@volume - _rest.entry_list().sum(entry => entry.value)) * volume + @volume / 2
    invariant every each: Ingredient {
      is_done = @holds(each) and not _rest.has(each)
      taken.has(each) == is_done and left.has(each) == is_done
    }

    invariant every each, share in taken {
      share + (left.get(each) else 0) == @amount(each)
        and -@volume < share * @volume - @amount(each) * volume < @volume
    }

    due = amount * volume + carry
    share = due / @volume
    carry = due % @volume
    taken[ingredient] = share
    left[ingredient] = amount - share
  }

  @volume -= volume
  @amounts = Frozen.of(left)
  Liquid { ..self, volume, amounts: Frozen.of(taken), solids: carried }
}
