// One well, and what may go into it.
import ./liquid { Ingredient, Liquid, Measure, Nanoliters }
import ./refusal { Reason }
import ./rules
import ./shape { Micrometers, Shape }
import ./solids { Mass, Pellet }

pub type Role =
  | plain
  | shared  // A caller loaded or marked a reagent here, which any number of samples may depend on.
  | pool    // A caller means to combine samples here.

// How liquid gets into a well. A tip that goes in to draw or to mix isn't dispensing.
pub type Arrival = dispensed | loaded | touched

pub type Well { pub readonly shape: Shape, pub readonly role: Role, pub readonly liquid: Liquid }
  // Nothing spills.
  claim @liquid.volume <= @shape.capacity()

  // A shared reagent never has even a trace of a sample.
  claim if @role is :shared { @liquid.is_free_of_samples() }

  // A well never gets clean again, and a shared reagent or a pool stays one.
  claim every method {
    @liquid.has_all_of(old @liquid) and (if old @role is not :plain { @role == old @role })
  }

  // A well that has a sample never gains another, unless it's a pool.
  claim every method {
    if old @role is not :pool and not (old @liquid).is_free_of_samples() {
      every ingredient: Ingredient {
        if ingredient.kind is :sample and @liquid.has(ingredient) { old @liquid.has(ingredient) }
      }
    }
  }

pub fn Well.new(shape: Shape) -> Well { Well { shape, role: :plain, liquid: Liquid.empty() } }

pub spec fn Well.reaches(self, height: Micrometers) -> Bool {
  height <= @shape.depth and @shape.volume_to_reach(height) <= @liquid.volume
}

pub fn Well.height(self) -> Micrometers {
  claim every height: Micrometers { (height <= result) == @reaches(height) }

  @shape.height_of(@liquid.volume)
}

// Adds liquid by hand.
pub fn Well.load(edit self, ingredient: Ingredient, volume: Nanoliters, dna: Mass) {
  claim if succeeds and ingredient.kind is :reagent { @role is :shared }
  claim rules.joins_no_samples(old @liquid, @liquid)
  claim if succeeds {
    every measure: Measure {
      @liquid.quantity(measure)
        == old @liquid.quantity(measure) + rules.loaded_quantity(ingredient, volume, dna, measure)
    }
  }

  if ingredient.kind is :reagent and (@role is :pool or @liquid.has_sample()) { fail Reason.shared }
  @receive(Liquid.of(ingredient, volume, dna), :loaded)
  if ingredient.kind is :reagent { @role = :shared }
}

pub fn Well.make_pool(edit self) {
  if @role is :shared { fail Reason.shared }
  @role = :pool
}

pub fn Well.share(edit self) {
  if @role is :shared { return }
  if @role is :pool or @liquid.has_sample() { fail Reason.shared }
  if @liquid.volume == 0 { fail Reason.empty }
  @role = :shared
}

pub fn Well.receive(edit self, incoming: Liquid, arrival: Arrival) {
  // Different samples meet only when they're dispensed into a pool.
  claim if succeeds and not (@role is :pool and arrival is :dispensed) {
    (old @liquid).may_meet(incoming)
  }

  if incoming.has_sample() {
    if @role is :shared { fail Reason.shared }
    is_pooling = @role is :pool and arrival is :dispensed
    if not is_pooling and @liquid.has_sample() and not @liquid.has_same_samples(incoming) {
      fail Reason.mixup
    }
  }

  if incoming.volume > @shape.capacity() - @liquid.volume { fail Reason.spill }
  @liquid.add(incoming)
}

// Whether a step has left a stray sample with one that the well holds, or brought one into a pool.
pub fn Well.has_carryover(self, before: Well) -> Bool {
  claim result == rules.shows_carryover(before, self)

  holds_sample = @liquid.holds_sample()
  @liquid.ingredients.value.any(each => {
    @liquid.is_stray(each) and (holds_sample or (@role is :pool and not before.liquid.has(each)))
  })
}

// Gives liquid to a tip whose end is at this height.
pub fn Well.give(edit self, volume: Nanoliters, height: Micrometers, pellet: Pellet) -> Liquid {
  require volume > 0

  // No tip draws air, and a draw that leaves the liquid touching the tip is never refused.
  claim succeeds == (old @liquid.volume - volume >= @shape.volume_to_reach(height))
  claim if succeeds {
    result.volume == volume and @liquid.volume == old @liquid.volume - volume
  }

  claim if succeeds { @reaches(height) }

  proof shape.higher_takes_more(@shape, min(height, @shape.depth), height)
  if @liquid.volume - volume < @shape.volume_to_reach(height) { fail Reason.air }
  @liquid.withdraw(volume, pellet)
}
