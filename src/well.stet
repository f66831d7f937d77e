// One well, and what may go into it.
import ./liquid { Ingredient, Liquid, Nanoliters }
import ./refusal { Reason }
import ./shape { Micrometers, Shape }

pub type Role =
  | plain
  | shared  // A caller loaded a reagent here, which any number of samples may depend on.

pub type Well { pub readonly shape: Shape, pub readonly role: Role, pub readonly liquid: Liquid }
  // Nothing spills.
  claim @liquid.volume <= @shape.capacity()

  // A shared reagent never has even a trace of a sample.
  claim if @role is :shared { @liquid.is_free_of_samples() }

  // A well never gets clean again, and a shared reagent stays shared.
  claim every method {
    @liquid.has_all_of(old @liquid) and (if old @role is not :plain { @role == old @role })
  }

  // A well that has a sample never gains another.
  claim every method {
    if not (old @liquid).is_free_of_samples() {
      every ingredient: Ingredient {
        if ingredient.kind is :sample and @liquid.has(ingredient) { old @liquid.has(ingredient) }
      }
    }
  }

pub fn Well.new(shape: Shape) -> Well { Well { shape, role: :plain, liquid: Liquid.empty() } }

pub fn Well.height(self) -> Micrometers { @shape.height_of(@liquid.volume) }

// Adds liquid by hand.
pub fn Well.load(edit self, ingredient: Ingredient, volume: Nanoliters) {
  claim if succeeds and ingredient.kind is :reagent { @role is :shared }

  if ingredient.kind is :reagent and @liquid.has_sample() { fail Reason.shared }
  @receive(Liquid.of(ingredient, volume))
  if ingredient.kind is :reagent { @role = :shared }
}

pub fn Well.receive(edit self, incoming: Liquid) {
  if incoming.has_sample() {
    if @role is :shared { fail Reason.shared }
    if @liquid.has_sample() and not @liquid.has_same_samples(incoming) { fail Reason.mixup }
  }

  if incoming.volume > @shape.capacity() - @liquid.volume { fail Reason.spill }
  @liquid.add(incoming)
}

// Gives liquid to a tip whose end is at this height.
pub fn Well.give(edit self, volume: Nanoliters, height: Micrometers) -> Liquid {
  require volume > 0

  // No tip draws air, and a draw that leaves the liquid touching the tip is never refused.
  claim succeeds == (old @liquid.volume - volume >= @shape.volume_to_reach(height))
  claim if succeeds {
    result.volume == volume and @liquid.volume == old @liquid.volume - volume
  }

  if @liquid.volume - volume < @shape.volume_to_reach(height) { fail Reason.air }
  @liquid.withdraw(volume)
}
