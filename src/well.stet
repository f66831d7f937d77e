// One well, and what may go into it.
import ./liquid { Ingredient, Liquid, Nanoliters }
import ./refusal { Reason }
import ./shape { Micrometers, Shape }

pub type Role =
  | plain
  | shared  // A caller loaded a reagent here, which any number of samples may depend on.

pub type Well { pub readonly shape: Shape, pub readonly role: Role, pub readonly liquid: Liquid }
  // Nothing spills.
  claim @liquid.volume <= @shape.capacity()

  // A shared reagent never has even a trace of a sample.
  claim if @role is :shared { @liquid.is_free_of_samples() }

pub fn Well.new(shape: Shape) -> Well { Well { shape, role: :plain, liquid: Liquid.empty() } }

pub fn Well.height(self) -> Micrometers { @shape.height_of(@liquid.volume) }

// Adds liquid by hand.
pub fn Well.load(edit self, ingredient: Ingredient, volume: Nanoliters) {
  claim if succeeds and ingredient.kind is :reagent { @role is :shared }

  match ingredient.kind {
    :reagent => if @liquid.has_sample() { fail Reason.shared }
    :sample => {
      if @role is :shared { fail Reason.shared }
      if @liquid.has_sample() { fail Reason.mixup }
    }
  }

  @check_room(volume)
  @liquid.add(Liquid.of(ingredient, volume))
  if ingredient.kind is :reagent { @role = :shared }
}

fn Well.check_room(self, volume: Nanoliters) {
  if volume > @shape.capacity() - @liquid.volume { fail Reason.spill }
}
