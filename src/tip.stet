// One tip, which may be on the robot's head or in a rack.
import ./labware { RackModel }
import ./liquid { Ingredient, Liquid, Measure, Nanoliters }
import ./refusal { Reason }
import ./rules
import ./shape { Micrometers }
import ./solids { Pellet, Solid }
import ./well { Well }

pub const tips_per_head = 8

pub type TipCount = Int where 1 <= it <= tips_per_head

// The traces in its liquid are all that the tip has ever touched.
pub type Tip { pub readonly model: RackModel, pub readonly liquid: Liquid }
  // Nothing is drawn up into the head.
  claim @liquid.volume <= @model.tip_capacity

  // A tip never gets clean again.
  claim every method { @liquid.has_all_of(old @liquid) }

pub fn Tip.new(model: RackModel) -> Tip { Tip { model, liquid: Liquid.empty() } }

pub fn Tip.touch(edit self, well: Well) { @liquid.add(well.liquid.traces()) }

pub fn Tip.draw(
  edit self,
  edit well: Well,
  volume: Nanoliters,
  height: Micrometers,
  pellet: Pellet,
) {
  require volume > 0

  claim succeeds
    == (old @liquid.volume + volume <= @model.tip_capacity
      and (old well).liquid.volume - volume >= well.shape.volume_to_reach(height))
  claim @model == old @model and well.shape == (old well).shape and well.role == (old well).role
  claim if fails { identical(self, old self) and identical(well, old well) }
  claim if succeeds {
    well.reaches(height)
      and is_transfer(volume, (old well).liquid, well.liquid, old @liquid, @liquid)
  }

  claim well.liquid.binds == (old well).liquid.binds
  claim every solid: Solid {
    if solids.keeps(pellet, solid) {
      well.liquid.solids.mass(solid) == (old well).liquid.solids.mass(solid)
    }
  }

  if volume > @model.tip_capacity - @liquid.volume { fail Reason.overfill }
  @liquid.add(well.give(volume, height, pellet))
}

// Whether the well has already taken this tip's traces, so that only a spill could refuse it.
pub spec fn Tip.is_admitted(self, well: Well) -> Bool {
  well.liquid.has_all_of(@liquid)
    and (well.role is :pool or @liquid.is_free_of_samples() or @liquid.has_samples_of(well.liquid))
}

// If the well refuses the liquid, discard this tip, which has already let go of it.
pub fn Tip.dispense(edit self, edit well: Well, volume: Nanoliters) {
  require volume > 0

  claim @model == old @model and well.shape == (old well).shape and well.role == (old well).role
  claim if (old self).is_admitted(old well) {
    succeeds == (volume <= old @liquid.volume and rules.has_room(old well, volume))
  }

  claim if fails {
    identical(well, old well) and (old @liquid).has_all_of(@liquid)
  }

  claim if succeeds {
    is_transfer(volume, old @liquid, @liquid, (old well).liquid, well.liquid)
  }

  claim every solid: Solid {
    well.liquid.solids.mass(solid) >= (old well).liquid.solids.mass(solid)
  }

  if volume > @liquid.volume { fail Reason.short }
  well.receive(@liquid.withdraw(volume), :dispensed)
}

// Returns all that the tip holds, and leaves it with the traces.
pub fn Tip.blow_out(edit self) -> Liquid { replace(edit @liquid, @liquid.traces()) }

// Whether this volume went from one liquid to another, with all that the first had touched or held.
spec fn is_transfer(
  volume: Int,
  old_source: Liquid,
  source: Liquid,
  old_target: Liquid,
  target: Liquid,
) -> Bool {
  source.volume == old_source.volume - volume
    and target.volume == old_target.volume + volume
    and every measure: Measure {
      source.quantity(measure) + target.quantity(measure)
        == old_source.quantity(measure) + old_target.quantity(measure)
    }
    and every each: Ingredient {
      source.has(each) == old_source.has(each)
        and target.has(each) == (old_target.has(each) or old_source.has(each))
        and source.holds(each) == (old_source.holds(each) and not source.is_used_up())
        and target.holds(each) == (old_target.holds(each) or old_source.holds(each))
    }
}
