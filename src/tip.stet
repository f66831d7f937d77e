// One tip on the robot's head.
import ./labware { RackModel }
import ./liquid { Liquid, Nanoliters }
import ./refusal { Reason }
import ./shape { Micrometers }
import ./solids { Pellet }
import ./well { Well }

pub const tips_per_head = 8

pub type TipCount = Int where 1 <= it <= tips_per_head

// The traces in its liquid are all that the tip has ever touched.
pub type Tip { pub readonly model: RackModel, pub readonly liquid: Liquid }
  // Nothing is drawn up into the head.
  claim @liquid.volume <= @model.tip_capacity

  // A tip never gets clean again.
  claim every method { @liquid.has_all_of(old @liquid) }

pub fn Tip.new(model: RackModel) -> Tip { Tip { model, liquid: Liquid.empty() } }

pub fn Tip.touch(edit self, well: Well) { @liquid.add(well.liquid.traces()) }

pub fn Tip.draw(
  edit self,
  edit well: Well,
  volume: Nanoliters,
  height: Micrometers,
  pellet: Pellet,
) {
  if volume > @model.tip_capacity - @liquid.volume { fail Reason.overfill }
  @liquid.add(well.give(volume, height, pellet))
}

// If the well refuses the liquid, discard this tip, which has already let go of it.
pub fn Tip.dispense(edit self, edit well: Well, volume: Nanoliters) {
  if volume > @liquid.volume { fail Reason.short }
  well.receive(@liquid.withdraw(volume), :dispensed)
}

// Returns all that the tip holds, and leaves it with the traces.
pub fn Tip.blow_out(edit self) -> Liquid { replace(edit @liquid, @liquid.traces()) }
