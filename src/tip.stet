// One tip on the robot's head.
import ./labware { RackModel }
import ./liquid { Liquid }

pub const tips_per_head = 8

pub type TipCount = Int where 1 <= it <= tips_per_head

// The traces in its liquid are all that the tip has ever touched.
pub type Tip { pub readonly model: RackModel, pub readonly liquid: Liquid }
  // Nothing is drawn up into the head.
  claim @liquid.volume <= @model.tip_capacity

pub fn Tip.new(model: RackModel) -> Tip { Tip { model, liquid: Liquid.empty() } }
