// A rack of fresh tips, laid out like a 96-well plate. Used tips never go back in it.
import ./address { Position }
import ./labware { RackModel }
import ./refusal { Reason }

const rows = 8
const columns = 12

pub type Rack { pub readonly model: RackModel, taken: Set<Position> = Set() }

pub fn Rack.new(model: RackModel) -> Rack { Rack { model } }

pub fn Rack.tips_left(self) -> Int { rows * columns - @taken.size }

pub fn Rack.take_tip(edit self, position: Position) {
  if position.row >= rows or position.column >= columns { fail Reason.reach }
  if not @taken.add(position) { fail Reason.used }
}
