// A rack of fresh tips, laid out like a 96-well plate. Used tips never go back in it.
import ./address { Position }
import ./labware { RackModel }
import ./refusal { Reason }

const rows = 8
const columns = 12

pub type Rack { pub readonly model: RackModel, taken: Set<Position> = Set() }

pub fn Rack.new(model: RackModel) -> Rack { Rack { model } }

pub fn Rack.tips_left(self) -> Int { rows * columns - @taken.size }

pub spec fn Rack.has_tip(self, position: Position) -> Bool {
  position.row < rows and position.column < columns and not @taken.has(position)
}

pub fn Rack.take_tip(edit self, position: Position) {
  claim succeeds == (old self).has_tip(position)
  claim every each: Position {
    @has_tip(each) == ((old self).has_tip(each) and each != position)
  }

  if position.row >= rows or position.column >= columns { fail Reason.reach }
  if not @taken.add(position) { fail Reason.used }
}
