// A rack of tips, laid out like a 96-well plate. A tip that is put back stays just as it was.
import ./address { Position }
import ./labware { RackModel }
import ./liquid { Liquid, Measure }
import ./refusal { Reason }
import ./tip { Tip }

const rows = 8
const columns = 12

// The places go column by column. Every change drafts a copy of the deck, which shares them.
pub type Rack { pub readonly model: RackModel, pub readonly places: Frozen<List<Tip?>> }
  claim @places.value.size == rows * columns
  claim every place in @places.value {
    if place is some(tip) { tip.model == @model }
  }

pub fn Rack.new(model: RackModel) -> Rack {
  fresh: Tip? = Tip.new(model)
  Rack { model, places: Frozen.of(List.filled(rows * columns, fresh)) }
}

pub fn Rack.tips_left(self) -> Int { @places.value.count(place => place is not none) }

spec fn quantity_in(place: Tip?, measure: Measure) -> Int {
  if place is some(tip) { tip.liquid.quantity(measure) } else { 0 }
}

pub spec fn Rack.quantity(self, measure: Measure) -> Int {
  @places.value.sum(place => quantity_in(place, measure))
}

// All that's in the tips, poured together.
pub fn Rack.contents(self) -> Liquid {
  claim every measure: Measure { result.quantity(measure) == @quantity(measure) }

  var contents = Liquid.empty()
  for index, place in @places.value {
    invariant every measure: Measure {
      contents.quantity(measure) == @places.value[..index].sum(each => quantity_in(each, measure))
    }

    if place is some(tip) { contents.add(tip.liquid) }
  }

  contents
}

pub fn Rack.volume(self) -> Int {
  claim result == @quantity(:everything)

  @places.value.sum(place => if place is some(tip) { tip.liquid.volume } else { 0 })
}

fn index_of(position: Position) -> Size {
  if position.row >= rows or position.column >= columns { fail Reason.reach }
  position.column * rows + position.row
}

pub fn Rack.take_tip(edit self, position: Position) -> Tip {
  index = index_of(position)
  @places.edit_value(places => places[index].take()) else fail Reason.used
}

pub fn Rack.put_tip(edit self, position: Position, take tip: Tip) {
  require tip.model == @model

  index = index_of(position)
  if @places.value[index] is not none { fail Reason.filled }
  @places.edit_value(places => places[index] = tip)
}
