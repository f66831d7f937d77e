// The plates and tip racks that the robot knows.

pub const slot_count = 12

pub type SlotNumber = Int where 1 <= it <= slot_count

pub table PlateModel | rows: Int | columns: Int {
  pcr96              | 8         | 12
  flat96             | 8         | 12
  round96            | 8         | 12
  deep96             | 8         | 12
  flat384            | 16        | 24
  trough12           | 1         | 12
  trough1            | 1         | 1
}

pub type RackModel = tips20 | tips200 | tips1000

pub type Model = plate(PlateModel) | rack(RackModel)

pub fn Model.named(name: Str) -> Model? {
  if PlateModel.from_name(name) is some(model) { return :plate(model) }
  :rack(try RackModel.from_name(name))
}
