// The plates and tip racks that the robot knows.
import ./liquid { Nanoliters }
import ./shape { Shape }

// The tips are 9 mm apart, which is `rows_per_tip` rows. A trough's one row is under all of them.
pub table PlateModel | rows: Size | columns: Size | rows_per_tip: Size {
  pcr96              | 8          | 12            | 1
  flat96             | 8          | 12            | 1
  round96            | 8          | 12            | 1
  deep96             | 8          | 12            | 1
  flat384            | 16         | 24            | 2
  trough12           | 1          | 12            | 0
  trough1            | 1          | 1             | 0
}

// These are typical sizes, and not any one maker's.
pub table well_shape(model: PlateModel) -> Shape {
  :pcr96    => Shape { section: :circle(5_500), bottom: :pointed(11_000), depth: 16_000 }
  :flat96   => Shape { section: :circle(6_500), bottom: :flat, depth: 10_800 }
  :round96  => Shape { section: :circle(6_900), bottom: :rounded(3_450), depth: 10_800 }
  :deep96   => Shape { section: :rectangle(8_200, 8_200), bottom: :pointed(4_000), depth: 36_000 }
  :flat384  => Shape { section: :rectangle(3_300, 3_300), bottom: :flat, depth: 11_500 }
  :trough12 => Shape { section: :rectangle(8_200, 71_000), bottom: :grooved(2_000), depth: 27_000 }
  :trough1  => Shape { section: :rectangle(107_000, 71_000), bottom: :flat, depth: 25_000 }
}

pub table RackModel | tip_capacity: Nanoliters {
  tips20            | 20_000
  tips200           | 200_000
  tips1000          | 1_000_000
}

pub type Model = plate(PlateModel) | rack(RackModel)

pub fn Model.named(name: Str) -> Model? {
  if PlateModel.from_name(name) is some(model) { return :plate(model) }
  :rack(try RackModel.from_name(name))
}
