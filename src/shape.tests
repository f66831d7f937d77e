import math { pi }
import ./labware { PlateModel, well_shape }

// The area of a thin slice of the well, from its outline and not from a formula for its volume.
fn slice_area(shape: Shape, height: F64) -> F64 {
  full = match shape.section {
    :circle(diameter) => pi * (F64(diameter) / 2.0).powi(2)
    :rectangle(width, length) => F64(width) * F64(length)
  }

  match shape.bottom {
    :pointed(top) if height < F64(top) => full * (height / F64(top)).powi(2)
    :grooved(top) if height < F64(top) => full * height / F64(top)
    :rounded(top) if height < F64(top) => full * (1.0 - (1.0 - height / F64(top)).powi(2))
    else => full
  }
}

test "at every height of every well, the volume is the sum of the slices below, rounded up" {
  shape = well_shape(each(PlateModel.all))
  var nanoliters = 0.0
  for height in 1..=shape.depth {
    nanoliters += slice_area(shape, F64(height) - 0.5) / 1e6
    expect -0.01 < F64(shape.volume_to_reach(height)) - nanoliters < 1.01
    expect shape.volume_to_reach(height) >= shape.volume_to_reach(height - 1)
  }
}

test "an empty well has no height, and a full one reaches the brim" {
  shape = well_shape(each(PlateModel.all))
  expect shape.height_of(0) == 0
  expect shape.height_of(shape.capacity()) == shape.depth
  expect shape.height_of(shape.capacity() - 1) == shape.depth - 1
}

test "the same volume stands higher in a narrower well" {
  expect well_shape(:flat96).height_of(50_000) == 1_506
  expect well_shape(:flat384).height_of(50_000) == 4_591
  expect well_shape(:pcr96).height_of(50_000) == 9_141
}
