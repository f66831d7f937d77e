// Why it takes at least as much liquid to reach a greater height.
part of shape

pub proof fn higher_takes_more(shape: Shape, low: Micrometers, high: Micrometers) {
  require low <= high

  claim shape.volume_to_reach(low) <= shape.volume_to_reach(high)

  (a, b) = shape.bottom.flattened_height(low)
  (c, d) = shape.bottom.flattened_height(high)
  flattened_height_rises(shape.bottom, low, high)
  rounding_up_keeps_order(
    shape.section.area(),
    a,
    b * cubic_micrometers_per_nanoliter,
    c,
    d * cubic_micrometers_per_nanoliter,
  )
}

// The two fractions are compared by multiplying across.
proof fn flattened_height_rises(bottom: Bottom, low: Micrometers, high: Micrometers) {
  require low <= high

  lower = bottom.flattened_height(low)
  upper = bottom.flattened_height(high)
  claim lower.0 >= 0 and lower.1 > 0 and upper.1 > 0 and lower.0 * upper.1 <= upper.0 * lower.1

  match bottom {
    :flat => {}
    :pointed(top) => cube_rises(low, min(high, top))
    :grooved(top) => prove low * low <= high * high
    :rounded(top) => bowl_rises(low, min(high, top), top)
  }
}

proof fn cube_rises(low: Int, high: Int) {
  claim if 0 <= low <= high { low * low * low <= high * high * high }
}

proof fn bowl_rises(low: Int, high: Int, top: Int) {
  claim if 0 <= low <= high <= top {
    low * low * (3 * top - low) <= high * high * (3 * top - high)
  }

  // This is the difference between the two sides, and neither factor is negative.
  prove if 0 <= low <= high <= top {
    (high - low) * (3 * top * (high + low) - low * low - low * high - high * high) >= 0
  }
}

proof fn rounding_up_keeps_order(area: Int, a: Int, b: Int, c: Int, d: Int) {
  require area >= 0 and a >= 0 and b > 0 and d > 0 and a * d <= c * b

  claim (area * a + b - 1) / b <= (area * c + d - 1) / d

  // A whole number that is at least the larger fraction is at least the smaller one, rounded up.
  rounded = (area * c + d - 1) / d
  prove area * c <= rounded * d
}
