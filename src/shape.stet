// The inside of a well, and how high a volume of liquid stands in it.
part shape_lemmas

import ./liquid { Nanoliters }

const cubic_micrometers_per_nanoliter = 1_000_000

pub type Micrometers = Int where 0 <= it <= 1_000_000

// A well's upper part has straight walls, and this cross section.
pub type Section =
  | circle(diameter: Micrometers)
  | rectangle(width: Micrometers, length: Micrometers)

// Below the straight walls, a well narrows over the given height.
pub type Bottom =
  | flat
  | pointed(Micrometers)  // A cone or a pyramid.
  | grooved(Micrometers)  // A V that runs the length of a trough.
  | rounded(Micrometers)  // Half a sphere, if its height is the well's radius.

pub data Shape { section: Section, bottom: Bottom, depth: Micrometers }

// In square micrometers.
fn Section.area(self) -> i128 {
  match self {
    :circle(diameter) => i128(diameter) * diameter * 3_141_592_653_590 / 4_000_000_000_000
    :rectangle(width, length) => i128(width) * length
  }
}

// How high the liquid below a level would stand if the bottom were flat, as a fraction.
fn Bottom.flattened_height(self, level: Micrometers) -> (i128, i128) {
  h = i128(level)
  match self {
    :flat => (h, 1)
    :pointed(top) if level < top => (h * h * h, 3 * top * top)
    :pointed(top) => (3 * h - 2 * top, 3)
    :grooved(top) if level < top => (h * h, 2 * top)
    :grooved(top) => (2 * h - top, 2)
    :rounded(top) if level < top => (h * h * (3 * top - h), 3 * top * top)
    :rounded(top) => (3 * h - top, 3)
  }
}

// The least liquid that reaches a height above the well's lowest point.
pub fn Shape.volume_to_reach(self, height: Micrometers) -> Nanoliters {
  (numerator, denominator) = @bottom.flattened_height(height)
  divisor = denominator * cubic_micrometers_per_nanoliter
  Int((@section.area() * numerator + divisor - 1) / divisor)
}

// What the well holds when it's full to the brim.
pub fn Shape.capacity(self) -> Nanoliters { @volume_to_reach(@depth) }

// How high a volume stands above the well's lowest point, rounded down.
pub fn Shape.height_of(self, volume: Nanoliters) -> Micrometers {
  claim result <= @depth and @volume_to_reach(result) <= volume
  claim result == @depth or volume < @volume_to_reach(result + 1)

  // The search misses no height that the liquid reaches.
  claim every height: Micrometers {
    (height <= result) == (height <= @depth and @volume_to_reach(height) <= volume)
  } by {
    if height <= result {
      higher_takes_more(self, height, result)
    } else {
      higher_takes_more(self, result + 1, height)
    }
  }

  var reached = 0, too_high = @depth + 1
  while too_high - reached > 1 {
    invariant 0 <= reached < too_high <= @depth + 1 and @volume_to_reach(reached) <= volume

    // The height is below `too_high`, which is over the brim or takes more liquid than there is.
    invariant too_high > @depth or volume < @volume_to_reach(too_high)

    middle = (reached + too_high) / 2
    if @volume_to_reach(middle) <= volume { reached = middle } else { too_high = middle }
  }

  reached
}
