// One piece of the curve: a cubic Bézier that climbs from (0, 0) to (width, rise).
import ./rounding { divide_to_nearest }

pub type Width = Int where 1 <= it <= 100_000_000       // in micrometers
pub type Rise = Int where 0 <= it <= 1_000_000_000_000  // in milliliters

// A handle is how far the tangent at that end climbs in a third of the width. Handles that are no
// longer than the rise can't make the cubic overshoot.
pub data Cubic { width: Width, rise: Rise, start_handle: Rise, end_handle: Rise }
  where start_handle <= rise and end_handle <= rise

// Returns the height at x, to the nearest unit. It's rounded only once, so it can't dip.
pub fn Cubic.height_at(self, x: Int) -> Rise {
  proved require 0 <= x <= @width

  claim never panics
  spec scale = @width * @width * @width
  claim result == (scaled_height(self, x) + scale / 2) / scale
  claim result <= @rise
  claim if x == 0 { result == 0 }
  claim if x == @width { result == @rise }

  cube = i128(@width) * @width * @width
  Int(divide_to_nearest(@scaled_height_at(x), cube))
}

fn Cubic.scaled_height_at(self, x: Int) -> i128 {
  proved require 0 <= x <= @width

  claim never panics
  claim result == scaled_height(self, x)
  claim 0 <= result <= @rise * (@width * @width * @width)

  proof never_falls(self, 0, x)
  proof never_falls(self, x, @width)
  done = i128(x)
  left = i128(@width - x)
  3 * @start_handle * done * left * left
    + 3 * (@rise - @end_handle) * done * done * left
    + @rise * done * done * done
}

pub proof fn further_is_never_lower(cubic: Cubic, x: Int, y: Int) {
  require 0 <= x <= y <= cubic.width

  claim cubic.height_at(x) <= cubic.height_at(y)

  never_falls(cubic, x, y)
}

// The exact height at x, times the cube of the width.
pub spec fn scaled_height(cubic: Cubic, x: Int) -> Int {
  left = cubic.width - x
  3 * cubic.start_handle * x * left * left
    + 3 * (cubic.rise - cubic.end_handle) * x * x * left
    + cubic.rise * x * x * x
}

// A multiple of the slope at the point that divides the width in the ratio done : left.
spec fn scaled_slope(cubic: Cubic, done: Int, left: Int) -> Int {
  cubic.start_handle * left * left
    + 2 * (cubic.rise - cubic.start_handle - cubic.end_handle) * done * left
    + cubic.end_handle * done * done
}

proof fn slope_is_never_negative(cubic: Cubic, done: Int, left: Int) {
  require done >= 0 and left >= 0

  claim scaled_slope(cubic, done, left) >= 0

  shorter = min(cubic.start_handle, cubic.end_handle)
  longer = max(cubic.start_handle, cubic.end_handle)
  prove shorter * ((left - done) * (left - done)) >= 0

  // The slope is a sum of four terms, none of which can be negative.
  prove scaled_slope(cubic, done, left)
    == shorter * ((left - done) * (left - done))
      + (cubic.start_handle - shorter) * left * left
      + (cubic.end_handle - shorter) * done * done
      + 2 * (cubic.rise - longer) * done * left
}

proof fn never_falls(cubic: Cubic, x: Int, y: Int) {
  require 0 <= x <= y <= cubic.width

  claim scaled_height(cubic, x) <= scaled_height(cubic, y)

  // Simpson's rule is exact for a cubic: the climb follows from the slopes at x, midway and y.
  at_x = scaled_slope(cubic, x, cubic.width - x)
  midway = scaled_slope(cubic, x + y, 2 * cubic.width - x - y)
  at_y = scaled_slope(cubic, y, cubic.width - y)
  slope_is_never_negative(cubic, x, cubic.width - x)
  slope_is_never_negative(cubic, x + y, 2 * cubic.width - x - y)
  slope_is_never_negative(cubic, y, cubic.width - y)
  prove 2 * (scaled_height(cubic, y) - scaled_height(cubic, x)) == (y - x) * (at_x + midway + at_y)
}
