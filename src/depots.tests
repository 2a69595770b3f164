// Draws tanks and their readings from a seed, with every decimal place in use.
import random
import ./curve { Curve, Entry }
import ./units { Liters, Millimeters }

// In the tiny tank, rounding and ties decide most figures. The largest is at the program's limits.
pub table Scale | micrometers: Int | milliliters: Int {
  tiny          | 50               | 2000
  usual         | 3_000_000        | 60_000_000
  largest       | 100_000_000      | 1_000_000_000_000
}

// Draws an end of the range now and then, and a number just above the low end too.
fn draw(edit rng: random.Rng, low: Int, high: Int) -> Int {
  match rng.below(12) {
    0 => low
    1 => high
    2 => min(low + rng.below(100), high)
    else => low + rng.below(high - low + 1)
  }
}

pub fn draw_curve(edit rng: random.Rng, scale: Scale) -> Curve {
  count = draw(edit rng, 2, 12)
  var depths = Set<Int>()
  while depths.size < count { depths.add(draw(edit rng, 0, scale.micrometers)) }
  volumes = List.filled_by(count, _ => draw(edit rng, 0, scale.milliliters)).sorted()
  in_order = depths.keys().sorted()
  Curve(List.filled_by(count, i => {
    Entry { depth: Millimeters.units(in_order[i]), volume: Liters.units(volumes[i]) }
  }))
}

// Draws a depth that's in the table, at an entry or between two.
pub fn draw_depth(edit rng: random.Rng, entries: [Entry]) -> Millimeters {
  piece = rng.below(entries.size - 1)
  Millimeters.units(draw(edit rng, entries[piece].depth.units, entries[piece + 1].depth.units))
}
