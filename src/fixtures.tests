// Tanks that the tests of several modules use.
import ./curve { Curve, Entry }
import ./units { Liters, Millimeters }

// Takes whole millimeters and liters.
pub fn curve_through(points: [(Int, Int)]) -> Curve {
  Curve.new(points.map(((depth, volume)) => {
    Entry { depth: Millimeters(depth), volume: Liters(volume) }
  }))
}
