// Tanks and readings that the tests of several modules use.
import ./correction { Correction }
import ./curve { Curve, Entry }
import ./tank { Dip, Movement, Tank, Tolerances }
import ./units { Depth, Liters, Millimeters, Temperature, Volume }

// Takes whole millimeters and liters.
pub fn curve_through(points: [(Int, Int)]) -> Curve {
  Curve.new(points.map(((depth, volume)) => {
    Entry { depth: Millimeters(depth), volume: Liters(volume) }
  }))
}

// A horizontal cylinder that's 2 m across and 8 m long.
pub fn cylinder_liters(depth_mm: Int) -> F64 {
  below_axis = 1.0 - F64(depth_mm) / 1000.0
  8000.0 * (below_axis.acos() - below_axis * (1.0 - below_axis * below_axis).sqrt())
}

pub fn cylinder_volume(depth_mm: Int) -> Volume {
  Liters.from_float(cylinder_liters(depth_mm), :half_even) else panic("it's small")
}

pub fn strapped_cylinder(spacing_mm: Int) -> Curve {
  Curve.new(List.filled_by(2000 / spacing_mm + 1, step => {
    Entry { depth: Millimeters(step * spacing_mm), volume: cylinder_volume(step * spacing_mm) }
  }))
}

pub const perfect = Tolerances {
  table: 0,
  dipstick: 0,
  thermometer: 0,
  delivery_meter: 0,
  sales_meter: 0,
}

// Holds 10 liters for each millimeter, and its fuel expands by 0.1% for each degree.
pub fn upright_tank(tolerances: Tolerances) -> Tank {
  Tank {
    curve: curve_through([(0, 0), (3000, 30_000)]),
    correction: Correction { expansion: 0.001, reference: 15 },
    tolerances,
  }
}

// For both of these, `at` is the time since the start of 1970.
pub fn dip(depth: Depth, temperature: Temperature = 15, at: Duration = 0s) -> Dip {
  Dip { time: Moment.epoch() + at, depth, temperature }
}

pub fn movement(volume: Volume, temperature: Temperature = 15, at: Duration = 0s) -> Movement {
  Movement { time: Moment.epoch() + at, volume, temperature }
}
