// Draws tanks and their readings from a seed, with every decimal place in use.
import random
import ./correction { Correction }
import ./curve { Curve, Entry }
import ./tank { Dip, Movement, Tank, Tolerances }
import ./units { Degrees, Liters, Millimeters, PerDegree, Percent }

// In the tiny tank, rounding and ties decide most figures. The largest is at the program's limits.
// The columns are the most that's drawn, in each quantity's smallest unit.
pub table Scale | micrometers: Int | milliliters: Int | dipstick: Int | thermometer: Int
    | meter: Int | table_tolerance: Int {
  tiny    | 50          | 2000              | 5           | 300  | 3000    | 500
  usual   | 3_000_000   | 60_000_000        | 30_000      | 300  | 3000    | 300_000
  largest | 100_000_000 | 1_000_000_000_000 | 100_000_000 | 2000 | 100_000 | 1_000_000_000
}

pub data Depot { tank: Tank, dips: List<Dip>, deliveries: List<Movement>, sales: List<Movement> }

// Draws an end of the range now and then, and a number just above the low end too.
fn draw(edit rng: random.Rng, low: Int, high: Int) -> Int {
  match rng.below(12) {
    0 => low
    1 => high
    2 => min(low + rng.below(100), high)
    else => low + rng.below(high - low + 1)
  }
}

pub fn draw_curve(edit rng: random.Rng, scale: Scale) -> Curve {
  count = draw(edit rng, 2, 12)
  var depths = Set<Int>()
  while depths.size < count { depths.add(draw(edit rng, 0, scale.micrometers)) }
  volumes = List.filled_by(count, _ => draw(edit rng, 0, scale.milliliters)).sorted()
  in_order = depths.keys().sorted()
  Curve(List.filled_by(count, i => {
    Entry { depth: Millimeters.units(in_order[i]), volume: Liters.units(volumes[i]) }
  }))
}

// Draws a depth that's in the table, at an entry or between two.
pub fn draw_depth(edit rng: random.Rng, entries: [Entry]) -> Millimeters {
  piece = rng.below(entries.size - 1)
  Millimeters.units(draw(edit rng, entries[piece].depth.units, entries[piece + 1].depth.units))
}

fn draw_temperature(edit rng: random.Rng) -> Degrees {
  Degrees.units(draw(edit rng, -10_000, 20_000))
}

// Most movements are at a dip's very time or a millisecond from it, and some are in no period.
fn draw_movements(edit rng: random.Rng, scale: Scale, dips: [Dip]) -> List<Movement> {
  List.filled_by(rng.below(12), _ => Movement {
    time: dips[rng.below(dips.size)].time + [-5h, -1ms, 0ms, 1ms, 5h][rng.below(5)],
    volume: Liters.units(draw(edit rng, 0, scale.milliliters)),
    temperature: draw_temperature(edit rng),
  })
}

pub fn draw_depot(scale: Scale, seed: u64, most_dips: Int = 6) -> Depot {
  var rng = random.new(seed)
  tank = Tank {
    curve: draw_curve(edit rng, scale),
    correction: Correction {
      expansion: PerDegree.units(draw(edit rng, 0, 40_000)),
      reference: Degrees.units(draw(edit rng, 0, 5000)),
    },
    tolerances: Tolerances {
      table: Liters.units(draw(edit rng, 0, scale.table_tolerance)),
      dipstick: Millimeters.units(draw(edit rng, 0, scale.dipstick)),
      thermometer: Degrees.units(draw(edit rng, 0, scale.thermometer)),
      delivery_meter: Percent.units(draw(edit rng, 0, scale.meter)),
      sales_meter: Percent.units(draw(edit rng, 0, scale.meter)),
    },
  }

  // The years run from 1900 to about 9500.
  var time = Moment.epoch() + 24h * draw(edit rng, -25_567, 2_750_000), dips = List<Dip>()
  for _ in 0..draw(edit rng, 2, most_dips) {
    time += [1ms, 1s, 1m, 24h][rng.below(4)] * (1 + rng.below(30))
    depth = draw_depth(edit rng, tank.curve.entries)
    dips.push(Dip { time, depth, temperature: draw_temperature(edit rng) })
  }

  deliveries = draw_movements(edit rng, scale, dips)
  sales = draw_movements(edit rng, scale, dips)
  Depot { tank, dips, deliveries, sales }
}

// Adds a delivery to a period, or a sale if the milliliters are negative.
pub fn with_extra(take depot: Depot, milliliters: Int, index: Int = 0) -> Depot {
  extra = Movement {
    time: depot.dips[index + 1].time,
    volume: Liters.units(milliliters.abs()),
    temperature: depot.tank.correction.reference,
  }

  if milliliters > 0 { depot.deliveries.push(extra) } else { depot.sales.push(extra) }
  depot
}

// Draws a number that's within the tolerance, and now and then one that's just past it.
fn draw_error(edit rng: random.Rng, tolerance: Int, may_slip: Bool) -> Int {
  sign = [-1, 1][rng.below(2)]
  if may_slip and rng.below(8) == 0 { return sign * (tolerance + 1) }
  sign * if rng.below(2) == 0 { tolerance } else { draw(edit rng, 0, tolerance) }
}

// Reads each of the depot's dips up to six times. Without slips, the rows are always accepted.
pub fn draw_repeats(edit rng: random.Rng, depot: Depot, may_slip: Bool) -> List<Dip> {
  curve = depot.tank.curve
  limits = depot.tank.tolerances
  var rows = List<Dip>()
  for dip in depot.dips {
    for _ in 0..draw(edit rng, 1, 6) {
      depth = dip.depth + Millimeters.units(draw_error(edit rng, limits.dipstick.units, may_slip))
      warming = Degrees.units(draw_error(edit rng, limits.thermometer.units, may_slip))
      may_leave_table = may_slip and rng.below(8) == 0
      inside = depth.clamp(curve.shallowest(), curve.deepest())
      rows.push(Dip {
        time: if may_slip and rng.below(40) == 0 { dip.time - 1ms } else { dip.time },
        depth: if may_leave_table { depth.clamp(0, 100_000) } else { inside },
        temperature: (dip.temperature + warming).clamp(-100, 200),
      })
    }
  }

  rows
}
