// Checks the dips as they were written down, and takes the mean of those that share a time.
import ./curve { Curve }
import ./reconcile { can_reconcile, is_inside_table }
import ./tank { Dip, Tank }
import ./units { Degrees, Millimeters }

// An index names the reading that's refused.
pub type DipProblem =
  | too_few
  | outside_table(index: Int)
  | earlier(index: Int)
  | depth_disagrees(index: Int)
  | temperature_disagrees(index: Int)

spec fn depths_disagree(tank: Tank, one: Dip, other: Dip) -> Bool {
  one.time == other.time
    and (one.depth.units - other.depth.units).abs() > 2 * tank.tolerances.dipstick.units
}

spec fn temperatures_disagree(tank: Tank, one: Dip, other: Dip) -> Bool {
  one.time == other.time
    and (one.temperature.units - other.temperature.units).abs()
      > 2 * tank.tolerances.thermometer.units
}

// Each reading is inside the table, and is neither earlier than one above it nor at odds with it.
pub spec fn are_sound(tank: Tank, readings: [Dip]) -> Bool {
  is_inside_table(tank.curve, readings) and every later in 0..readings.size {
    every earlier in 0..later {
      readings[earlier].time <= readings[later].time
        and not depths_disagree(tank, readings[earlier], readings[later])
        and not temperatures_disagree(tank, readings[earlier], readings[later])
    }
  }
}

pub spec fn has_two_times(readings: [Dip]) -> Bool {
  any reading in readings { reading.time != readings[0].time }
}

// Returns one dip for each time.
pub fn mean_dips(tank: Tank, readings: [Dip]) -> List<Dip> {
  claim succeeds == (are_sound(tank, readings) and has_two_times(readings))
  claim if succeeds { can_reconcile(tank.curve, result) }

  check_readings(tank, readings)
  dips = readings.chunks_by(reading => reading.time).map(mean)
  if dips.size < 2 { fail DipProblem.too_few }
  dips
}

// Every reading has to be inside the table, even if its mean would be. Those that are out of order
// aren't sorted, since a mistyped date would then look like a leak.
fn check_readings(tank: Tank, readings: [Dip]) {
  claim succeeds == are_sound(tank, readings)

  var depths = Spread(0), temperatures = Spread(0)
  for index, reading in readings {
    if index > 0 and reading.time == readings[index - 1].time {
      depths.include(reading.depth.units)
      temperatures.include(reading.temperature.units)
    } else {
      depths = Spread(reading.depth.units)
      temperatures = Spread(reading.temperature.units)
    }

    if depths.exceeds(tank.tolerances.dipstick.units) { fail DipProblem.depth_disagrees(index) }
    if temperatures.exceeds(tank.tolerances.thermometer.units) {
      fail DipProblem.temperature_disagrees(index)
    }

    if not tank.curve.covers(reading.depth) { fail DipProblem.outside_table(index) }
    if index > 0 and reading.time < readings[index - 1].time { fail DipProblem.earlier(index) }
  }
}

// The extremes of the readings at one time, which saves comparing every pair.
data Spread { least: Int, most: Int }

fn Spread.new(value: Int) -> Spread { Spread { least: value, most: value } }

fn Spread.include(edit self, value: Int) {
  @least = min(@least, value)
  @most = max(@most, value)
}

// One reading may be high by the whole tolerance, and another low.
fn Spread.exceeds(self, tolerance: Int) -> Bool { @most - @least > 2 * tolerance }

fn mean(repeats: [Dip]) -> Dip {
  require repeats.size > 0

  depths = repeats.sum(dip => dip.depth.units)
  temperatures = repeats.sum(dip => dip.temperature.units)
  Dip {
    time: repeats[0].time,
    depth: Millimeters.units(divide_rounding(depths, repeats.size)),
    temperature: Degrees.units(divide_rounding(temperatures, repeats.size)),
  }
}

// Halves go up, which below zero is toward zero.
fn divide_rounding(total: Int, count: Int) -> Int {
  require count > 0

  (2 * total + count).floor_div(2 * count)
}
