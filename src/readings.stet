// Checks the dips as they were written down, and takes the mean of those that share a time.
part mean_rules, true_mean

import ./reconcile { can_reconcile, is_in_order, is_inside_table }
import ./rounding { divide_to_nearest }
import ./tank { Dip, Tank, TrueDip }
import ./units { Degrees, Millimeters }

// An index names the reading that's refused.
pub type DipProblem =
  | too_few
  | outside_table(index: Int)
  | earlier(index: Int)
  | depth_disagrees(index: Int)
  | temperature_disagrees(index: Int)

// Returns one dip for each time.
pub fn mean_dips(tank: Tank, readings: [Dip]) -> List<Dip> {
  claim succeeds == (are_sound(tank, readings) and has_two_times(readings))
  claim if succeeds {
    are_means(result, readings) and can_reconcile(tank.curve, result)
  }

  claim if fails DipProblem(problem) { is_first_problem(problem, tank, readings) }

  check_readings(tank, readings)
  groups = readings.chunks_by(reading => reading.time)
  proof chunks_are_by_time(readings)
  dips = groups.map(mean)
  prove every i in 0..dips.size { is_mean_of(dips[i], groups[i]) }
  prove every i in 0..dips.size { tank.curve.covers(dips[i].depth) } by {
    mean_depth_is_between(
      dips[i],
      groups[i],
      tank.curve.shallowest().units,
      tank.curve.deepest().units,
    )
  }

  if dips.size < 2 { fail DipProblem.too_few }
  dips
}

// Every reading has to be inside the table, even if its mean would be. Those that are out of order
// aren't sorted, since a mistyped date would then look like a leak.
fn check_readings(tank: Tank, readings: [Dip]) {
  claim succeeds == are_sound(tank, readings)
  claim if fails DipProblem(problem) {
    problem != :too_few and is_first_problem(problem, tank, readings)
  }

  var depths = Spread(0), temperatures = Spread(0)
  for index, reading in readings {
    invariant are_sound(tank, readings[..index])
    invariant if index > 0 {
      depths.spans(readings[..index], dip => dip.depth.units)
        and temperatures.spans(readings[..index], dip => dip.temperature.units)
    }

    if index > 0 and reading.time == readings[index - 1].time {
      depths.include(reading.depth.units)
      temperatures.include(reading.temperature.units)
    } else {
      depths = Spread(reading.depth.units)
      temperatures = Spread(reading.temperature.units)
    }

    if depths.exceeds(tank.tolerances.dipstick.units) { fail DipProblem.depth_disagrees(index) }
    if temperatures.exceeds(tank.tolerances.thermometer.units) {
      fail DipProblem.temperature_disagrees(index)
    }

    if not tank.curve.covers(reading.depth) { fail DipProblem.outside_table(index) }
    if index > 0 and reading.time < readings[index - 1].time { fail DipProblem.earlier(index) }
  }
}

// The extremes of the readings at one time, which saves comparing every pair.
data Spread { least: Int, most: Int }

// Its ends are the least and the most of the readings that have the last one's time.
spec fn Spread.spans(self, readings: [Dip], value: fn(Dip) -> Int) -> Bool {
  require readings.size > 0

  time = readings[readings.size - 1].time
  (every dip in readings {
    if dip.time == time { @least <= value(dip) <= @most }
  })
    and (any dip in readings { dip.time == time and value(dip) == @least })
    and (any dip in readings { dip.time == time and value(dip) == @most })
}

fn Spread.new(value: Int) -> Spread { Spread { least: value, most: value } }

fn Spread.include(edit self, value: Int) {
  @least = min(@least, value)
  @most = max(@most, value)
}

// One reading may be high by the whole tolerance, and another low.
fn Spread.exceeds(self, tolerance: Int) -> Bool { @most - @least > 2 * tolerance }

fn mean(repeats: [Dip]) -> Dip {
  require repeats.size > 0

  claim result.time == repeats[0].time and is_mean_of(result, repeats)

  depths = repeats.sum(dip => dip.depth.units)
  temperatures = repeats.sum(dip => dip.temperature.units)
  Dip {
    time: repeats[0].time,
    depth: Millimeters.units(Int(divide_to_nearest(depths, repeats.size))),
    temperature: Degrees.units(Int(divide_to_nearest(temperatures, repeats.size))),
  }
}
