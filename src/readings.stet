// Checks the dips as they were written down, and takes the mean of those that share a time.
import ./curve { Curve }
import ./reconcile { can_reconcile, is_inside_table }
import ./tank { Dip, Tank }
import ./units { Degrees, Millimeters }

// An index names the reading that's refused.
pub type DipProblem = too_few | outside_table(index: Int) | earlier(index: Int)

// Each reading is inside the table, and none is earlier than one above it.
pub spec fn are_sound(tank: Tank, readings: [Dip]) -> Bool {
  is_inside_table(tank.curve, readings) and every later in 0..readings.size {
    every earlier in 0..later { readings[earlier].time <= readings[later].time }
  }
}

pub spec fn has_two_times(readings: [Dip]) -> Bool {
  any reading in readings { reading.time != readings[0].time }
}

// Returns one dip for each time.
pub fn mean_dips(tank: Tank, readings: [Dip]) -> List<Dip> {
  claim succeeds == (are_sound(tank, readings) and has_two_times(readings))
  claim if succeeds { can_reconcile(tank.curve, result) }

  check_readings(tank, readings)
  dips = readings.chunks_by(reading => reading.time).map(mean)
  if dips.size < 2 { fail DipProblem.too_few }
  dips
}

// Every reading has to be inside the table, even if its mean would be. Those that are out of order
// aren't sorted, since a mistyped date would then look like a leak.
fn check_readings(tank: Tank, readings: [Dip]) {
  claim succeeds == are_sound(tank, readings)

  for index, reading in readings {
    if not tank.curve.covers(reading.depth) { fail DipProblem.outside_table(index) }
    if index > 0 and reading.time < readings[index - 1].time { fail DipProblem.earlier(index) }
  }
}

fn mean(repeats: [Dip]) -> Dip {
  require repeats.size > 0

  depths = repeats.sum(dip => dip.depth.units)
  temperatures = repeats.sum(dip => dip.temperature.units)
  Dip {
    time: repeats[0].time,
    depth: Millimeters.units(divide_rounding(depths, repeats.size)),
    temperature: Degrees.units(divide_rounding(temperatures, repeats.size)),
  }
}

// Halves go up, which below zero is toward zero.
fn divide_rounding(total: Int, count: Int) -> Int {
  require count > 0

  (2 * total + count).floor_div(2 * count)
}
