// A slow model of which dips are refused, and of the means that repeated ones become.
import random
import /src/depots { Scale }
import /src/readings { DipProblem }
import /src/tank { Dip, Tank }
import /src/units { Degrees, Millimeters }

// Tries the numbers around the mean, and keeps the nearest, or the higher of two that are as near.
fn nearest_to_mean(values: [Int]) -> Int {
  total = values.sum()
  candidates = [-1, 0, 1].map(step => total / values.size + step)
  candidates.sorted_by(one => ((one * values.size - total).abs(), -one))[0]
}

// Returns the rows that a user would write by hand, in place of repeated dips.
pub fn expected_means(rows: [Dip]) -> List<Dip> {
  Set.of(rows.map(row => row.time)).keys().map(time => {
    repeats = rows.filter(row => row.time == time)
    Dip {
      time,
      depth: Millimeters.units(nearest_to_mean(repeats.map(row => row.depth.units))),
      temperature: Degrees.units(nearest_to_mean(repeats.map(row => row.temperature.units))),
    }
  })
}

// Compares each row with all those above it, back to the last one at another time.
fn expected_problem(tank: Tank, rows: [Dip]) -> DipProblem? {
  entries = tank.curve.entries
  limits = tank.tolerances
  for index, row in rows {
    start = (rows[..index].find_last_where(above => above.time != row.time) else -1) + 1
    others = rows[start..index]
    if others.any(other => (other.depth - row.depth).abs() > limits.dipstick * 2) {
      return :depth_disagrees(index)
    }

    if others.any(other => (other.temperature - row.temperature).abs() > limits.thermometer * 2) {
      return :temperature_disagrees(index)
    }

    if row.depth < entries[0].depth or row.depth > entries[entries.size - 1].depth {
      return :outside_table(index)
    }

    if rows[..index].any(above => above.time > row.time) { return :earlier(index) }
  }

  if expected_means(rows).size < 2 { :too_few } else { none }
}

// Returns the problem that the program and the model agree on, if there is one.
fn compare_means(scale: Scale, seed: u64) -> DipProblem? {
  var depot = depots.draw_depot(scale, seed), rng = random.new(seed)
  depot.dips.truncate(1 + rng.below(6))
  rows = depots.draw_repeats(edit rng, depot, may_slip: true)
  expected = expected_problem(depot.tank, rows)
  means = readings.mean_dips(depot.tank, rows) catch problem {
    expect expected == problem
    return problem
  }

  expect expected is none and means == expected_means(rows)
  none
}

test "repeated dips are merged or refused exactly as by a plain model" (scale: Scale, seed: u64) {
  _ = compare_means(scale, seed)
}

test "drawn repeats are often accepted, and often have each kind of problem" {
  scale = each(Scale.all)
  found = List.filled_by(400, seed => compare_means(scale, u64(seed)))
  expect found.count(one => one is none) >= 10
  expect found.count(one => one is some(:too_few)) >= 10
  expect found.count(one => one is some(:outside_table(_))) >= 10
  expect found.count(one => one is some(:earlier(_))) >= 10
  expect found.count(one => one is some(:depth_disagrees(_))) >= 10
  expect found.count(one => one is some(:temperature_disagrees(_))) >= 10
}
