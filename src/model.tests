// Two slow models. One is of the curve, in floating point, from Steffen's paper. The other is of
// the report's figures, in exact integers, from README.md. That one reads the program's curve,
// which the first has checked, and shares no other code with the program.
import random
import ./curve { Entry }
import ./depots { Depot, Scale }
import ./period { Figure, Period, Verdict }
import ./readings { DipProblem }
import ./report { Report }
import ./run { Run }
import ./slow { SlowRuns }
import ./tank { Dip, Movement, Tank }
import ./units { Degrees, Liters, Millimeters, Percent }

fn end_slope(own: F64, own_width: F64, next: F64, next_width: F64) -> F64 {
  share = own_width / (own_width + next_width)
  (own * (1.0 + share) - next * share).clamp(0.0, 2.0 * own)
}

// Works in micrometers and milliliters.
fn steffen_volume(entries: [Entry], depth: F64) -> F64 {
  x = entries.map(entry => F64(entry.depth.units))
  y = entries.map(entry => F64(entry.volume.units))
  n = x.size - 1
  h = List.filled_by(n, i => x[i + 1] - x[i])
  s = List.filled_by(n, i => (y[i + 1] - y[i]) / h[i])
  slopes = List.filled_by(n + 1, i => {
    if n == 1 { return s[0] }
    if i == 0 { return end_slope(s[0], h[0], s[1], h[1]) }
    if i == n { return end_slope(s[n - 1], h[n - 1], s[n - 2], h[n - 2]) }
    parabola = (s[i - 1] * h[i] + s[i] * h[i - 1]) / (h[i - 1] + h[i])
    2.0 * min(min(s[i - 1], s[i]), parabola / 2.0)
  })

  i = x[..n].count(start => start <= depth) - 1
  a = (slopes[i] + slopes[i + 1] - 2.0 * s[i]) / (h[i] * h[i])
  b = (3.0 * s[i] - 2.0 * slopes[i] - slopes[i + 1]) / h[i]
  t = depth - x[i]
  a * t * t * t + b * t * t + slopes[i] * t + y[i]
}

test "the curve is within a milliliter of Steffen's, for tables of every size" (
  scale: Scale,
  seed: u64,
) {
  var rng = random.new(seed)
  curve = depots.draw_curve(edit rng, scale)
  for _ in 0..20 {
    depth = depots.draw_depth(edit rng, curve.entries)

    // Rounding the height moves it by up to 0.5 ml, and rounding the handles by up to 0.375 ml.
    expected = steffen_volume(curve.entries, F64(depth.units))
    expect (F64(curve.volume_at(depth).units) - expected).abs() < 0.88
  }
}

// These are in picoliters.
data Reading { amount: i128, uncertainty: i128 }
const tenth = 100_000_000_000

fn corrected(tank: Tank, milliliters: Int, hundredths: Int) -> i128 {
  warming = hundredths - tank.correction.reference.units
  i128(milliliters) * 1_000_000_000 - i128(milliliters) * tank.correction.expansion.units * warming
}

// Tries every pairing of a volume's errors with the thermometer's.
fn reading(tank: Tank, volume: Int, extremes: [Int], temperature: Int) -> Reading {
  amount = corrected(tank, volume, temperature)
  var uncertainty: i128 = 0
  for extreme in extremes {
    for sign in [-1, 1] {
      worst = corrected(tank, extreme, temperature + sign * tank.tolerances.thermometer.units)
      uncertainty = max(uncertainty, (worst - amount).abs())
    }
  }

  Reading { amount, uncertainty }
}

fn stock(tank: Tank, dip: Dip) -> Reading {
  entries = tank.curve.entries
  volumes = [-1, 0, 1].map(sign => {
    depth = dip.depth.units + sign * tank.tolerances.dipstick.units
    inside = depth.clamp(entries[0].depth.units, entries[entries.size - 1].depth.units)
    tank.curve.volume_at(Millimeters.units(inside)).units
  })

  slack = tank.tolerances.table.units
  lowered = volumes.map(volume => if volume > slack { volume - slack } else { 0 })
  raised = volumes.map(volume => volume + slack)
  reading(tank, volumes[1], lowered + raised, dip.temperature.units)
}

fn moved(tank: Tank, movements: [Movement], meter: Int, from: Moment, to: Moment) -> Reading {
  var total = Reading { amount: 0, uncertainty: 0 }
  for movement in movements {
    if movement.time <= from or movement.time > to { continue }
    volume = movement.volume.units
    error = volume * meter / 100_000 + Int(volume * meter % 100_000 > 0)
    one = reading(tank, volume, [volume - error, volume + error], movement.temperature.units)
    total.amount += one.amount
    total.uncertainty += one.uncertainty
  }

  total
}

// Widens the uncertainty a tenth at a time, until it reaches both ends of the reading's range.
fn figure(exact: Reading) -> Figure {
  liters = exact.amount / tenth + if exact.amount % tenth < tenth / 2 { 0 } else { 1 }
  var uncertainty = exact.uncertainty / tenth
  while (liters - uncertainty) * tenth > exact.amount - exact.uncertainty
      or (liters + uncertainty) * tenth < exact.amount + exact.uncertainty {
    uncertainty += 1
  }

  Figure {
    liters: period.RoundedLiters.units(Int(liters)),
    uncertainty: period.RoundedLiters.units(Int(uncertainty)),
  }
}

pub data Row {
  period: Period,
  loss: period.RoundedLiters,
  uncertainty: period.RoundedLiters,
  verdict: Verdict,
}

fn expected_row(depot: Depot, first: Dip, second: Dip) -> Row {
  tank = depot.tank
  from = first.time
  to = second.time
  opening = figure(stock(tank, first))
  delivered = figure(moved(tank, depot.deliveries, tank.tolerances.delivery_meter.units, from, to))
  sold = figure(moved(tank, depot.sales, tank.tolerances.sales_meter.units, from, to))
  closing = figure(stock(tank, second))
  loss = (opening.liters - closing.liters) - (sold.liters - delivered.liters)
  uncertainty = [opening, delivered, sold, closing].sum(one => one.uncertainty)
  Row {
    period: Period { from, to, opening, delivered, sold, closing },
    loss,
    uncertainty,
    verdict: if loss.abs() <= uncertainty { :ok } else if loss > 0 { :leak } else { :gain },
  }
}

pub fn expected_rows(depot: Depot) -> List<Row> {
  List.filled_by(depot.dips.size - 1, i => expected_row(depot, depot.dips[i], depot.dips[i + 1]))
}

pub fn left_out(rows: [Row], movements: [Movement]) -> Int {
  movements.count(movement => not rows.any(row => row.period.from < movement.time <= row.period.to))
}

// Compares all of the program's report with the model's, and returns the first period's verdict.
fn compare(depot: Depot) -> Verdict {
  report = Report(depot.tank, depot.dips, depot.deliveries, depot.sales)
  rows = expected_rows(depot)
  expect report.periods.map(found => Row {
    period: found,
    loss: found.loss(),
    uncertainty: found.uncertainty(),
    verdict: found.verdict(),
  }) == rows

  expect report.uncounted_deliveries == left_out(rows, depot.deliveries)
  expect report.uncounted_sales == left_out(rows, depot.sales)
  rows[0].verdict
}

test "every figure and verdict is exactly a plain model's" (scale: Scale, seed: u64) {
  _ = compare(depots.draw_depot(scale, seed))
}

// Adds a delivery to a period, or a sale if the milliliters are negative.
fn with_extra(take depot: Depot, milliliters: Int, index: Int = 0) -> Depot {
  extra = Movement {
    time: depot.dips[index + 1].time,
    volume: Liters.units(milliliters.abs()),
    temperature: depot.tank.correction.reference,
  }

  if milliliters > 0 { depot.deliveries.push(extra) } else { depot.sales.push(extra) }
  depot
}

// A drawn loss is seldom near its uncertainty, so this closes in on where the verdict changes.
test "the verdict changes at the same milliliter as the model's" (seed: u64, is_tiny: Bool) {
  var depot = depots.draw_depot(if is_tiny { :tiny } else { :usual }, seed)
  depot.dips.truncate(2)
  for alarm in [Verdict.gain, :leak] {
    var quiet = 1_000_000_000_000 * if alarm == :gain { 1 } else { -1 }, loud = -quiet
    expect compare(with_extra(depot, loud)) == alarm
    while (loud - quiet).abs() > 1 {
      middle = (loud + quiet) / 2
      if compare(with_extra(depot, middle)) == alarm { loud = middle } else { quiet = middle }
    }
  }
}

// Balances each period to about its uncertainty, so that most are `ok` and some runs of them drift.
pub fn draw_drifting_depot(scale: Scale, seed: u64) -> Depot {
  var depot = depots.draw_depot(scale, seed, most_dips: 32), rng = random.new(seed)
  depot.tank.tolerances.delivery_meter = Percent.units(rng.below(scale.meter / 20))
  depot.tank.tolerances.sales_meter = Percent.units(rng.below(scale.meter / 20))
  var trend = 1
  for index, row in expected_rows(depot) {
    if rng.below(3) == 0 { trend = -trend }
    percent = [0, 30, 50, 60, 70, 80, 90, 100, 100, 120][rng.below(10)]
    wanted = trend * row.uncertainty.units * percent / 100
    var missing = (wanted - row.loss.units) * 100
    while missing != 0 {
      milliliters = missing.clamp(-scale.milliliters, scale.milliliters)
      depot = with_extra(depot, milliliters, index)
      missing -= milliliters
    }
  }

  depot
}

pub data RunRow { run: Run, loss: period.RoundedLiters, uncertainty: period.RoundedLiters }

pub fn run_row(rows: [Row], first: Int, last: Int) -> RunRow {
  inside = rows[first..last + 1]
  RunRow {
    run: Run { first, last },
    loss: inside.sum(row => row.loss),
    uncertainty: rows[first].period.opening.uncertainty
      + rows[last].period.closing.uncertainty
      + inside.sum(row => row.period.delivered.uncertainty + row.period.sold.uncertainty),
  }
}

pub fn every_run(rows: [Row]) -> List<RunRow> {
  var runs = List<RunRow>()
  for first in 0..rows.size {
    for last in first..rows.size { runs.push(run_row(rows, first, last)) }
  }

  runs
}

// The sign is 1 for slow leaks, and -1 for slow gains.
pub fn expected_runs(rows: [Row], sign: Int) -> List<RunRow> {
  var found = List<RunRow>()
  var left = every_run(rows).filter(one => {
    rows[one.run.first..one.run.last + 1].all(row => row.verdict == :ok)
      and one.loss * sign > one.uncertainty
  })

  left.sort_by(one => (one.loss * sign - one.uncertainty, one.run.first - one.run.last))
  while left.pop() is some(best) {
    left.retain(one => one.run.last < best.run.first or one.run.first > best.run.last)
    found.push(best)
  }

  found.sorted_by(one => one.run.first)
}

fn as_run_row(run: Run, periods: [Period]) -> RunRow {
  total = run.total(periods)
  RunRow { run, loss: total.loss(), uncertainty: total.uncertainty() }
}

test "slow leaks and gains are exactly a plain model's" (scale: Scale, seed: u64) {
  rows = expected_rows(draw_drifting_depot(scale, seed))
  periods = rows.map(row => row.period)
  found = SlowRuns(periods)
  expect found.leaks.map(leak => as_run_row(leak, periods)) == expected_runs(rows, 1)
  expect found.gains.map(gain => as_run_row(gain, periods)) == expected_runs(rows, -1)
}

test "drifting depots often have several slow leaks, and several slow gains" {
  scale = each(Scale.all)
  drawn = List.filled_by(40, seed => expected_rows(draw_drifting_depot(scale, u64(seed))))
  for sign in [1, -1] {
    expect drawn.count(rows => expected_runs(rows, sign).size > 1) >= 4
  }
}

// Tries the numbers around the mean, and keeps the nearest, or the higher of two that are as near.
fn nearest_to_mean(values: [Int]) -> Int {
  total = values.sum()
  candidates = [-1, 0, 1].map(step => total / values.size + step)
  candidates.sorted_by(one => ((one * values.size - total).abs(), -one))[0]
}

// Returns the rows that a user would write by hand, in place of repeated dips.
pub fn expected_means(rows: [Dip]) -> List<Dip> {
  Set.of(rows.map(row => row.time)).keys().map(time => {
    repeats = rows.filter(row => row.time == time)
    Dip {
      time,
      depth: Millimeters.units(nearest_to_mean(repeats.map(row => row.depth.units))),
      temperature: Degrees.units(nearest_to_mean(repeats.map(row => row.temperature.units))),
    }
  })
}

// Compares each row with all those above it, back to the last one at another time.
fn expected_problem(tank: Tank, rows: [Dip]) -> DipProblem? {
  entries = tank.curve.entries
  limits = tank.tolerances
  for index, row in rows {
    start = (rows[..index].find_last_where(above => above.time != row.time) else -1) + 1
    others = rows[start..index]
    if others.any(other => (other.depth - row.depth).abs() > limits.dipstick * 2) {
      return :depth_disagrees(index)
    }

    if others.any(other => (other.temperature - row.temperature).abs() > limits.thermometer * 2) {
      return :temperature_disagrees(index)
    }

    if row.depth < entries[0].depth or row.depth > entries[entries.size - 1].depth {
      return :outside_table(index)
    }

    if rows[..index].any(above => above.time > row.time) { return :earlier(index) }
  }

  if expected_means(rows).size < 2 { :too_few } else { none }
}

// Returns the problem that the program and the model agree on, if there is one.
fn compare_means(scale: Scale, seed: u64) -> DipProblem? {
  var depot = depots.draw_depot(scale, seed), rng = random.new(seed)
  depot.dips.truncate(1 + rng.below(6))
  rows = depots.draw_repeats(edit rng, depot, may_slip: true)
  expected = expected_problem(depot.tank, rows)
  means = readings.mean_dips(depot.tank, rows) catch problem {
    expect expected == problem
    return problem
  }

  expect expected is none and means == expected_means(rows)
  none
}

test "repeated dips are merged or refused exactly as by a plain model" (scale: Scale, seed: u64) {
  _ = compare_means(scale, seed)
}

test "drawn repeats are often accepted, and often have each kind of problem" {
  scale = each(Scale.all)
  found = List.filled_by(400, seed => compare_means(scale, u64(seed)))
  expect found.count(one => one is none) >= 10
  expect found.count(one => one is some(:too_few)) >= 10
  expect found.count(one => one is some(:outside_table(_))) >= 10
  expect found.count(one => one is some(:earlier(_))) >= 10
  expect found.count(one => one is some(:depth_disagrees(_))) >= 10
  expect found.count(one => one is some(:temperature_disagrees(_))) >= 10
}
