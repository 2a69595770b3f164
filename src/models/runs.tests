// A slow model of the search for slow leaks and gains, which tries every run of the periods that
// their own model gives.
import random
import /src/depots { Depot, Scale, with_extra }
import /src/period { Period, RoundedLiters }
import /src/run { Run }
import /src/slow { SlowRuns }
import /src/units { Percent }
import ./periods { Row, expected_rows }

// Balances each period to about its uncertainty, so that most are `ok` and some runs of them drift.
pub fn draw_drifting_depot(scale: Scale, seed: u64) -> Depot {
  var depot = depots.draw_depot(scale, seed, most_dips: 32), rng = random.new(seed)
  depot.tank.tolerances.delivery_meter = Percent.units(rng.below(scale.meter / 20))
  depot.tank.tolerances.sales_meter = Percent.units(rng.below(scale.meter / 20))
  var trend = 1
  for index, row in expected_rows(depot) {
    if rng.below(3) == 0 { trend = -trend }
    percent = [0, 30, 50, 60, 70, 80, 90, 100, 100, 120][rng.below(10)]
    wanted = trend * row.uncertainty.units * percent / 100
    var missing = (wanted - row.loss.units) * 100
    while missing != 0 {
      milliliters = missing.clamp(-scale.milliliters, scale.milliliters)
      depot = with_extra(depot, milliliters, index)
      missing -= milliliters
    }
  }

  depot
}

pub data RunRow { run: Run, loss: RoundedLiters, uncertainty: RoundedLiters }

pub fn run_row(rows: [Row], first: Int, last: Int) -> RunRow {
  inside = rows[first..last + 1]
  RunRow {
    run: Run { first, last },
    loss: inside.sum(row => row.loss),
    uncertainty: rows[first].period.opening.uncertainty
      + rows[last].period.closing.uncertainty
      + inside.sum(row => row.period.delivered.uncertainty + row.period.sold.uncertainty),
  }
}

pub fn every_run(rows: [Row]) -> List<RunRow> {
  var runs = List<RunRow>()
  for first in 0..rows.size {
    for last in first..rows.size { runs.push(run_row(rows, first, last)) }
  }

  runs
}

// The sign is 1 for slow leaks, and -1 for slow gains.
pub fn expected_runs(rows: [Row], sign: Int) -> List<RunRow> {
  var found = List<RunRow>()
  var left = every_run(rows).filter(one => {
    rows[one.run.first..one.run.last + 1].all(row => row.verdict == :ok)
      and one.loss * sign > one.uncertainty
  })

  left.sort_by(one => (one.loss * sign - one.uncertainty, one.run.first - one.run.last))
  while left.pop() is some(best) {
    left.retain(one => one.run.last < best.run.first or one.run.first > best.run.last)
    found.push(best)
  }

  found.sorted_by(one => one.run.first)
}

fn as_run_row(run: Run, periods: [Period]) -> RunRow {
  total = run.total(periods)
  RunRow { run, loss: total.loss(), uncertainty: total.uncertainty() }
}

test "slow leaks and gains are exactly a plain model's" (scale: Scale, seed: u64) {
  rows = expected_rows(draw_drifting_depot(scale, seed))
  periods = rows.map(row => row.period)
  found = SlowRuns(periods)
  expect found.leaks.map(leak => as_run_row(leak, periods)) == expected_runs(rows, 1)
  expect found.gains.map(gain => as_run_row(gain, periods)) == expected_runs(rows, -1)
}

test "drifting depots often have several slow leaks, and several slow gains" {
  scale = each(Scale.all)
  drawn = List.filled_by(40, seed => expected_rows(draw_drifting_depot(scale, u64(seed))))
  for sign in [1, -1] {
    expect drawn.count(rows => expected_runs(rows, sign).size > 1) >= 4
  }
}
