// Works out all that a report says, and whether it flags a leak. layout.stet turns it into text.
part looser_table, true_run

import ./correction
import ./period {
  Period, Truth, could_read_period, picoliters_per_tenth, true_loss, true_stock, verdict_is_sound,
}
import ./reconcile { between, can_reconcile, counted, times_counted }
import ./run { Run, are_consecutive }
import ./slow { Drift, SlowRuns, no_leak_hides, some_run_leaks }
import ./tank { Dip, Movement, Tank, is_within }
import ./units { ReferenceTemperature, TableTolerance }

pub data Report {
  reference: ReferenceTemperature,
  periods: List<Period>,
  slow: SlowRuns? = none,  // This is none if they weren't searched for.
  uncounted_deliveries: Int = 0,
  uncounted_sales: Int = 0,
}

pub fn Report.new(
  tank: Tank,
  dips: [Dip],
  deliveries: [Movement],
  sales: [Movement],
  searches_runs: Bool = false,
) -> Report {
  proved require can_reconcile(tank.curve, dips)

  claim result.reference == tank.correction.reference
  claim result.periods == reconcile.periods(tank, dips, deliveries, sales)

  // Each delivery and sale is either in one period or in the "Not counted" line, and never both.
  claim is_accounted_for(dips, deliveries, result.uncounted_deliveries)
    and is_accounted_for(dips, sales, result.uncounted_sales)

  claim are_consecutive(result.periods)
  claim (result.slow is not none) == searches_runs
  claim if result.slow is some(found) {
    Drift.leak.picks(result.periods, found.leaks) and Drift.gain.picks(result.periods, found.gains)
  }

  claim if searches_runs { result.has_leak() == some_run_leaks(result.periods) } by {
    if result.slow is some(found) { no_leak_hides(result.periods, found.leaks) }
  }

  periods = reconcile.periods(tank, dips, deliveries, sales)
  prove are_consecutive(periods)
  prove every time: Moment { times_counted(dips, time) <= 1 } by {
    reconcile.counted_once(dips, time)
  }

  Report {
    reference: tank.correction.reference,
    slow: if searches_runs { SlowRuns(periods) } else { none },
    periods,
    uncounted_deliveries: reconcile.uncounted(dips, deliveries),
    uncounted_sales: reconcile.uncounted(dips, sales),
  }
}

pub spec fn is_accounted_for(dips: [Dip], movements: [Movement], uncounted: Int) -> Bool {
  (every movement in movements { times_counted(dips, movement.time) <= 1 })
    and uncounted == movements.count(movement => times_counted(dips, movement.time) == 0)
    and counted(dips, movements) + uncounted == movements.size
}

pub fn Report.has_leak(self) -> Bool {
  claim result
    == ((any period in @periods { period.loss().units > period.uncertainty().units })
      or (@slow is some(found) and not found.leaks.is_empty()))

  @periods.any(period => period.verdict() == :leak) or @slow_leak_count() > 0
}

pub fn Report.slow_leak_count(self) -> Int { @slow?.leaks.size else 0 }
