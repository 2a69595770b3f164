// Why a leak is flagged exactly when some run has one. Nothing here runs.
part of slow

pub spec fn some_run_leaks(periods: [Period]) -> Bool {
  any run: Run {
    run.last < periods.size and run.loss(periods) > run.uncertainty(periods)
  }
}

pub spec fn some_period_leaks(periods: [Period]) -> Bool {
  any period in periods { period.exact_loss() > 0 and not is_ok(period) }
}

// Searching only the periods that are `ok` misses nothing.
pub proof fn no_leak_hides(periods: [Period], leaks: [Run]) {
  require are_consecutive(periods) and Drift.leak.picks(periods, leaks)

  spec is_flagged = some_period_leaks(periods) or not leaks.is_empty()
  claim is_flagged == some_run_leaks(periods)

  prove every i in 0..periods.size {
    if periods[i].exact_loss() > 0 and not is_ok(periods[i]) { some_run_leaks(periods) }
  } by {
    prove Drift.leak.excess(periods, Run { first: i, last: i }) > 0
  }

  prove every run: Run {
    if run.last < periods.size and Drift.leak.excess(periods, run) > 0 { is_flagged }
  } by {
    excess_is_flagged(periods, leaks, run)
  }
}

// A `GAIN` takes more from a run's excess than its two dips would, so if the run has any excess,
// so has the part before that period or the part after it.
proof fn excess_is_flagged(periods: [Period], leaks: [Run], run: Run) {
  require are_consecutive(periods) and Drift.leak.picks(periods, leaks)
  require run.last < periods.size and Drift.leak.excess(periods, run) > 0

  decreases run.last - run.first

  spec is_flagged = some_period_leaks(periods) or not leaks.is_empty()
  claim is_flagged

  prove every i in run.first..=run.last {
    if not is_ok(periods[i]) { is_flagged }
  } by {
    if i > run.first and Drift.leak.excess(periods, Run { ..run, last: i - 1 }) > 0 {
      excess_is_flagged(periods, leaks, Run { ..run, last: i - 1 })
    }

    if i < run.last and Drift.leak.excess(periods, Run { ..run, first: i + 1 }) > 0 {
      excess_is_flagged(periods, leaks, Run { ..run, first: i + 1 })
    }
  }
}
