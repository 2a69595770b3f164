// Finds slow leaks and gains, which no one period shows but a run of them does.
import ./period { Period, RoundedLiters }
import ./run { Run, are_apart, are_consecutive }
import ./search { Score }

pub type Drift = leak | gain

// Returns the loss for a leak, and the gain for a gain.
fn Drift.amount(self, loss: RoundedLiters) -> RoundedLiters {
  if self == :leak { loss } else { -loss }
}

pub spec fn Drift.excess(self, periods: [Period], run: Run) -> Int {
  require run.last < periods.size

  (if self == :leak { run.loss(periods) } else { -run.loss(periods) }) - run.uncertainty(periods)
}

pub spec fn is_ok(period: Period) -> Bool {
  period.exact_loss().abs()
    <= period.opening.uncertainty.units
      + period.meter_uncertainty()
      + period.closing.uncertainty.units
}

pub spec fn Drift.qualifies(self, periods: [Period], run: Run) -> Bool {
  run.last < periods.size
    and @excess(periods, run) > 0
    and every i in run.first..=run.last { is_ok(periods[i]) }
}

pub spec fn Drift.prefers(self, periods: [Period], pick: Run, other: Run) -> Bool {
  if pick.last >= periods.size or other.last >= periods.size { return false }
  margin = @excess(periods, pick) - @excess(periods, other)
  margin > 0 or (margin == 0 and pick.last - pick.first < other.last - other.first)
}

// README.md's rule for which runs are reported. A run that qualifies is left out only for a better
// one that shares a period with it, so only one list meets this.
pub spec fn Drift.picks(self, periods: [Period], found: [Run]) -> Bool {
  are_apart(found) and (every pick in found { @qualifies(periods, pick) }) and every run: Run {
    if @qualifies(periods, run) {
      any pick in found {
        pick == run or (pick.overlaps(run) and @prefers(periods, pick, run))
      }
    }
  }
}

// Each list is in order of time.
pub data SlowRuns { leaks: List<Run>, gains: List<Run> }

pub fn SlowRuns.new(periods: [Period]) -> SlowRuns {
  claim Drift.leak.picks(periods, result.leaks) and Drift.gain.picks(periods, result.gains)

  SlowRuns { leaks: find(periods, :leak), gains: find(periods, :gain) }
}

fn find(periods: [Period], drift: Drift) -> List<Run> {
  claim drift.picks(periods, result)

  scores = scored(periods, drift)
  prove every run: Run {
    if run.last < periods.size {
      search.excess(scores, run) == drift.excess(periods, run)
        and search.qualifies(scores, run) == drift.qualifies(periods, run)
    }
  } by {
    run_adds_its_excess(periods, drift, run)
  }

  search.best_runs(scores)
}

spec fn Drift.unexplained(self, periods: [Period]) -> Int {
  loss = periods.sum(period => period.exact_loss())
  (if self == :leak { loss } else { -loss }) - periods.sum(period => period.meter_uncertainty())
}

spec fn is_score_of(score: Score, periods: [Period], drift: Drift, index: Int) -> Bool {
  require 0 <= index < periods.size

  period = periods[index]
  score.is_allowed == is_ok(period)
    and score.as_first == -drift.unexplained(periods[..index]) - period.opening.uncertainty.units
    and score.as_last == drift.unexplained(periods[..index + 1]) - period.closing.uncertainty.units
}

proof fn run_adds_its_excess(periods: [Period], drift: Drift, run: Run) {
  require run.last < periods.size

  claim drift.unexplained(periods[..run.last + 1])
    == drift.unexplained(periods[..run.first]) + drift.unexplained(periods[run.first..run.last + 1])
}

// `unexplained` is the drift so far, less what the meters can explain. A run's excess is what it
// adds to that, less the uncertainty of its two dips.
fn scored(periods: [Period], drift: Drift) -> List<Score> {
  claim result.size == periods.size
  claim every i in 0..periods.size { is_score_of(result[i], periods, drift, i) }

  var scores = List<Score>(), unexplained = 0
  for at, period in periods {
    invariant scores.size == at and unexplained == drift.unexplained(periods[..at])
    invariant every i in 0..at { is_score_of(scores[i], periods, drift, i) }

    before = unexplained
    meters = period.delivered.uncertainty + period.sold.uncertainty
    unexplained += (drift.amount(period.loss()) - meters).units
    scores.push(Score {
      is_allowed: period.verdict() == :ok,
      as_first: -before - period.opening.uncertainty.units,
      as_last: unexplained - period.closing.uncertainty.units,
    })
  }

  scores
}

pub spec fn some_run_leaks(periods: [Period]) -> Bool {
  any run: Run {
    run.last < periods.size and run.loss(periods) > run.uncertainty(periods)
  }
}

pub spec fn some_period_leaks(periods: [Period]) -> Bool {
  any period in periods { period.exact_loss() > 0 and not is_ok(period) }
}

// Searching only the periods that are `ok` misses nothing.
pub proof fn no_leak_hides(periods: [Period], leaks: [Run]) {
  require are_consecutive(periods) and Drift.leak.picks(periods, leaks)

  spec is_flagged = some_period_leaks(periods) or not leaks.is_empty()
  claim is_flagged == some_run_leaks(periods)

  prove every i in 0..periods.size {
    if periods[i].exact_loss() > 0 and not is_ok(periods[i]) { some_run_leaks(periods) }
  } by {
    prove periods[i..i + 1] == [periods[i]]
    prove Drift.leak.excess(periods, Run { first: i, last: i }) > 0
  }

  if not leaks.is_empty() { prove Drift.leak.qualifies(periods, leaks[0]) }
  prove every run: Run {
    if run.last < periods.size and Drift.leak.excess(periods, run) > 0 { is_flagged }
  } by {
    excess_is_flagged(periods, leaks, run)
  }
}

// A `GAIN` takes more from a run's excess than its two dips would, so if the run has any excess,
// so has the part before that period or the part after it.
proof fn excess_is_flagged(periods: [Period], leaks: [Run], run: Run) {
  require are_consecutive(periods) and Drift.leak.picks(periods, leaks)
  require run.last < periods.size and Drift.leak.excess(periods, run) > 0

  decreases run.last - run.first

  spec is_flagged = some_period_leaks(periods) or not leaks.is_empty()
  claim is_flagged

  prove every i in run.first..=run.last {
    if not is_ok(periods[i]) { is_flagged }
  } by {
    splits_around(periods, run, i)
    if i > run.first and Drift.leak.excess(periods, Run { ..run, last: i - 1 }) > 0 {
      excess_is_flagged(periods, leaks, Run { ..run, last: i - 1 })
    }

    if i < run.last and Drift.leak.excess(periods, Run { ..run, first: i + 1 }) > 0 {
      excess_is_flagged(periods, leaks, Run { ..run, first: i + 1 })
    }
  }

  prove is_flagged or Drift.leak.qualifies(periods, run)
}

proof fn splits_around(periods: [Period], run: Run, i: Int) {
  require run.first <= i <= run.last < periods.size

  claim Drift.leak.unexplained(periods[run.first..run.last + 1])
    == Drift.leak.unexplained(periods[run.first..i])
      + periods[i].exact_loss()
      - periods[i].meter_uncertainty()
      + Drift.leak.unexplained(periods[i + 1..run.last + 1])
}
