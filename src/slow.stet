// Finds slow leaks and gains, which no one period shows but a run of them does.
part no_hidden_leak

import ./period { Period, RoundedLiters }
import ./run { Run, are_apart, are_consecutive }
import ./search { Score }

pub type Drift = leak | gain

// Returns the loss for a leak, and the gain for a gain.
fn Drift.amount(self, loss: RoundedLiters) -> RoundedLiters {
  if self == :leak { loss } else { -loss }
}

pub spec fn Drift.excess(self, periods: [Period], run: Run) -> Int {
  require run.last < periods.size

  (if self == :leak { run.loss(periods) } else { -run.loss(periods) }) - run.uncertainty(periods)
}

pub spec fn is_ok(period: Period) -> Bool {
  period.exact_loss().abs()
    <= period.opening.uncertainty.units
      + period.delivered_and_sold_uncertainty()
      + period.closing.uncertainty.units
}

pub spec fn Drift.qualifies(self, periods: [Period], run: Run) -> Bool {
  run.last < periods.size
    and @excess(periods, run) > 0
    and every i in run.first..=run.last { is_ok(periods[i]) }
}

pub spec fn Drift.prefers(self, periods: [Period], pick: Run, other: Run) -> Bool {
  if pick.last >= periods.size or other.last >= periods.size { return false }
  margin = @excess(periods, pick) - @excess(periods, other)
  margin > 0 or (margin == 0 and pick.last - pick.first < other.last - other.first)
}

// README.md's rule for which runs are reported. A run that qualifies is left out only for a better
// one that shares a period with it, so only one list meets this.
pub spec fn Drift.picks(self, periods: [Period], found: [Run]) -> Bool {
  are_apart(found) and (every pick in found { @qualifies(periods, pick) }) and every run: Run {
    if @qualifies(periods, run) {
      any pick in found {
        pick == run or (pick.overlaps(run) and @prefers(periods, pick, run))
      }
    }
  }
}

// Each list is in order of time.
pub data SlowRuns { leaks: List<Run>, gains: List<Run> }

pub fn SlowRuns.new(periods: [Period]) -> SlowRuns {
  claim Drift.leak.picks(periods, result.leaks) and Drift.gain.picks(periods, result.gains)

  SlowRuns { leaks: find(periods, :leak), gains: find(periods, :gain) }
}

fn find(periods: [Period], drift: Drift) -> List<Run> {
  claim drift.picks(periods, result)

  scores = scored(periods, drift)
  prove every run: Run {
    if run.last < periods.size {
      search.excess(scores, run) == drift.excess(periods, run)
        and search.qualifies(scores, run) == drift.qualifies(periods, run)
    }
  }

  search.best_runs(scores)
}

spec fn Drift.unexplained(self, periods: [Period]) -> Int {
  loss = periods.sum(period => period.exact_loss())
  (if self == :leak { loss } else { -loss })
    - periods.sum(period => period.delivered_and_sold_uncertainty())
}

spec fn is_score_of(score: Score, periods: [Period], drift: Drift, index: Int) -> Bool {
  require 0 <= index < periods.size

  period = periods[index]
  score.is_allowed == is_ok(period)
    and score.as_first == -drift.unexplained(periods[..index]) - period.opening.uncertainty.units
    and score.as_last == drift.unexplained(periods[..index + 1]) - period.closing.uncertainty.units
}

// `unexplained` is the drift so far, less what the meters can explain. A run's excess is what it
// adds to that, less the uncertainty of its two dips.
fn scored(periods: [Period], drift: Drift) -> List<Score> {
  claim result.size == periods.size
  claim every i in 0..periods.size { is_score_of(result[i], periods, drift, i) }

  var scores = List<Score>(), unexplained = 0
  for at, period in periods {
    invariant scores.size == at and unexplained == drift.unexplained(periods[..at])

    before = unexplained
    meters = period.delivered.uncertainty + period.sold.uncertainty
    unexplained += (drift.amount(period.loss()) - meters).units
    scores.push(Score {
      is_allowed: period.verdict() == :ok,
      as_first: -before - period.opening.uncertainty.units,
      as_last: unexplained - period.closing.uncertainty.units,
    })
  }

  scores
}
