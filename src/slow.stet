// Finds slow leaks and gains, which no one period shows but a run of them does.
import ./period { Period, RoundedLiters }
import ./run { Run }
import ./search { Score }

pub type Drift = leak | gain

// Returns the loss for a leak, and the gain for a gain.
fn Drift.amount(self, loss: RoundedLiters) -> RoundedLiters {
  if self == :leak { loss } else { -loss }
}

// Each list is in order of time.
pub data SlowRuns { leaks: List<Run>, gains: List<Run> }

pub fn SlowRuns.new(periods: [Period]) -> SlowRuns {
  SlowRuns { leaks: find(periods, :leak), gains: find(periods, :gain) }
}

fn find(periods: [Period], drift: Drift) -> List<Run> { search.best_runs(scored(periods, drift)) }

// `unexplained` is the drift so far, less what the meters can explain. A run's excess is what it
// adds to that, less the uncertainty of its two dips.
fn scored(periods: [Period], drift: Drift) -> List<Score> {
  var scores = List<Score>(), unexplained = 0
  for period in periods {
    before = unexplained
    meters = period.delivered.uncertainty + period.sold.uncertainty
    unexplained += (drift.amount(period.loss()) - meters).units
    scores.push(Score {
      is_allowed: period.verdict() == :ok,
      as_first: -before - period.opening.uncertainty.units,
      as_last: unexplained - period.closing.uncertainty.units,
    })
  }

  scores
}
