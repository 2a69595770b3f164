// Picks the best run, then the best of those that share no period with it, and so on.
import ./run { Run }

// A run's excess is its first period's `as_first` plus its last period's `as_last`. A run can be
// picked only if all its periods are allowed, and its excess is above zero.
pub data Score { is_allowed: Bool, as_first: Int, as_last: Int }

// Returns the picks in order of time. The best run has the greatest excess, and then the fewest
// periods. Searching again after each pick could take quadratic time, and isn't needed: the next
// pick is always the first lead's best run that has any excess.
pub fn best_runs(scores: [Score]) -> List<Run> {
  leads = find_leads(scores)
  var picks = List<Run>(), first = 0
  while first < scores.size {
    last = leads[first].best_last
    if scores[first].is_allowed and scores[first].as_first + scores[last].as_last > 0 {
      picks.push(Run { first, last })
      first = last + 1
    } else {
      first += 1
    }
  }

  picks
}

// A period leads those after it up to `end`, the first that isn't allowed or is as good a start. A
// run that went past there would do as well by starting there. `best_last` is the best period to
// stop at before then, or the earliest of the best.
data Lead { end: Int, best_last: Int }

// A lead takes over each of the next ones whole, and none is taken over twice, so this is linear.
fn find_leads(scores: [Score]) -> List<Lead> {
  var leads = List.filled(scores.size, Lead { end: 0, best_last: 0 })
  for first in reverse 0..scores.size {
    var end = first + 1, best_last = first
    while end < scores.size
        and scores[end].is_allowed
        and scores[end].as_first < scores[first].as_first {
      next = leads[end]
      if scores[next.best_last].as_last > scores[best_last].as_last { best_last = next.best_last }
      end = next.end
    }

    leads[first] = Lead { end, best_last }
  }

  leads
}
