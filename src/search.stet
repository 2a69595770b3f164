// Picks the best run, then the best of those that share no period with it, and so on.
part best_picks

import ./run { Run, are_apart }

// A run's excess is its first period's `as_first` plus its last period's `as_last`. A run can be
// picked only if all its periods are allowed, and its excess is above zero.
pub data Score { is_allowed: Bool, as_first: Int, as_last: Int }

pub spec fn excess(scores: [Score], run: Run) -> Int {
  require run.last < scores.size

  scores[run.first].as_first + scores[run.last].as_last
}

pub spec fn qualifies(scores: [Score], run: Run) -> Bool {
  run.last < scores.size
    and excess(scores, run) > 0
    and every i in run.first..=run.last { scores[i].is_allowed }
}

// The pick is the run itself, or a better one that shares a period with it.
pub spec fn settles(scores: [Score], pick: Run, run: Run) -> Bool {
  if pick.last >= scores.size or run.last >= scores.size { return false }
  margin = excess(scores, pick) - excess(scores, run)
  is_shorter = pick.last - pick.first < run.last - run.first
  pick == run or (pick.overlaps(run) and (margin > 0 or (margin == 0 and is_shorter)))
}

// Returns the picks in order of time. The best run has the greatest excess, and then the fewest
// periods. Searching again after each pick could take quadratic time, and isn't needed: the next
// pick is always the first lead's best run that has any excess.
pub fn best_runs(scores: [Score]) -> List<Run> {
  // Only one list meets all three of these.
  claim every pick in result { qualifies(scores, pick) }
  claim are_apart(result)
  claim every run: Run {
    if qualifies(scores, run) {
      any pick in result { settles(scores, pick, run) }
    }
  }

  leads = find_leads(scores)
  var picks = List<Run>(), first = 0
  while first < scores.size {
    invariant every pick in picks { pick.last < first and qualifies(scores, pick) }

    // A run that starts inside a pick, and has no start as good later on, ends within the pick's
    // lead. So it can't beat the pick, and those starts can be skipped.
    invariant is_settled_before(scores, picks, first)

    last = leads[first].best_last
    if scores[first].is_allowed and scores[first].as_first + scores[last].as_last > 0 {
      picks.push(Run { first, last })
      first = last + 1
    } else {
      first += 1
    }
  }

  prove every run: Run {
    if qualifies(scores, run) {
      any pick in picks { settles(scores, pick, run) }
    }
  } by {
    every_run_is_settled(scores, picks, run)
  }

  picks
}

// A period leads those after it up to `end`, the first that isn't allowed or is as good a start. A
// run that went past there would do as well by starting there. `best_last` is the best period to
// stop at before then, or the earliest of the best.
data Lead { end: Int, best_last: Int }

// All that's said above holds, except that the lead may go on past `end`.
spec fn Lead.holds_so_far(self, scores: [Score], first: Int) -> Bool {
  0 <= first <= @best_last < @end <= scores.size
    and (every i in first + 1..@end {
      scores[i].is_allowed and scores[i].as_first < scores[first].as_first
    })
    and (every i in first..@end { scores[i].as_last <= scores[@best_last].as_last })
    and (every i in first..@best_last { scores[i].as_last < scores[@best_last].as_last })
}

spec fn Lead.is_whole(self, scores: [Score], first: Int) -> Bool {
  @holds_so_far(scores, first)
    and (@end == scores.size
      or not scores[@end].is_allowed
      or scores[@end].as_first >= scores[first].as_first)
}

// A lead takes over each of the next ones whole, and none is taken over twice, so this is linear.
fn find_leads(scores: [Score]) -> List<Lead> {
  claim result.size == scores.size
  claim every first in 0..scores.size { result[first].is_whole(scores, first) }

  var leads = List.filled(scores.size, Lead { end: 0, best_last: 0 })
  for first in reverse 0..scores.size {
    invariant every later in first..scores.size { leads[later].is_whole(scores, later) }

    var end = first + 1, best_last = first
    while end < scores.size
        and scores[end].is_allowed
        and scores[end].as_first < scores[first].as_first {
      invariant Lead { end, best_last }.holds_so_far(scores, first)

      next = leads[end]
      if scores[next.best_last].as_last > scores[best_last].as_last { best_last = next.best_last }
      end = next.end
    }

    leads[first] = Lead { end, best_last }
  }

  leads
}
