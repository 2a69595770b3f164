// Why one pass over the leads picks the same runs as searching again after each pick. Nothing here
// runs.
part of search

spec fn starts_best(scores: [Score], run: Run) -> Bool {
  qualifies(scores, run)
    and every i in run.first + 1..=run.last { scores[i].as_first < scores[run.first].as_first }
}

spec fn is_settled_before(scores: [Score], picks: [Run], next: Int) -> Bool {
  every run: Run {
    if run.first < next and starts_best(scores, run) {
      any pick in picks {
        settles(scores, pick, run) and pick.first <= run.first <= pick.last
      }
    }
  }
}

proof fn picking_settles(scores: [Score], picks: [Run], first: Int, lead: Lead) {
  require lead.is_whole(scores, first) and is_settled_before(scores, picks, first)

  spec best = Run { first, last: lead.best_last }
  claim is_settled_before(scores, picks + [best], lead.best_last + 1)

  prove every run: Run {
    if first <= run.first <= best.last and starts_best(scores, run) { settles(scores, best, run) }
  } by {
    prove run.last < lead.end
  }

  prove (picks + [best])[picks.size] == best
}

proof fn skipping_settles(scores: [Score], picks: [Run], first: Int, lead: Lead) {
  require lead.is_whole(scores, first) and is_settled_before(scores, picks, first)
  require not scores[first].is_allowed or excess(scores, Run { first, last: lead.best_last }) <= 0

  claim is_settled_before(scores, picks, first + 1)

  prove every run: Run {
    if run.first == first { not starts_best(scores, run) }
  }
}

// Any other run does as well by starting later, and what settles that shorter run settles it too.
proof fn every_run_is_settled(scores: [Score], picks: [Run], run: Run) {
  require is_settled_before(scores, picks, scores.size) and qualifies(scores, run)

  decreases run.last - run.first
  claim any pick in picks { settles(scores, pick, run) }

  prove every later in run.first + 1..=run.last {
    if scores[later].as_first >= scores[run.first].as_first {
      any pick in picks { settles(scores, pick, run) }
    }
  } by {
    every_run_is_settled(scores, picks, Run { first: later, last: run.last })
  }

  prove starts_best(scores, run) or any pick in picks { settles(scores, pick, run) }
}
