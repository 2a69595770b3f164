// Why one pass over the leads picks the same runs as searching again after each pick. Nothing here
// runs.
part of search

spec fn starts_best(scores: [Score], run: Run) -> Bool {
  qualifies(scores, run)
    and every i in run.first + 1..=run.last { scores[i].as_first < scores[run.first].as_first }
}

spec fn is_settled_before(scores: [Score], picks: [Run], next: Int) -> Bool {
  every run: Run {
    if run.first < next and starts_best(scores, run) {
      any pick in picks {
        settles(scores, pick, run) and pick.first <= run.first <= pick.last
      }
    }
  }
}

// Any other run does as well by starting later, and what settles that shorter run settles it too.
proof fn every_run_is_settled(scores: [Score], picks: [Run], run: Run) {
  require is_settled_before(scores, picks, scores.size) and qualifies(scores, run)

  decreases run.last - run.first
  claim any pick in picks { settles(scores, pick, run) }

  prove every later in run.first + 1..=run.last {
    if scores[later].as_first >= scores[run.first].as_first {
      any pick in picks { settles(scores, pick, run) }
    }
  } by {
    every_run_is_settled(scores, picks, Run { first: later, last: run.last })
  }
}
