import random

// Searches every run again after each pick.
fn picked_one_by_one(scores: [Score]) -> List<Run> {
  var is_free = scores.map(score => score.is_allowed), picks = List<Run>()
  loop {
    var candidates = List<Run>()
    for first in 0..scores.size {
      for last in first..scores.size {
        if not is_free[last] { break }
        if scores[first].as_first + scores[last].as_last > 0 {
          candidates.push(Run { first, last })
        }
      }
    }

    best = candidates.max_by(one => {
      (scores[one.first].as_first + scores[one.last].as_last, one.first - one.last)
    }) else return picks.sorted_by(one => one.first)

    for index in best.first..=best.last { is_free[index] = false }
    picks.push(best)
  }
}

fn allowed(pairs: [(Int, Int)]) -> List<Score> {
  pairs.map(((as_first, as_last)) => Score { is_allowed: true, as_first, as_last })
}

test "an excess of zero isn't picked" {
  expect best_runs([]) == []
  expect best_runs(allowed([(5, -9), (0, -5)])) == []
  expect best_runs(allowed([(5, -9), (0, -4)])) == [Run { first: 0, last: 1 }]
}

test "a tie goes to the fewest periods, at both ends" {
  expect best_runs(allowed([(5, -9), (5, -9), (0, 0), (0, 0)])) == [Run { first: 1, last: 2 }]
}

test "no run has a period that isn't allowed" {
  var scores = allowed([(5, -9), (0, -9), (0, 0)])
  scores[each(0..3)].is_allowed = false
  expect best_runs(scores) == []
}

// Small steps make ties common. The scores wander together, as a running loss does.
test "the picks are those of searching again after each one" (seed: u64) {
  var rng = random.new(seed)
  for size in 0..30 {
    step = 1 + rng.below(5)
    var level = 0, scores = List<Score>()
    for _ in 0..size {
      as_first = -level - rng.below(4)
      level += rng.below(2 * step + 1) - step
      scores.push(Score { is_allowed: rng.below(15) > 0, as_first, as_last: level - rng.below(4) })
    }

    expect best_runs(scores) == picked_one_by_one(scores)
  }
}
