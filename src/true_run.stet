// What a slow leak or gain says about the fuel that was really lost. Nothing here runs.
part of report

// There's a truth for each period, which the table and the instruments are within tolerance of.
pub spec fn could_read(
  tank: Tank,
  dips: [Dip],
  deliveries: [Movement],
  sales: [Movement],
  truths: [Truth],
) -> Bool {
  truths.size == dips.size - 1
    and (every i in 1..truths.size { truths[i].opening == truths[i - 1].closing })
    and every i, truth in truths {
      delivered = between(dips[i], dips[i + 1], deliveries)
      sold = between(dips[i], dips[i + 1], sales)
      could_read_period(tank, dips[i], delivered, sold, dips[i + 1], truth)
    }
}

pub spec fn true_run_loss(tank: Tank, truths: [Truth], run: Run) -> Int {
  require run.last < truths.size

  truths[run.first..run.last + 1].sum(truth => true_loss(tank, truth))
}

// A run that lost nothing is never a slow leak, and one that gained nothing is never a slow gain.
// If any run lost more than twice its uncertainty, some leak is flagged.
pub proof fn slow_verdict_is_sound(
  tank: Tank,
  dips: [Dip],
  deliveries: [Movement],
  sales: [Movement],
  truths: [Truth],
  run: Run,
) {
  require can_reconcile(tank.curve, dips)
  require could_read(tank, dips, deliveries, sales, truths) and run.last < truths.size

  spec lost = true_run_loss(tank, truths, run)
  claim if Report.new(tank, dips, deliveries, sales, true) returns report {
    uncertainty = run.uncertainty(report.periods) * picoliters_per_tenth
    is_within(lost, run.loss(report.periods) * picoliters_per_tenth, uncertainty)
      and report.slow is some(found)
      and (if lost <= 0 { not found.leaks.has(run) })
      and (if lost >= 0 { not found.gains.has(run) })
      and (if lost > 2 * uncertainty { report.has_leak() })
  }

  if Report.new(tank, dips, deliveries, sales, true) returns report {
    prove every i, truth in truths { report.periods[i].allows(tank, truth) } by {
      delivered = between(dips[i], dips[i + 1], deliveries)
      sold = between(dips[i], dips[i + 1], sales)
      verdict_is_sound(tank, dips[i], delivered, sold, dips[i + 1], truth)
    }

    run_allows_the_truth(tank, report.periods, truths, run)
  }
}

proof fn run_allows_the_truth(tank: Tank, periods: [Period], truths: [Truth], run: Run) {
  require run.last < periods.size == truths.size and are_consecutive(periods)
  require every i in 1..truths.size { truths[i].opening == truths[i - 1].closing }
  require every i, truth in truths { periods[i].allows(tank, truth) }

  // This is the stock that there should be at the last dip, which leaves that dip's error out.
  decreases run.last

  spec closing = periods[run.last].closing
  claim is_within(
    true_run_loss(tank, truths, run) + true_stock(tank, truths[run.last].closing),
    (run.loss(periods) + closing.liters.units) * picoliters_per_tenth,
    (run.uncertainty(periods) - closing.uncertainty.units) * picoliters_per_tenth,
  )

  if run.first < run.last {
    run_allows_the_truth(tank, periods, truths, Run { ..run, last: run.last - 1 })
  }
}
