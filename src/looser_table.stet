// What raising the table's tolerance does to a whole report. Nothing here runs.
part of report

// It may change which runs are reported, but a report that had no leak still has none.
pub proof fn table_tolerance_flags_no_new_leak(
  tank: Tank,
  larger: TableTolerance,
  dips: [Dip],
  deliveries: [Movement],
  sales: [Movement],
  searches_runs: Bool,
) {
  require can_reconcile(tank.curve, dips) and tank.tolerances.table <= larger

  spec looser = tank.with_table_tolerance(larger)
  claim if Report.new(tank, dips, deliveries, sales, searches_runs) returns was {
    if Report.new(looser, dips, deliveries, sales, searches_runs) returns now {
      was.has_leak() or not now.has_leak()
    }
  }

  if Report.new(tank, dips, deliveries, sales, searches_runs) returns was {
    if Report.new(looser, dips, deliveries, sales, searches_runs) returns now {
      prove every i in 0..was.periods.size { is_only_wider(now.periods[i], was.periods[i]) } by {
        delivered = between(dips[i], dips[i + 1], deliveries)
        sold = between(dips[i], dips[i + 1], sales)
        prove was.periods[i] == Period(tank, dips[i], delivered, sold, dips[i + 1])
        prove now.periods[i] == Period(looser, dips[i], delivered, sold, dips[i + 1])
        table_tolerance_widens_period(tank, larger, dips[i], delivered, sold, dips[i + 1])
      }

      no_wider_run_leaks(now.periods, was.periods)
    }
  }
}

proof fn no_wider_run_leaks(now: [Period], was: [Period]) {
  require now.size == was.size and every i in 0..was.size { is_only_wider(now[i], was[i]) }

  claim some_run_leaks(was) or not some_run_leaks(now)
}
