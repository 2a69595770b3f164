// What raising the table's tolerance does to a dip, a period and a whole report. Nothing here runs.
part of report

pub spec fn with_table_tolerance(tank: Tank, table: TableTolerance) -> Tank {
  Tank { ..tank, tolerances: tank.Tolerances { ..tank.tolerances, table } }
}

pub proof fn table_tolerance_only_widens(tank: Tank, larger: TableTolerance, dip: Dip) {
  require tank.curve.covers(dip.depth) and tank.tolerances.table <= larger

  spec looser = with_table_tolerance(tank, larger)
  claim looser.stock(dip).amount == tank.stock(dip).amount
  claim looser.stock(dip).uncertainty >= tank.stock(dip).uncertainty

  least = tank.curve.volume_at(max(dip.depth - tank.tolerances.dipstick, tank.curve.shallowest()))
  most = tank.curve.volume_at(min(dip.depth + tank.tolerances.dipstick, tank.curve.deepest()))
  warmest = dip.temperature + tank.tolerances.thermometer
  coldest = dip.temperature - tank.tolerances.thermometer
  correction.more_or_colder_is_never_less(
    tank.correction,
    max(least - larger, 0),
    warmest,
    max(least - tank.tolerances.table, 0),
    warmest,
  )
  correction.more_or_colder_is_never_less(
    tank.correction,
    most + tank.tolerances.table,
    coldest,
    most + larger,
    coldest,
  )
}

// The two are the same, except that `now` may be less sure of its dips.
pub spec fn is_only_wider(now: Period, was: Period) -> Bool {
  now.from == was.from
    and now.to == was.to
    and now.opening.liters == was.opening.liters
    and now.delivered == was.delivered
    and now.sold == was.sold
    and now.closing.liters == was.closing.liters
    and now.opening.uncertainty >= was.opening.uncertainty
    and now.closing.uncertainty >= was.closing.uncertainty
}

// A larger table tolerance leaves every figure's liters alone, and can only quiet an alarm.
pub proof fn table_tolerance_raises_no_alarm(
  tank: Tank,
  larger: TableTolerance,
  opening: Dip,
  deliveries: [Movement],
  sales: [Movement],
  closing: Dip,
) {
  require tank.curve.covers(opening.depth) and tank.curve.covers(closing.depth)
  require tank.tolerances.table <= larger

  spec looser = with_table_tolerance(tank, larger)
  claim if Period.new(tank, opening, deliveries, sales, closing) returns was {
    if Period.new(looser, opening, deliveries, sales, closing) returns now {
      is_only_wider(now, was)
        and now.loss() == was.loss()
        and now.uncertainty() >= was.uncertainty()
        and (now.verdict() == was.verdict() or now.verdict() == :ok)
    }
  }

  table_tolerance_only_widens(tank, larger, opening)
  table_tolerance_only_widens(tank, larger, closing)
}

// It may change which runs are reported, but a report that had no leak still has none.
pub proof fn table_tolerance_flags_no_new_leak(
  tank: Tank,
  larger: TableTolerance,
  dips: [Dip],
  deliveries: [Movement],
  sales: [Movement],
  searches_runs: Bool,
) {
  require can_reconcile(tank.curve, dips) and tank.tolerances.table <= larger

  spec looser = with_table_tolerance(tank, larger)
  claim if Report.new(tank, dips, deliveries, sales, searches_runs) returns was {
    if Report.new(looser, dips, deliveries, sales, searches_runs) returns now {
      was.has_leak() or not now.has_leak()
    }
  }

  if Report.new(tank, dips, deliveries, sales, searches_runs) returns was {
    if Report.new(looser, dips, deliveries, sales, searches_runs) returns now {
      prove every i in 0..was.periods.size { is_only_wider(now.periods[i], was.periods[i]) } by {
        delivered = between(dips[i], dips[i + 1], deliveries)
        sold = between(dips[i], dips[i + 1], sales)
        prove was.periods[i] == Period(tank, dips[i], delivered, sold, dips[i + 1])
        prove now.periods[i] == Period(looser, dips[i], delivered, sold, dips[i + 1])
        table_tolerance_raises_no_alarm(tank, larger, dips[i], delivered, sold, dips[i + 1])
      }

      no_wider_run_leaks(now.periods, was.periods)
    }
  }
}

proof fn no_wider_run_leaks(now: [Period], was: [Period]) {
  require now.size == was.size and every i in 0..was.size { is_only_wider(now[i], was[i]) }

  claim some_run_leaks(was) or not some_run_leaks(now)
}
