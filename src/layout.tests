import ./fixtures { dip, movement, perfect, upright_tank }
import ./tank { Tolerances }
import ./units { Depth }

fn day(number: Int, closing_depth: Depth) -> Period {
  Period(
    upright_tank(Tolerances { ..perfect, dipstick: 1 }),
    dip(1000, at: 24h * (number - 1)),
    [movement(500)],
    [movement(200)],
    dip(closing_depth, at: 24h * number),
  )
}

test "each period has a line, and the verdicts are counted" {
  report = Report { reference: 15.56, periods: [day(1, 1030.05), day(2, 1000), day(3, 1040)] }
  expect render(report) == """
    Liters at 15.56 °C

    From              To                Opening  Delivered   Sold  Closing    Loss  Uncertainty  Verdict
    1970-01-01 00:00  1970-01-02 00:00  10000.0      500.0  200.0  10300.5    -0.5         20.0  ok
    1970-01-02 00:00  1970-01-03 00:00  10000.0      500.0  200.0  10000.0   300.0         20.0  LEAK
    1970-01-03 00:00  1970-01-04 00:00  10000.0      500.0  200.0  10400.0  -100.0         20.0  GAIN

    Leak flagged in 1 of 3 periods.
    Unexplained gain in 1 of 3 periods.

    """
}

test "the counts of leaks and gains have commas" {
  periods = List.filled(1200, day(1, 1000)) + List.filled(1800, day(2, 1040))
  expect render(Report { reference: 15, periods }).ends_with(
    "\nLeak flagged in 1,200 of 3,000 periods.\nUnexplained gain in 1,800 of 3,000 periods.\n"
  )
}

test "a report with no leak says so" {
  report = render(Report { reference: 20, periods: [day(1, 1030)] })
  expect report.starts_with("Liters at 20 °C\n")
  expect report.ends_with("ok\n\nNo leak flagged in 1 period.\n")
}

test "deliveries and sales that no period has are counted apart, each kind by itself" {
  dips = [dip(1000), dip(1000, at: 24h)]
  moved = [0s, 1ms, 24h, 24h + 1ms].map(time => movement(5, at: time))
  report = Report(upright_tank(perfect), dips, moved[1..3], moved[1..])
  expect report.periods[0].delivered.liters == 10 and report.periods[0].sold.liters == 10
  expect render(report).ends_with("outside every period: 0 deliveries and 1 sale.\n")
  expect render(Report(upright_tank(perfect), dips, moved, moved[1..3]))
    .ends_with("outside every period: 2 deliveries and 0 sales.\n")
}
