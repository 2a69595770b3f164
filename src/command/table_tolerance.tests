// What --table-tolerance does to a period.
import server/scenarios { CommandResult }
import ./setup { Setup, dips_csv, example_table, first_finding, movements_csv, table_csv }

const exact_meters = "--delivery-meter 0 --sales-meter 0"

test "a curve that's off by no more than the table's tolerance raises no alarm" with scenarios {
  // The example's cylinder takes 430.4 liters between these depths, and its curve says 404.0.
  filling = Setup {
    table: example_table,
    dips: dips_csv("2027-01-04 06:00,30,15\n2027-01-05 06:00,100,15\n"),
    deliveries: movements_csv("2027-01-04 09:00,430.6,15\n"),
  }

  report = """
    Liters at 15 °C

    From              To                Opening  Delivered  Sold  Closing  Loss  Uncertainty  Verdict
    2027-01-04 06:00  2027-01-05 06:00    112.0      430.6   0.0    516.0  26.6         85.2  ok

    No leak flagged in 1 period.

    """
  expect first_finding(filling.run()) == "26.6 25.2 LEAK"
  expect filling.run("--table-tolerance 30") == CommandResult { stdout: report }
}

test "the table's tolerance counts for both dips, and for no sale" with scenarios {
  result = Setup {
    dips: dips_csv(
      "2027-01-04 06:00,900,15\n2027-01-05 06:00,794,15\n2027-01-06 06:00,687.99,15\n"
        + "2027-01-07 06:00,693.99,15\n2027-01-08 06:00,700,15\n"
    ),
    sales: movements_csv(
      "2027-01-04 12:00,400,15\n2027-01-04 18:00,600,15\n2027-01-05 18:00,1000,15\n"
    ),
    options: "--expansion 0 --dipstick 1 --thermometer 0 {exact_meters}",
  }.run("--table-tolerance 20")

  report = """
    Liters at 15 °C

    From              To                Opening  Delivered    Sold  Closing   Loss  Uncertainty  Verdict
    2027-01-04 06:00  2027-01-05 06:00   9000.0        0.0  1000.0   7940.0   60.0         60.0  ok
    2027-01-05 06:00  2027-01-06 06:00   7940.0        0.0  1000.0   6879.9   60.1         60.0  LEAK
    2027-01-06 06:00  2027-01-07 06:00   6879.9        0.0     0.0   6939.9  -60.0         60.0  ok
    2027-01-07 06:00  2027-01-08 06:00   6939.9        0.0     0.0   7000.0  -60.1         60.0  GAIN

    Leak flagged in 1 of 4 periods.
    Unexplained gain in 1 of 4 periods.

    """
  expect result == CommandResult { exit_code: 1, stdout: report }
}

test "the table's tolerance is corrected for temperature" with scenarios {
  result = Setup {
    dips: dips_csv("2027-01-04 06:00,500,-10\n2027-01-05 06:00,700,40\n"),
    deliveries: movements_csv("2027-01-04 09:00,2000,15\n"),
    options: "--expansion 0.001 --dipstick 0 --thermometer 1 --delivery-meter 0.5 --sales-meter 0",
  }.run("--table-tolerance 100.125")

  expect result.exit_code == 1 and first_finding(result) == "300.0 224.7 LEAK"
}

test "the table's tolerance counts at an entry, past the last one, and twice at one depth"
    with scenarios {
  result = Setup {
    table: table_csv("0,0\n1000,10000\n"),
    dips: dips_csv("2027-01-04 06:00,0,15\n2027-01-05 06:00,1000,15\n2027-01-06 06:00,1000,15\n"),
    deliveries: movements_csv("2027-01-04 09:00,10000,15\n"),
    options: "--expansion 0.001 --dipstick 0 --thermometer 1 {exact_meters}",
  }.run("--table-tolerance 100")

  report = """
    Liters at 15 °C

    From              To                Opening  Delivered  Sold  Closing  Loss  Uncertainty  Verdict
    2027-01-04 06:00  2027-01-05 06:00      0.0    10000.0   0.0  10000.0   0.0        220.2  ok
    2027-01-05 06:00  2027-01-06 06:00  10000.0        0.0   0.0  10000.0   0.0        220.2  ok

    No leak flagged in 2 periods.

    """
  expect result == CommandResult { stdout: report }
}

test "the table's tolerance takes no volume below zero" with scenarios {
  // Each dip reads 100 liters, and could be from 0 to 160.
  result = Setup {
    table: table_csv("0,0\n10,100\n20,110\n"),
    dips: dips_csv("2027-01-04 06:00,10,15\n2027-01-05 06:00,10,15\n"),
    options: "--expansion 0 --dipstick 10 --thermometer 0 {exact_meters}",
  }.run("--table-tolerance 50")

  expect result.exit_code == 0 and first_finding(result) == "0.0 200.0 ok"
}

test "the help lists the table's tolerance" with scenarios {
  expect Setup { files: "", options: "--help" }.run().stdout.contains("--table-tolerance LITERS")
}
