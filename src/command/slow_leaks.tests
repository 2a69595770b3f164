// What --slow-leaks adds to a report.
import server/scenarios { CommandResult }
import ./setup { Setup, dips_csv, example_table, movements_csv, table_csv }

// Takes a depth for each morning, from 2027-01-04 on.
fn daily_dips(depths: Str) -> Text {
  var rows = ""
  for day, depth in depths.words().list() {
    rows.add("2027-01-{(4 + day).zero_pad(2)} 06:00,{depth},15\n")
  }

  dips_csv(rows)
}

// Searches a tank that's dipped to within 10 liters each morning, and has no deliveries.
fn search_days(depths: Str, sales: Str = "", options: Str = "--sales-meter 1") -> CommandResult {
  Setup {
    dips: daily_dips(depths),
    sales: movements_csv(sales),
    options: "--expansion 0 --dipstick 1 --thermometer 0 --delivery-meter 0.5 --slow-leaks",
  }.run(options)
}

test "a slow leak is flagged, without the quiet days around it" with scenarios {
  report = """
    Liters at 15 °C

    From              To                Opening  Delivered  Sold  Closing  Loss  Uncertainty  Verdict
    2027-01-04 06:00  2027-01-05 06:00   9000.0        0.0   0.0   9000.0   0.0         20.0  ok
    2027-01-05 06:00  2027-01-06 06:00   9000.0        0.0   0.0   8990.0  10.0         20.0  ok
    2027-01-06 06:00  2027-01-07 06:00   8990.0        0.0   0.0   8980.0  10.0         20.0  ok
    2027-01-07 06:00  2027-01-08 06:00   8980.0        0.0   0.0   8970.0  10.0         20.0  ok
    2027-01-08 06:00  2027-01-09 06:00   8970.0        0.0   0.0   8970.0   0.0         20.0  ok

    From              To                Periods  Loss  Uncertainty  Per day  Verdict
    2027-01-05 06:00  2027-01-08 06:00        3  30.0         20.0     10.0  SLOW LEAK

    In all: delivered 0.0, sold 0.0, loss 30.0, uncertainty 20.0.
    Slow leak flagged in 1 run.

    """
  expect search_days("900 900 899 898 897 897") == CommandResult { exit_code: 1, stdout: report }
}

test "a run whose loss equals its uncertainty isn't a slow leak" with scenarios {
  report = """
    Liters at 15 °C

    From              To                Opening  Delivered    Sold  Closing  Loss  Uncertainty  Verdict
    2027-01-04 06:00  2027-01-05 06:00   9000.0        0.0  1000.0   7990.0  10.0         25.0  ok
    2027-01-05 06:00  2027-01-06 06:00   7990.0        0.0  1000.0   6970.0  20.0         25.0  ok

    In all: delivered 0.0, sold 2000.0, loss 30.0, uncertainty 30.0.
    No leak flagged in 2 periods.

    """
  sales = "2027-01-04 18:00,1000,15\n2027-01-05 18:00,1000,15\n"
  expect search_days("900 799 697", sales, "--sales-meter 0.5") == CommandResult { stdout: report }
}

test "a theft doesn't pass for a slow leak, and a gain doesn't cancel a run before it"
    with scenarios {
  report = """
    Liters at 15 °C

    From              To                Opening  Delivered  Sold  Closing    Loss  Uncertainty  Verdict
    2027-01-04 06:00  2027-01-05 06:00   9000.0        0.0   0.0   8985.0    15.0         20.0  ok
    2027-01-05 06:00  2027-01-06 06:00   8985.0        0.0   0.0   8970.0    15.0         20.0  ok
    2027-01-06 06:00  2027-01-07 06:00   8970.0        0.0   0.0   8870.0   100.0         20.0  LEAK
    2027-01-07 06:00  2027-01-08 06:00   8870.0        0.0   0.0   8855.0    15.0         20.0  ok
    2027-01-08 06:00  2027-01-09 06:00   8855.0        0.0   0.0   8840.0    15.0         20.0  ok
    2027-01-09 06:00  2027-01-10 06:00   8840.0        0.0   0.0   9340.0  -500.0         20.0  GAIN
    2027-01-10 06:00  2027-01-11 06:00   9340.0        0.0   0.0   9330.0    10.0         20.0  ok

    From              To                Periods  Loss  Uncertainty  Per day  Verdict
    2027-01-04 06:00  2027-01-06 06:00        2  30.0         20.0     15.0  SLOW LEAK
    2027-01-07 06:00  2027-01-09 06:00        2  30.0         20.0     15.0  SLOW LEAK

    In all: delivered 0.0, sold 0.0, loss -330.0, uncertainty 20.0.
    Leak flagged in 1 of 7 periods.
    Slow leak flagged in 2 runs.
    Unexplained gain in 1 of 7 periods.
    Not counted, because they fall outside every period: 0 deliveries and 1 sale.

    """
  expect search_days("900 898.5 897 887 885.5 884 934 933", sales: "2027-01-03 18:00,50,15\n")
    == CommandResult { exit_code: 1, stdout: report }
}

test "an unrecorded delivery splits the search, and can hide a slow leak" with scenarios {
  report = """
    Liters at 15 °C

    From              To                Opening  Delivered  Sold  Closing    Loss  Uncertainty  Verdict
    2027-01-04 06:00  2027-01-05 06:00  20000.0        0.0   0.0  19975.0    25.0         56.9  ok
    2027-01-05 06:00  2027-01-06 06:00  19975.0        0.0   0.0  19950.0    25.0         56.8  ok
    2027-01-06 06:00  2027-01-07 06:00  19950.0        0.0   0.0  20925.0  -975.0         57.2  GAIN
    2027-01-07 06:00  2027-01-08 06:00  20925.0        0.0   0.0  20900.0    25.0         57.6  ok
    2027-01-08 06:00  2027-01-09 06:00  20900.0        0.0   0.0  20875.0    25.0         57.6  ok

    In all: delivered 0.0, sold 0.0, loss -875.0, uncertainty 57.3.
    No leak flagged in 5 periods.
    Unexplained gain in 1 of 5 periods.

    """
  unrecorded = Setup { dips: daily_dips("2000 1997.5 1995 2092.5 2090 2087.5") }
  expect unrecorded.run("--slow-leaks") == CommandResult { stdout: report }

  deliveries = movements_csv("2027-01-06 12:00,1000,15\n")
  put_right = Setup { ..unrecorded, deliveries }.run("--slow-leaks")
  expect put_right.exit_code == 1 and put_right.stdout.ends_with("Slow leak flagged in 1 run.\n")
}

test "an old slow leak doesn't hide a new one" with scenarios {
  report = """
    Liters at 15 °C

    From              To                Opening  Delivered    Sold  Closing  Loss  Uncertainty  Verdict
    2027-01-04 06:00  2027-01-05 06:00   9000.0        0.0     0.0   8980.0  20.0         20.0  ok
    2027-01-05 06:00  2027-01-06 06:00   8980.0        0.0     0.0   8960.0  20.0         20.0  ok
    2027-01-06 06:00  2027-01-07 06:00   8960.0        0.0     0.0   8940.0  20.0         20.0  ok
    2027-01-07 06:00  2027-01-08 06:00   8940.0        0.0  4000.0   4940.0   0.0         60.0  ok
    2027-01-08 06:00  2027-01-09 06:00   4940.0        0.0     0.0   4925.0  15.0         20.0  ok
    2027-01-09 06:00  2027-01-10 06:00   4925.0        0.0     0.0   4910.0  15.0         20.0  ok

    From              To                Periods  Loss  Uncertainty  Per day  Verdict
    2027-01-04 06:00  2027-01-07 06:00        3  60.0         20.0     20.0  SLOW LEAK
    2027-01-08 06:00  2027-01-10 06:00        2  30.0         20.0     15.0  SLOW LEAK

    In all: delivered 0.0, sold 4000.0, loss 90.0, uncertainty 60.0.
    Slow leak flagged in 2 runs.

    """
  expect search_days("900 898 896 894 494 492.5 491", sales: "2027-01-07 18:00,4000,15\n")
    == CommandResult { exit_code: 1, stdout: report }
}

test "a slow gain may be inside a slow leak" with scenarios {
  report = """
    Liters at 15 °C

    From              To                Opening  Delivered  Sold  Closing   Loss  Uncertainty  Verdict
    2027-01-04 06:00  2027-01-05 06:00   9000.0        0.0   0.0   8980.0   20.0         20.0  ok
    2027-01-05 06:00  2027-01-06 06:00   8980.0        0.0   0.0   8960.0   20.0         20.0  ok
    2027-01-06 06:00  2027-01-07 06:00   8960.0        0.0   0.0   8940.0   20.0         20.0  ok
    2027-01-07 06:00  2027-01-08 06:00   8940.0        0.0   0.0   8955.0  -15.0         20.0  ok
    2027-01-08 06:00  2027-01-09 06:00   8955.0        0.0   0.0   8970.0  -15.0         20.0  ok
    2027-01-09 06:00  2027-01-10 06:00   8970.0        0.0   0.0   8950.0   20.0         20.0  ok
    2027-01-10 06:00  2027-01-11 06:00   8950.0        0.0   0.0   8930.0   20.0         20.0  ok
    2027-01-11 06:00  2027-01-12 06:00   8930.0        0.0   0.0   8910.0   20.0         20.0  ok

    From              To                Periods   Loss  Uncertainty  Per day  Verdict
    2027-01-04 06:00  2027-01-12 06:00        8   90.0         20.0     11.3  SLOW LEAK
    2027-01-07 06:00  2027-01-09 06:00        2  -30.0         20.0    -15.0  SLOW GAIN

    In all: delivered 0.0, sold 0.0, loss 90.0, uncertainty 20.0.
    Slow leak flagged in 1 run.
    Slow gain in 1 run.

    """
  expect search_days("900 898 896 894 895.5 897 895 893 891")
    == CommandResult { exit_code: 1, stdout: report }
}

test "a slow gain exits with 0, and a half in its rate goes up" with scenarios {
  report = """
    Liters at 15 °C

    From              To                Opening  Delivered  Sold  Closing   Loss  Uncertainty  Verdict
    2027-01-04 06:00  2027-01-05 06:00   9000.0        0.0   0.0   9010.0  -10.0         20.0  ok
    2027-01-05 06:00  2027-01-06 06:00   9010.0        0.0   0.0   9020.1  -10.1         20.0  ok

    From              To                Periods   Loss  Uncertainty  Per day  Verdict
    2027-01-04 06:00  2027-01-06 06:00        2  -20.1         20.0    -10.0  SLOW GAIN

    In all: delivered 0.0, sold 0.0, loss -20.1, uncertainty 20.0.
    No leak flagged in 2 periods.
    Slow gain in 1 run.

    """
  expect search_days("900 901 902.01") == CommandResult { stdout: report }
}

test "a larger table tolerance may turn a leak into part of a slow one" with scenarios {
  report = """
    Liters at 15 °C

    From              To                Opening  Delivered  Sold  Closing  Loss  Uncertainty  Verdict
    2027-01-04 06:00  2027-01-05 06:00   9000.0        0.0   0.0   8970.0  30.0         30.0  ok
    2027-01-05 06:00  2027-01-06 06:00   8970.0        0.0   0.0   8950.0  20.0         30.0  ok

    From              To                Periods  Loss  Uncertainty  Per day  Verdict
    2027-01-04 06:00  2027-01-06 06:00        2  50.0         30.0     25.0  SLOW LEAK

    In all: delivered 0.0, sold 0.0, loss 50.0, uncertainty 30.0.
    Slow leak flagged in 1 run.

    """
  expect search_days("900 897 895", options: "--sales-meter 1 --table-tolerance 5")
    == CommandResult { exit_code: 1, stdout: report }
}

test "a slow leak is found in a round tank, among deliveries and sales" with scenarios {
  report = """
    Liters at 15 °C

    From              To                Opening  Delivered    Sold  Closing  Loss  Uncertainty  Verdict
    2027-01-04 06:00  2027-01-05 06:00  28006.6        0.0  3059.5  24909.5  37.6        102.8  ok
    2027-01-05 06:00  2027-01-06 06:00  24909.5        0.0  3083.3  21757.2  69.0        104.0  ok
    2027-01-06 06:00  2027-01-07 06:00  21757.2    12055.4  2758.8  31013.7  40.1        141.2  ok
    2027-01-07 06:00  2027-01-07 20:00  31013.7        0.0  2032.8  28929.4  51.5         96.3  ok

    From              To                Periods   Loss  Uncertainty  Per day  Verdict
    2027-01-04 06:00  2027-01-07 20:00        4  198.2        165.9     55.3  SLOW LEAK

    In all: delivered 12055.4, sold 10934.4, loss 198.2, uncertainty 165.9.
    Slow leak flagged in 1 run.

    """
  round_tank = Setup {
    table: example_table,
    dips: dips_csv(
      "2027-01-04 06:00,1729,11.0\n2027-01-05 06:00,1553,8.5\n"
        + "2027-01-06 06:00,1381,4.0\n2027-01-07 06:00,1905,7.0\n"
        + "2027-01-07 20:00,1778,7.5\n"
    ),
    deliveries: movements_csv("2027-01-06 14:30,12000,9.5\n"),
    sales: movements_csv(
      "2027-01-04 20:00,3050.55,11.5\n2027-01-05 20:00,3060.20,6.0\n"
        + "2027-01-06 20:00,2735.80,5.0\n2027-01-07 20:00,2020.10,7.5\n"
    ),
  }

  expect round_tank.run("--slow-leaks") == CommandResult { exit_code: 1, stdout: report }

  periods = report.cut_text("\n\nFrom              To                Periods").0
  expect round_tank.run()
    == CommandResult { stdout: "{periods}\n\nNo leak flagged in 4 periods.\n" }
}

test "the largest deliveries, a millisecond apart, still give a rate" with scenarios {
  times = ["2027-01-04 06:00", "2027-01-04 06:00:00.001", "2027-01-04 06:00:00.002"]
  result = Setup {
    table: table_csv("0,0\n100000,1000000000\n"),
    dips: dips_csv("{times[0]},100000,15\n{times[1]},80000,15\n{times[2]},60000,15\n"),
    deliveries: movements_csv("{times[1]},1000000000,15\n".repeat(100)),
    options: "--expansion 0 --dipstick 10000 --thermometer 0 --delivery-meter 100 --sales-meter 0",
  }.run("--slow-leaks")

  expect result.exit_code == 1
  expect result.stdout.contains("100400000000.0  100200000000.0  4337280000000000000.0  SLOW LEAK")
}

test "the help lists the search for slow leaks, which takes no value" with scenarios {
  expect Setup { files: "", options: "--help" }.run().stdout.contains("--slow-leaks  ")
  expect Setup {}.run("--slow-leaks 30").exit_code == 2
}

test "--slow-leaks may be given twice, since it has no value to drop" with scenarios {
  expect search_days("900 898 896", options: "--sales-meter 1 --slow-leaks")
    == search_days("900 898 896")
}
