// Which dips the command refuses, and what it makes of repeated ones.
import random
import server/scenarios { CommandResult }
import /src/depots { Depot, Scale }
import /src/models/means { expected_means }
import ./setup { Setup, dips_csv, example_table, movements_csv, refused, table_csv }

fn run_dips(rows: Str) -> CommandResult { Setup { dips: dips_csv(rows) }.run() }

// These are lines 2 to 5, and make two dips.
const repeats = "2027-01-04 06:00,2000,15\n2027-01-04 06:00,2001,15\n"
  + "2027-01-05 06:00,2000,15\n2027-01-05 06:00,2001,15\n"

test "dips that make no period are refused" with scenarios {
  expect run_dips("2027-01-04 06:00,1000,15\n")
    == refused("dips.csv: it takes at least two dips to make a period")
  expect run_dips("2027-01-04 06:00,2000,15\n2027-01-04 06:00,2001,15\n") == refused(
    "dips.csv: it takes at least two dips to make a period, and those at one time count as one"
  )
}

test "a dip above or below the table is refused, and no report is printed" with scenarios {
  depth = each("99.999", "3000.001")
  dips = "2027-01-04 06:00,100,15\n2027-01-05 06:00,3000,15\n2027-01-06 06:00,{depth},15\n"
  expect Setup { table: table_csv("100,1000\n3000,30000\n"), dips: dips_csv(dips) }.run()
    == refused("dips.csv: a dip of {depth} mm is outside the table (100 mm to 3000 mm), on line 4")
}

test "a reading outside the table is named by its own line, though its mean is inside"
    with scenarios {
  expect run_dips("2027-01-04 06:00,2000,15\n2027-01-04 20:00,2998,15\n2027-01-04 20:00,3001,15\n")
    == refused("dips.csv: a dip of 3001 mm is outside the table (0 mm to 3000 mm), on line 4")
  expect run_dips("{repeats}\n2027-01-06 06:00,2998,15\n2027-01-06 06:00,3001,15\n")
    == refused("dips.csv: a dip of 3001 mm is outside the table (0 mm to 3000 mm), on line 8")
}

fn refused_as_earlier(line: Int) -> CommandResult {
  refused("dips.csv: a dip can't be earlier than the one before, on line {line}")
}

test "an earlier dip is named by its own line, even after repeated dips" with scenarios {
  expect run_dips("2027-01-04 06:00,1000,15\n2026-01-05 06:00,1000,15\n") == refused_as_earlier(3)
  expect run_dips("{repeats}2027-01-04 06:00,2000,15\n") == refused_as_earlier(6)
}

test "in any order of dips, what the message forbids is just what's refused" with scenarios {
  // The last is later than the rest, so that there are always two times.
  days: List<Int> = [each(1..=3), each(1..=3), each(1..=3), 4]
  result = run_dips(days.map(day => "2027-01-0{day} 06:00,2000,15\n").join(""))
  if days.is_sorted() {
    expect result.exit_code == 0
  } else {
    expect result == refused_as_earlier(if days[1] < days[0] { 3 } else { 4 })
  }
}

test "dips at one time that disagree are refused" with scenarios {
  depths = """
    2027-01-04 06:00,2000,15
    2027-01-05 06:00,1998,15
    2027-01-05 06:00,2000,15
    2027-01-05 06:00,2002.001,15
    """
  temperatures = """
    2027-01-04 06:00,2000,15
    2027-01-04 06:00,2000,16.01
    2027-01-05 06:00,2000,15
    """
  expect run_dips(depths)
    == refused("dips.csv: dips at one time disagree by more than twice --dipstick, on line 5")
  expect run_dips(temperatures)
    == refused("dips.csv: dips at one time disagree by more than twice --thermometer, on line 3")
}

test "a number out of range is named ahead of a disagreement above it" with scenarios {
  dips = "2027-01-04 06:00,2000,15\n2027-01-04 06:00,2010,15\n2027-01-04 20:00,190000,15\n"
  expect run_dips(dips) == refused("dips.csv: depth_mm: must be from 0 to 100000, on line 4")
}

test "repeated dips give their means' report, with a single dip's uncertainty" with scenarios {
  dips = """
    2027-01-04 06:00,1728,11.0
    2027-01-04 06:00,1730,11.2
    2027-01-04 06:00,1729,10.8
    2027-01-04 20:00,1506,12.5
    2027-01-05 06:00,1495,3.4
    2027-01-05 06:00,1497,3.6

    """
  report = """
    Liters at 15 °C

    From              To                Opening  Delivered    Sold  Closing  Loss  Uncertainty  Verdict
    2027-01-04 06:00  2027-01-04 20:00  28006.6        0.0  4044.0  23956.5   6.1        105.6  ok
    2027-01-04 20:00  2027-01-05 06:00  23956.5        0.0     0.0  23949.8   6.7         94.9  ok

    No leak flagged in 2 periods.

    """
  sales = movements_csv("2027-01-04 13:00,2140.55,11.5\n2027-01-04 20:00,1893.20,12.5\n")
  expect Setup { table: example_table, dips: dips_csv(dips), sales }.run()
    == CommandResult { stdout: report }
}

test "a mean is rounded before it's used" with scenarios {
  dips = """
    2027-01-04 06:00,5000,-3.01
    2027-01-04 06:00,5000.001,-3.02
    2027-01-05 06:00,5000,2.01
    2027-01-05 06:00,5000.001,2.02
    2027-01-06 06:00,4999,2
    2027-01-06 06:00,5000,2
    2027-01-06 06:00,5000,2.1

    """
  report = """
    Liters at 15 °C

    From              To                  Opening  Delivered  Sold    Closing     Loss  Uncertainty  Verdict
    2027-01-04 06:00  2027-01-05 06:00  5075643.0        0.0   0.0  5054517.0  21126.0       8253.9  LEAK
    2027-01-05 06:00  2027-01-06 06:00  5054517.0        0.0   0.0  5054137.4    379.6       8245.3  ok

    Leak flagged in 1 of 2 periods.

    """
  expect Setup { table: table_csv("0,0\n10000,10000000\n"), dips: dips_csv(dips) }.run()
    == CommandResult { exit_code: 1, stdout: report }
}

test "dips share a time however it's written, and may differ by twice the tolerances"
    with scenarios {
  dips = """
    2027-01-04 06:00,1998,14.5
    2027-01-04 06:00,2002,15.5
    2027-01-05 06:00,1895,15
    2027-01-05T06:00:00,1891,15

    """
  report = """
    Liters at 15 °C

    From              To                Opening  Delivered    Sold  Closing  Loss  Uncertainty  Verdict
    2027-01-04 06:00  2027-01-05 06:00  20000.0        0.0  1000.0  18930.0  70.0         59.5  LEAK

    Leak flagged in 1 of 1 period.

    """
  expect Setup { dips: dips_csv(dips), sales: movements_csv("2027-01-05 06:00,1000,15\n") }.run()
    == CommandResult { exit_code: 1, stdout: report }
}

test "times are the same if they're in the same millisecond" with scenarios {
  start = "2027-01-04 06:00,2000,15\n2027-01-05 06:00,1999,15\n"
  expect run_dips("{start}2027-01-05 06:00:00.0009,2001,15\n")
    == run_dips("2027-01-04 06:00,2000,15\n2027-01-05 06:00,2000,15\n")
  expect run_dips("{start}2027-01-05 06:00:00.001,2001,15\n").stdout
    .ends_with("No leak flagged in 2 periods.\n")
}

test "a slow leak is found from the means" with scenarios {
  dips = """
    2027-01-04 06:00,2000,15
    2027-01-04 06:00,2000,15
    2027-01-05 06:00,1997,15
    2027-01-05 06:00,1999,15
    2027-01-06 06:00,1996,15
    2027-01-07 06:00,1993,15
    2027-01-07 06:00,1995,15
    2027-01-07 06:00,1994,15
    2027-01-08 06:00,1991,15
    2027-01-08 06:00,1992,15

    """
  report = """
    Liters at 15 °C

    From              To                Opening  Delivered  Sold  Closing  Loss  Uncertainty  Verdict
    2027-01-04 06:00  2027-01-05 06:00  20000.0        0.0   0.0  19980.0  20.0         56.9  ok
    2027-01-05 06:00  2027-01-06 06:00  19980.0        0.0   0.0  19960.0  20.0         56.8  ok
    2027-01-06 06:00  2027-01-07 06:00  19960.0        0.0   0.0  19940.0  20.0         56.8  ok
    2027-01-07 06:00  2027-01-08 06:00  19940.0        0.0   0.0  19915.0  25.0         56.8  ok

    From              To                Periods  Loss  Uncertainty  Per day  Verdict
    2027-01-04 06:00  2027-01-08 06:00        4  85.0         56.9     21.3  SLOW LEAK

    In all: delivered 0.0, sold 0.0, loss 85.0, uncertainty 56.9.
    Slow leak flagged in 1 run.

    """
  expect Setup { dips: dips_csv(dips) }.run("--slow-leaks")
    == CommandResult { exit_code: 1, stdout: report }
}

test "repeated dips give their means' report, whatever their order" (scale: Scale, seed: u64)
    with scenarios {
  depot = depots.draw_depot(scale, seed)
  var rng = random.new(seed)
  options = ["", "--slow-leaks"][rng.below(2)]
  rows = depots.draw_repeats(edit rng, depot, may_slip: false)
  var shuffled = copy rows
  rng.shuffle(edit shuffled)
  shuffled.sort_by(row => row.time)
  by_hand = Setup.of_depot(Depot { ..depot, dips: expected_means(rows) }).run(options)
  expect by_hand.stderr == ""
  expect Setup.of_depot(Depot { ..depot, dips: rows }).run(options) == by_hand
  expect Setup.of_depot(Depot { ..depot, dips: shuffled }).run(options) == by_hand
}
