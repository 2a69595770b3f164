// Compares all that the command prints with what the slow models expect, on drawn depots.
import server/scenarios { CommandResult }
import /src/depots { Depot, Scale }
import /src/models/periods { Row, expected_rows, left_out }
import /src/models/runs { RunRow, draw_drifting_depot, every_run, expected_runs, run_row }
import ./setup { Setup, stamp }

test "from files to report, the command agrees with the model" (scale: Scale, seed: u64)
    with scenarios {
  depot = depots.draw_depot(scale, seed)
  rows = expected_rows(depot)
  result = Setup.of_depot(depot).run()
  expect result.stderr == ""
  expect lines_below_headings(result) == period_lines(rows) + summary_lines(depot, rows, [], [])
  expect result.exit_code == Int(rows.any(row => row.verdict == :leak))
}

test "with --slow-leaks, the command agrees with the model" (scale: Scale, seed: u64)
    with scenarios {
  depot = draw_drifting_depot(scale, seed)
  rows = expected_rows(depot)
  leaks = expected_runs(rows, 1)
  gains = expected_runs(rows, -1)
  result = Setup.of_depot(depot).run("--slow-leaks")
  expect result.stderr == ""
  expect lines_below_headings(result)
    == period_lines(rows)
      + run_lines(rows, gains + leaks)
      + summary_lines(depot, rows, leaks, gains)
  expect result.exit_code == Int(every_run(rows).any(one => one.loss > one.uncertainty))
}

// These have one space between words, as do all the lines that are expected.
fn lines_below_headings(result: CommandResult) -> List<Text> {
  result.stdout.lines()[3..].map(line => line.words().list().join(" "))
}

fn period_lines(rows: [Row]) -> List<Text> { rows.map(printed_row) + [Text("")] }

// Returns the table of runs, if there are any, and the "In all" line.
fn run_lines(rows: [Row], runs: [RunRow]) -> List<Text> {
  var lines = List<Text>()
  if runs.size > 0 {
    lines.push("From To Periods Loss Uncertainty Per day Verdict")
    lines.append(runs.sorted_by(one => one.run.first).map(one => printed_run(rows, one)))
    lines.push("")
  }

  whole = run_row(rows, 0, rows.size - 1)
  lines.push(
    "In all: delivered {rows.sum(row => row.period.delivered.liters)},"
      + " sold {rows.sum(row => row.period.sold.liters)},"
      + " loss {whole.loss}, uncertainty {whole.uncertainty}."
  )
  lines
}

fn summary_lines(
  depot: Depot,
  rows: [Row],
  slow_leaks: [RunRow],
  slow_gains: [RunRow],
) -> List<Text> {
  leaks = rows.count(row => row.verdict == :leak)
  gains = rows.count(row => row.verdict == :gain)
  total = rows.size.with_noun("period")
  var lines = List<Text>()
  if leaks > 0 {
    lines.push("Leak flagged in {leaks.with_commas()} of {total}.")
  } else if slow_leaks.is_empty() {
    lines.push("No leak flagged in {total}.")
  }

  if slow_leaks.size > 0 {
    lines.push("Slow leak flagged in {slow_leaks.size.with_noun("run")}.")
  }

  if gains > 0 {
    lines.push("Unexplained gain in {gains.with_commas()} of {total}.")
  }

  if slow_gains.size > 0 {
    lines.push("Slow gain in {slow_gains.size.with_noun("run")}.")
  }

  deliveries = left_out(rows, depot.deliveries)
  sales = left_out(rows, depot.sales)
  if deliveries + sales > 0 {
    lines.push(
      "Not counted, because they fall outside every period:"
        + " {deliveries.with_noun("delivery", "deliveries")} and {sales.with_noun("sale")}."
    )
  }

  lines
}

fn printed_time(moment: Moment) -> Text {
  full = stamp(moment).replace("T", " ").trim_suffix(".000")
  if moment.ms() % 60_000 == 0 { full.trim_suffix(":00") } else { full }
}

fn printed_row(row: Row) -> Text {
  period = row.period
  verdict = if row.verdict == :ok { Text("ok") } else { row.verdict.name.upper_ascii() }
  "{printed_time(period.from)} {printed_time(period.to)} {period.opening.liters}"
    + " {period.delivered.liters} {period.sold.liters} {period.closing.liters}"
    + " {row.loss} {row.uncertainty} {verdict}"
}

fn printed_run(rows: [Row], found: RunRow) -> Text {
  from = rows[found.run.first].period.from
  to = rows[found.run.last].period.to
  hundredths = (i128(found.loss.units) * 864_000_000).floor_div(to.ms() - from.ms())
  tenths = (hundredths + 5).floor_div(10)
  digits = "{tenths.abs()}".pad_start(2, '0')
  sign = if tenths < 0 { "-" } else { "" }
  "{printed_time(from)} {printed_time(to)} {found.run.last + 1 - found.run.first} {found.loss}"
    + " {found.uncertainty} {sign}{digits.first_bytes(digits.size - 1)}.{digits.last_bytes(1)}"
    + if found.loss > 0 { " SLOW LEAK" } else { " SLOW GAIN" }
}
