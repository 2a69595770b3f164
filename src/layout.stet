// Lays a report out for a person to read.
import unicode
import ./clock_time { ClockTime }
import ./period { Period, Verdict }
import ./report { Report }
import ./run { Run, loss_per_day }
import ./slow { Drift, SlowRuns }

pub fn render(report: Report) -> Text {
  claim if report.uncounted_deliveries > 0 or report.uncounted_sales > 0 {
    result.ends_with(not_counted_line(report.uncounted_deliveries, report.uncounted_sales))
  }

  periods = report.periods
  title = "Liters at {report.reference.text().without_trailing_zeros()} °C"
  body = period_grid(periods)  // This takes the most memory, so it goes before the runs.
  runs = if report.slow is some(found) { run_grid(periods, found) + in_all(periods) } else { "" }
  "{title}\n\n{body}\n{runs}{summary(report)}{uncounted_note(report)}"
}

table Column  | heading: Str  | align: unicode.Align {
  from        | "From"        | :left
  to          | "To"          | :left
  periods     | "Periods"     | :right
  opening     | "Opening"     | :right
  delivered   | "Delivered"   | :right
  sold        | "Sold"        | :right
  closing     | "Closing"     | :right
  loss        | "Loss"        | :right
  uncertainty | "Uncertainty" | :right
  per_day     | "Per day"     | :right
  verdict     | "Verdict"     | :left
}

// A row of either table. A run is shown as one long period.
data Row { total: Period, period_count: Int, verdict: Str }

fn Row.cell(self, column: Column) -> Text {
  match column {
    :from => "{ClockTime { moment: @total.from }}"
    :to => "{ClockTime { moment: @total.to }}"
    :periods => "{@period_count}"
    :opening => "{@total.opening.liters}"
    :delivered => "{@total.delivered.liters}"
    :sold => "{@total.sold.liters}"
    :closing => "{@total.closing.liters}"
    :loss => "{@total.loss()}"
    :uncertainty => "{@total.uncertainty()}"
    :per_day => "{loss_per_day(@total)}"
    :verdict => @verdict
  }
}

// Returns a table with a row for each item.
fn grid<T>(columns: [Column], items: [T], row_for: fn(T) -> Row) -> Text {
  var cells: List<List<Text>> = [columns.map(column => Text(column.heading))]
  for item in items {
    row = row_for(item)
    cells.push(columns.map(column => row.cell(column)))
  }

  unicode.format_table(cells, columns.map(column => column.align))
}

const period_columns: [Column] = [
  :from,
  :to,
  :opening,
  :delivered,
  :sold,
  :closing,
  :loss,
  :uncertainty,
  :verdict,
]

table verdict_word(verdict: Verdict) -> Str {
  :ok   => "ok"
  :leak => "LEAK"
  :gain => "GAIN"
}

fn period_grid(periods: [Period]) -> Text {
  grid(period_columns, periods, period => {
    Row { total: period, period_count: 1, verdict: verdict_word(period.verdict()) }
  })
}

const run_columns: [Column] = [:from, :to, :periods, :loss, :uncertainty, :per_day, :verdict]

table drift_words(drift: Drift) -> Str {
  :leak => "SLOW LEAK"
  :gain => "SLOW GAIN"
}

// Returns the table and a blank line, or nothing if there are no runs.
fn run_grid(periods: [Period], slow: SlowRuns) -> Text {
  found = slow.leaks.map(leak => (leak, Drift.leak)) + slow.gains.map(gain => (gain, Drift.gain))
  if found.is_empty() { return "" }

  grid(run_columns, found.sorted_by(((run, _)) => run.first), ((run, drift)) => {
    Row { total: run.total(periods), period_count: run.period_count(), verdict: drift_words(drift) }
  }) + "\n"
}

fn in_all(periods: [Period]) -> Text {
  total = Run { first: 0, last: periods.size - 1 }.total(periods)
  "In all: delivered {total.delivered.liters}, sold {total.sold.liters},"
    + " loss {total.loss()}, uncertainty {total.uncertainty()}.\n"
}

fn summary(report: Report) -> Text {
  leaks = report.periods.count(period => period.verdict() == :leak)
  gains = report.periods.count(period => period.verdict() == :gain)
  slow_leaks = report.slow_leak_count()
  slow_gains = report.slow?.gains.size else 0
  total = report.periods.size.with_noun("period", "periods")
  var lines = ""
  if not report.has_leak() { lines.add("No leak flagged in {total}.\n") }
  if leaks > 0 {
    lines.add("Leak flagged in {leaks.with_commas()} of {total}.\n")
  }

  if slow_leaks > 0 {
    lines.add("Slow leak flagged in {slow_leaks.with_noun("run", "runs")}.\n")
  }

  if gains > 0 {
    lines.add("Unexplained gain in {gains.with_commas()} of {total}.\n")
  }

  if slow_gains > 0 {
    lines.add("Slow gain in {slow_gains.with_noun("run", "runs")}.\n")
  }

  lines
}

// A sale with a mistyped date looks like a leak, so the report says what it left out.
fn uncounted_note(report: Report) -> Text {
  if report.uncounted_deliveries == 0 and report.uncounted_sales == 0 { return "" }
  deliveries = report.uncounted_deliveries.with_noun("delivery", "deliveries")
  sales = report.uncounted_sales.with_noun("sale", "sales")
  "Not counted, because they fall outside every period: {deliveries} and {sales}.\n"
}

pub spec fn not_counted_line(deliveries: Int, sales: Int) -> [u8] {
  "Not counted, because they fall outside every period: ".bytes
    + decimal_with_commas(deliveries)
    + (if deliveries == 1 { " delivery and " } else { " deliveries and " }).bytes
    + decimal_with_commas(sales)
    + (if sales == 1 { " sale.\n" } else { " sales.\n" }).bytes
}
