// Lays out the periods, and any slow leaks and gains, for a person to read.
part looser_table, true_run

import unicode
import ./clock_time { ClockTime }
import ./period {
  Period, Truth, Verdict, could_meter_all, figures_allow_the_truth, is_only_wider,
  picoliters_per_tenth, table_tolerance_widens_period, true_loss, true_stock,
}
import ./reconcile { between, can_reconcile, counted, times_counted }
import ./run { Run, are_consecutive, loss_per_day }
import ./slow { Drift, SlowRuns, no_leak_hides, some_run_leaks }
import ./tank { Dip, Movement, Tank, is_within }
import ./units { ReferenceTemperature, TableTolerance }

table Column  | heading: Str  | align: unicode.Align {
  from        | "From"        | :left
  to          | "To"          | :left
  opening     | "Opening"     | :right
  delivered   | "Delivered"   | :right
  sold        | "Sold"        | :right
  closing     | "Closing"     | :right
  loss        | "Loss"        | :right
  uncertainty | "Uncertainty" | :right
  verdict     | "Verdict"     | :left
}

table verdict_word(verdict: Verdict) -> Str {
  :ok   => "ok"
  :leak => "LEAK"
  :gain => "GAIN"
}

fn cell(period: Period, column: Column) -> Text {
  match column {
    :from => "{ClockTime { moment: period.from }}"
    :to => "{ClockTime { moment: period.to }}"
    :opening => "{period.opening.liters}"
    :delivered => "{period.delivered.liters}"
    :sold => "{period.sold.liters}"
    :closing => "{period.closing.liters}"
    :loss => "{period.loss()}"
    :uncertainty => "{period.uncertainty()}"
    :verdict => verdict_word(period.verdict())
  }
}

table RunColumn | heading: Str  | align: unicode.Align {
  from          | "From"        | :left
  to            | "To"          | :left
  periods       | "Periods"     | :right
  loss          | "Loss"        | :right
  uncertainty   | "Uncertainty" | :right
  per_day       | "Per day"     | :right
  verdict       | "Verdict"     | :left
}

table drift_words(drift: Drift) -> Str {
  :leak => "SLOW LEAK"
  :gain => "SLOW GAIN"
}

fn run_row(periods: [Period], run: Run, drift: Drift) -> List<Text> {
  total = run.total(periods)
  RunColumn.all.map(column => match column {
    :from => "{ClockTime { moment: total.from }}"
    :to => "{ClockTime { moment: total.to }}"
    :periods => "{run.period_count()}"
    :loss => "{total.loss()}"
    :uncertainty => "{total.uncertainty()}"
    :per_day => "{loss_per_day(total)}"
    :verdict => Text(drift_words(drift))
  })
}

// Returns the table and a blank line, or nothing if there are no runs.
fn run_grid(periods: [Period], slow: SlowRuns) -> Text {
  found = slow.leaks.map(leak => (leak, Drift.leak)) + slow.gains.map(gain => (gain, Drift.gain))
  if found.is_empty() { return "" }

  var rows: List<List<Text>> = [RunColumn.all.map(column => Text(column.heading))]
  for (run, drift) in found.sorted_by(((one, _)) => one.first) {
    rows.push(run_row(periods, run, drift))
  }

  "{unicode.format_table(rows, RunColumn.all.map(column => column.align))}\n"
}

pub data Report {
  reference: ReferenceTemperature,
  periods: List<Period>,
  slow: SlowRuns? = none,  // This is none if they weren't searched for.
  uncounted_deliveries: Int = 0,
  uncounted_sales: Int = 0,
}

pub fn Report.new(
  tank: Tank,
  dips: [Dip],
  deliveries: [Movement],
  sales: [Movement],
  searches_runs: Bool = false,
) -> Report {
  proved require can_reconcile(tank.curve, dips)

  claim result.reference == tank.correction.reference
  claim result.periods == reconcile.periods(tank, dips, deliveries, sales)

  // Each delivery and sale is either in one period or in the "Not counted" line, and never both.
  claim is_accounted_for(dips, deliveries, result.uncounted_deliveries)
    and is_accounted_for(dips, sales, result.uncounted_sales)

  claim are_consecutive(result.periods)
  claim (result.slow is not none) == searches_runs
  claim if result.slow is some(found) {
    Drift.leak.picks(result.periods, found.leaks) and Drift.gain.picks(result.periods, found.gains)
  }

  claim if searches_runs { result.has_leak() == some_run_leaks(result.periods) } by {
    if result.slow is some(found) { no_leak_hides(result.periods, found.leaks) }
  }

  periods = reconcile.periods(tank, dips, deliveries, sales)
  prove are_consecutive(periods)
  prove every time: Moment { times_counted(dips, time) <= 1 } by {
    reconcile.counted_once(dips, time)
  }

  Report {
    reference: tank.correction.reference,
    slow: if searches_runs { SlowRuns(periods) } else { none },
    periods,
    uncounted_deliveries: reconcile.uncounted(dips, deliveries),
    uncounted_sales: reconcile.uncounted(dips, sales),
  }
}

pub spec fn is_accounted_for(dips: [Dip], movements: [Movement], uncounted: Int) -> Bool {
  (every movement in movements { times_counted(dips, movement.time) <= 1 })
    and uncounted == movements.count(movement => times_counted(dips, movement.time) == 0)
    and counted(dips, movements) + uncounted == movements.size
}

pub fn Report.has_leak(self) -> Bool {
  claim result
    == ((any period in @periods { period.loss().units > period.uncertainty().units })
      or (@slow is some(found) and not found.leaks.is_empty()))

  @periods.any(period => period.verdict() == :leak) or @slow_leak_count() > 0
}

fn Report.slow_leak_count(self) -> Int { @slow?.leaks.size else 0 }

pub spec fn not_counted_line(deliveries: Int, sales: Int) -> [u8] {
  "Not counted, because they fall outside every period: ".bytes
    + decimal_with_commas(deliveries)
    + (if deliveries == 1 { " delivery and " } else { " deliveries and " }).bytes
    + decimal_with_commas(sales)
    + (if sales == 1 { " sale.\n" } else { " sales.\n" }).bytes
}

pub fn Report.render(self) -> Text {
  claim if @uncounted_deliveries > 0 or @uncounted_sales > 0 {
    result.ends_with(not_counted_line(@uncounted_deliveries, @uncounted_sales))
  }

  var rows: List<List<Text>> = [Column.all.map(column => Text(column.heading))]
  for period in @periods { rows.push(Column.all.map(column => cell(period, column))) }
  title = "Liters at {@reference.text().without_trailing_zeros()} °C"
  grid = unicode.format_table(rows, Column.all.map(column => column.align))
  runs = if @slow is some(found) { run_grid(@periods, found) + in_all(@periods) } else { "" }
  "{title}\n\n{grid}\n{runs}{@summary()}{@uncounted_note()}"
}

// A sale with a mistyped date looks like a leak, so the report says what it left out.
fn Report.uncounted_note(self) -> Text {
  if @uncounted_deliveries == 0 and @uncounted_sales == 0 { return "" }
  deliveries = @uncounted_deliveries.with_noun("delivery", "deliveries")
  sales = @uncounted_sales.with_noun("sale", "sales")
  "Not counted, because they fall outside every period: {deliveries} and {sales}.\n"
}

fn in_all(periods: [Period]) -> Text {
  total = Run { first: 0, last: periods.size - 1 }.total(periods)
  "In all: delivered {total.delivered.liters}, sold {total.sold.liters},"
    + " loss {total.loss()}, uncertainty {total.uncertainty()}.\n"
}

fn Report.summary(self) -> Text {
  leaks = @periods.count(period => period.verdict() == :leak)
  gains = @periods.count(period => period.verdict() == :gain)
  slow_leaks = @slow_leak_count()
  slow_gains = @slow?.gains.size else 0
  total = @periods.size.with_noun("period", "periods")
  var lines = ""
  if not @has_leak() { lines.add("No leak flagged in {total}.\n") }
  if leaks > 0 {
    lines.add("Leak flagged in {leaks.with_commas()} of {total}.\n")
  }

  if slow_leaks > 0 {
    lines.add("Slow leak flagged in {slow_leaks.with_noun("run", "runs")}.\n")
  }

  if gains > 0 {
    lines.add("Unexplained gain in {gains.with_commas()} of {total}.\n")
  }

  if slow_gains > 0 {
    lines.add("Slow gain in {slow_gains.with_noun("run", "runs")}.\n")
  }

  lines
}
