// Lays out the periods for a person to read.
import unicode
import ./clock_time { ClockTime }
import ./period { Period, Verdict }
import ./reconcile { counted, is_in_order, is_inside_table, times_counted }
import ./tank { Dip, Movement, Tank }
import ./units { ReferenceTemperature }

table Column  | heading: Str  | align: unicode.Align {
  from        | "From"        | :left
  to          | "To"          | :left
  opening     | "Opening"     | :right
  delivered   | "Delivered"   | :right
  sold        | "Sold"        | :right
  closing     | "Closing"     | :right
  loss        | "Loss"        | :right
  uncertainty | "Uncertainty" | :right
  verdict     | "Verdict"     | :left
}

table verdict_word(verdict: Verdict) -> Str {
  :ok   => "ok"
  :leak => "LEAK"
  :gain => "GAIN"
}

fn cell(period: Period, column: Column) -> Text {
  match column {
    :from => "{ClockTime { moment: period.from }}"
    :to => "{ClockTime { moment: period.to }}"
    :opening => "{period.opening.liters}"
    :delivered => "{period.delivered.liters}"
    :sold => "{period.sold.liters}"
    :closing => "{period.closing.liters}"
    :loss => "{period.loss()}"
    :uncertainty => "{period.uncertainty()}"
    :verdict => verdict_word(period.verdict())
  }
}

pub data Report {
  reference: ReferenceTemperature,
  periods: List<Period>,
  uncounted_deliveries: Int = 0,
  uncounted_sales: Int = 0,
}

pub fn Report.new(tank: Tank, dips: [Dip], deliveries: [Movement], sales: [Movement]) -> Report {
  claim succeeds == (dips.size >= 2 and is_in_order(dips) and is_inside_table(tank.curve, dips))
  claim if succeeds { result.reference == tank.correction.reference }
  claim if succeeds {
    result.periods == reconcile.periods(tank, dips, deliveries, sales)
  }

  // Each delivery and sale is either in one period or in the "Not counted" line, and never both.
  claim if succeeds {
    is_accounted_for(dips, deliveries, result.uncounted_deliveries)
      and is_accounted_for(dips, sales, result.uncounted_sales)
  }

  periods = reconcile.periods(tank, dips, deliveries, sales)
  prove every time: Moment { times_counted(dips, time) <= 1 } by {
    reconcile.counted_once(dips, time)
  }

  Report {
    reference: tank.correction.reference,
    periods,
    uncounted_deliveries: reconcile.uncounted(dips, deliveries),
    uncounted_sales: reconcile.uncounted(dips, sales),
  }
}

pub spec fn is_accounted_for(dips: [Dip], movements: [Movement], uncounted: Int) -> Bool {
  (every movement in movements { times_counted(dips, movement.time) <= 1 })
    and uncounted == movements.count(movement => times_counted(dips, movement.time) == 0)
    and counted(dips, movements) + uncounted == movements.size
}

pub fn Report.has_leak(self) -> Bool {
  claim result == any period in @periods { period.loss().units > period.uncertainty().units }

  @periods.any(period => period.verdict() == :leak)
}

pub spec fn not_counted_line(deliveries: Int, sales: Int) -> [u8] {
  "Not counted, because they fall outside every period: ".bytes
    + decimal_with_commas(deliveries)
    + (if deliveries == 1 { " delivery and " } else { " deliveries and " }).bytes
    + decimal_with_commas(sales)
    + (if sales == 1 { " sale.\n" } else { " sales.\n" }).bytes
}

pub fn Report.render(self) -> Text {
  claim if @uncounted_deliveries > 0 or @uncounted_sales > 0 {
    result.ends_with(not_counted_line(@uncounted_deliveries, @uncounted_sales))
  }

  var rows: List<List<Text>> = [Column.all.map(column => Text(column.heading))]
  for period in @periods { rows.push(Column.all.map(column => cell(period, column))) }
  title = "Liters at {@reference.text().without_trailing_zeros()} °C"
  grid = unicode.format_table(rows, Column.all.map(column => column.align))
  "{title}\n\n{grid}\n{summary(@periods)}{@uncounted_note()}"
}

// A sale with a mistyped date looks like a leak, so the report says what it left out.
fn Report.uncounted_note(self) -> Text {
  if @uncounted_deliveries == 0 and @uncounted_sales == 0 { return "" }
  deliveries = @uncounted_deliveries.with_noun("delivery", "deliveries")
  sales = @uncounted_sales.with_noun("sale", "sales")
  "Not counted, because they fall outside every period: {deliveries} and {sales}.\n"
}

fn summary(periods: [Period]) -> Text {
  leaks = periods.count(period => period.verdict() == :leak)
  gains = periods.count(period => period.verdict() == :gain)
  total = periods.size.with_noun("period", "periods")
  var lines = if leaks == 0 {
    "No leak flagged in {total}.\n"
  } else {
    "Leak flagged in {leaks} of {total}.\n"
  }

  if gains > 0 { lines.add("Unexplained gain in {gains} of {total}.\n") }
  lines
}
