// Lays out the periods for a person to read.
import unicode
import ./clock_time { ClockTime }
import ./period { Period, Verdict }
import ./units { ReferenceTemperature }

table Column  | heading: Str  | align: unicode.Align {
  from        | "From"        | :left
  to          | "To"          | :left
  opening     | "Opening"     | :right
  delivered   | "Delivered"   | :right
  sold        | "Sold"        | :right
  closing     | "Closing"     | :right
  loss        | "Loss"        | :right
  uncertainty | "Uncertainty" | :right
  verdict     | "Verdict"     | :left
}

table verdict_word(verdict: Verdict) -> Str {
  :ok   => "ok"
  :leak => "LEAK"
  :gain => "GAIN"
}

fn cell(period: Period, column: Column) -> Text {
  match column {
    :from => "{ClockTime { moment: period.from }}"
    :to => "{ClockTime { moment: period.to }}"
    :opening => "{period.opening.liters}"
    :delivered => "{period.delivered.liters}"
    :sold => "{period.sold.liters}"
    :closing => "{period.closing.liters}"
    :loss => "{period.loss()}"
    :uncertainty => "{period.uncertainty()}"
    :verdict => verdict_word(period.verdict())
  }
}

pub data Report {
  reference: ReferenceTemperature,
  periods: List<Period>,
  uncounted_deliveries: Int = 0,
  uncounted_sales: Int = 0,
}

pub fn Report.has_leak(self) -> Bool { @periods.any(period => period.verdict() == :leak) }

pub fn Report.render(self) -> Text {
  var rows: List<List<Text>> = [Column.all.map(column => Text(column.heading))]
  for period in @periods { rows.push(Column.all.map(column => cell(period, column))) }
  title = "Liters at {@reference.text().without_trailing_zeros()} °C"
  grid = unicode.format_table(rows, Column.all.map(column => column.align))
  "{title}\n\n{grid}\n{summary(@periods)}{@uncounted_note()}"
}

// A sale with a mistyped date looks like a leak, so the report says what it left out.
fn Report.uncounted_note(self) -> Text {
  if @uncounted_deliveries == 0 and @uncounted_sales == 0 { return "" }
  deliveries = @uncounted_deliveries.with_noun("delivery", "deliveries")
  sales = @uncounted_sales.with_noun("sale", "sales")
  "Not counted, because they fall outside every period: {deliveries} and {sales}.\n"
}

fn summary(periods: [Period]) -> Text {
  leaks = periods.count(period => period.verdict() == :leak)
  gains = periods.count(period => period.verdict() == :gain)
  total = periods.size.with_noun("period", "periods")
  var lines = if leaks == 0 {
    "No leak flagged in {total}.\n"
  } else {
    "Leak flagged in {leaks} of {total}.\n"
  }

  if gains > 0 { lines.add("Unexplained gain in {gains} of {total}.\n") }
  lines
}
