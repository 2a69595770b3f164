// Reads the CSV files. A file with one bad row is refused whole, since a sale that was skipped
// would look like a leak.
import csv
import system
import ./clock_time { ClockTime }
import ./curve { Curve, Entry }
import ./readings { DipProblem }
import ./tank { Dip, Movement }
import ./units { Depth, Temperature, Volume }

// What's wrong with a file. The message ends with the line, if one line is at fault.
pub data Refusal { message: Text }

pub Refusal is Shown {
  fn text(self) -> Text { @message }
}

// Each row has the number of the line that it starts on.
pub data Numbered<T> { rows: List<T>, lines: List<Int> }

fn Numbered.refusal(self, index: Int, message: Str) -> Refusal {
  Refusal { message: "{message}, on line {@lines[index]}" }
}

data TableRow { depth_mm: Depth, liters: Volume }
data DipRow { time: ClockTime, depth_mm: Depth, temperature_c: Temperature }
data MovementRow { time: ClockTime, liters: Volume, temperature_c: Temperature }

TableRow is csv.Csv
DipRow is csv.Csv
MovementRow is csv.Csv

// Every line that isn't blank is one row, apart from the first, which names the columns.
spec fn row_count(lines: [Str]) -> Int { lines.count(line => not line.is_blank()) - 1 }

pub fn read_table(text: Str) -> Curve {
  claim if succeeds { result.entries.size == row_count(text.lines()) }

  found = read_rows<TableRow>(text)
  entries = found.rows.map(row => Entry { depth: row.depth_mm, volume: row.liters })
  Curve(entries) catch problem {
    fail match problem {
      :too_short => Refusal { message: "a strapping table needs at least two entries" }
      :not_deeper(index) => found.refusal(index, "each entry must be deeper than the one before")
      :less_volume(index) => found.refusal(index, "a deeper entry can't hold less fuel")
    }
  }
}

pub fn read_dips(text: Str) -> Numbered<Dip> {
  claim if succeeds { result.rows.size == row_count(text.lines()) }

  found = read_rows<DipRow>(text)
  rows = found.rows.map(row => {
    Dip { time: row.time.moment, depth: row.depth_mm, temperature: row.temperature_c }
  })

  Numbered { rows, lines: found.lines }
}

pub fn dip_refusal(dips: Numbered<Dip>, curve: Curve, problem: DipProblem) -> Refusal {
  match problem {
    :too_few => {
      repeats = if dips.rows.size > 1 { ", and those at one time count as one" } else { "" }
      Refusal { message: "it takes at least two dips to make a period{repeats}" }
    }
    :earlier(index) => dips.refusal(index, "each dip must be later than the one before")
    :depth_disagrees(index) => {
      dips.refusal(index, "dips at one time disagree by more than twice --dipstick")
    }
    :temperature_disagrees(index) => {
      dips.refusal(index, "dips at one time disagree by more than twice --thermometer")
    }
    :outside_table(index) => {
      depth = depth_text(dips.rows[index].depth)
      range = "{depth_text(curve.shallowest())} to {depth_text(curve.deepest())}"
      dips.refusal(index, "a dip of {depth} is outside the table ({range})")
    }
  }
}

fn depth_text(depth: Depth) -> Text { "{depth.text().without_trailing_zeros()} mm" }

pub fn read_movements(text: Str) -> List<Movement> {
  claim if succeeds { result.size == row_count(text.lines()) }

  read_rows<MovementRow>(text).rows.map(row => {
    Movement { time: row.time.moment, volume: row.liters, temperature: row.temperature_c }
  })
}

fn read_rows<T: csv.Csv + Owned>(text: Str) -> Numbered<T> {
  decode_rows<T>(text.lines()) catch e { fail Refusal { message: "{e}" } }
}

fn decode_rows<T: csv.Csv + Owned>(lines: [Str]) -> Numbered<T> {
  claim if succeeds { result.rows.size == row_count(lines) }

  var reader = csv.named_line_reader_with(csv.Options {
    header_rules: csv.HeaderRules { duplicate_names: :first },
    max_row_bytes: system.no_limit,
  })

  var header_end = 0
  while reader.names.is_empty() and header_end < lines.size {
    _ = add_line(edit reader, lines[header_end].lower_ascii())
    header_end += 1
  }

  check_quote_is_closed(edit reader)
  check_is_one_row(reader.names, reader.line)
  check_columns(reader.names, csv.column_names<T>())

  var found = Numbered<T> { rows: [], lines: [] }
  for line in lines[header_end..] {
    if not add_line(edit reader, line) { continue }
    check_is_one_row(reader.row, reader.line)
    row = reader.decode<T>(csv.RecordOptions { trim_cells: true }) catch e {
      fail csv.RecordError { ..e, column: e.column.trim() }
    }

    found.rows.push(row)
    found.lines.push(reader.line)
  }

  check_quote_is_closed(edit reader)
  found
}

// Returns true if the line completes a row.
fn add_line(edit reader: csv.LineReader, line: Str) -> Bool {
  // The reader skips a blank line only if it's empty.
  match reader.add_line(if line.is_blank() { "" } else { line }) {
    :row => true
    :need_input => false
    :invalid(kind) => fail csv.ParseError { line: reader.error_line(), kind }
  }
}

fn check_quote_is_closed(edit reader: csv.LineReader) {
  if reader.end() is :invalid(kind) { fail csv.ParseError { line: reader.error_line(), kind } }
}

const padding = ascii_set(" \t")  // This is what `trim_cells` drops.

// Decoding only checks the header if there are rows, and an empty export isn't "no sales".
fn check_columns(names: [Text], needed: [Text]) {
  for column in needed {
    match names.count(name => name.trim_chars(padding) == column) {
      0 => fail Refusal { message: "the first line must name the columns {needed.join(",")}" }
      1 => {}
      else => fail Refusal { message: "the first line names the column {column} more than once" }
    }
  }
}

// Two stray quotes, such as ditto marks, make one cell of all that's between them. Rows that have
// run together like that leave a line break and a whole row's commas inside their cells.
fn check_is_one_row(cells: [Text], line: Int) {
  if cells.any(cell => cell.has('\n')) and cells.sum(cell => cell.count(",")) >= cells.size - 1 {
    fail Refusal {
      message: "a quoted cell runs past the end of its line and may hide a row, on line {line}",
    }
  }
}
