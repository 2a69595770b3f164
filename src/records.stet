// Reads the CSV files. A file with one bad row is refused whole, since a sale that was skipped
// would look like a leak.
import csv
import system
import ./clock_time { ClockTime }
import ./curve { Curve, Entry }
import ./readings { DipProblem }
import ./tank { Dip, Movement }
import ./units { Depth, Temperature, Volume }

// What's wrong with a file. The message names the line, if one line is at fault.
pub data Refusal { message: Text }

pub Refusal is Shown {
  fn text(self) -> Text { @message }
}

// Each row has the number of its line.
pub data Numbered<T> { rows: List<T>, lines: List<Int> }

fn Numbered.refusal(self, index: Int, message: Str) -> Refusal {
  Refusal { message: "{message}, on line {@lines[index]}" }
}

data TableRow { depth_mm: Depth, liters: Volume }
data DipRow { time: ClockTime, depth_mm: Depth, temperature_c: Temperature }
data MovementRow { time: ClockTime, liters: Volume, temperature_c: Temperature }

TableRow is csv.Csv
DipRow is csv.Csv
MovementRow is csv.Csv

// Every line that isn't blank is one row, apart from the first, which names the columns.
spec fn row_count(lines: [Str]) -> Int { lines.count(line => not line.is_blank()) - 1 }

pub fn read_table(text: Str) -> Curve {
  claim if succeeds { result.entries.size == row_count(text.lines()) }

  found = read_rows<TableRow>(text)
  entries = found.rows.map(row => Entry { depth: row.depth_mm, volume: row.liters })
  Curve(entries) catch problem {
    fail match problem {
      :too_short => Refusal { message: "a strapping table needs at least two entries" }
      :not_deeper(index) => found.refusal(index, "each entry must be deeper than the one before")
      :less_volume(index) => found.refusal(index, "a deeper entry can't hold less fuel")
    }
  }
}

pub fn read_dips(text: Str) -> Numbered<Dip> {
  claim if succeeds { result.rows.size == row_count(text.lines()) }

  found = read_rows<DipRow>(text)
  rows = found.rows.map(row => {
    Dip { time: row.time.moment, depth: row.depth_mm, temperature: row.temperature_c }
  })

  Numbered { rows, lines: found.lines }
}

pub fn dip_refusal(dips: Numbered<Dip>, curve: Curve, problem: DipProblem) -> Refusal {
  match problem {
    :too_few => {
      repeats = if dips.rows.size > 1 { ", and those at one time count as one" } else { "" }
      Refusal { message: "it takes at least two dips to make a period{repeats}" }
    }
    :earlier(index) => dips.refusal(index, "a dip can't be earlier than the one before")
    :depth_disagrees(index) => {
      dips.refusal(index, "dips at one time disagree by more than twice --dipstick")
    }
    :temperature_disagrees(index) => {
      dips.refusal(index, "dips at one time disagree by more than twice --thermometer")
    }
    :outside_table(index) => {
      depth = depth_text(dips.rows[index].depth)
      range = "{depth_text(curve.shallowest())} to {depth_text(curve.deepest())}"
      dips.refusal(index, "a dip of {depth} is outside the table ({range})")
    }
  }
}

fn depth_text(depth: Depth) -> Text { "{depth.text().without_trailing_zeros()} mm" }

pub fn read_movements(text: Str) -> List<Movement> {
  claim if succeeds { result.size == row_count(text.lines()) }

  read_rows<MovementRow>(text).rows.map(row => {
    Movement { time: row.time.moment, volume: row.liters, temperature: row.temperature_c }
  })
}

fn read_rows<T: csv.Csv + Owned>(text: Str) -> Numbered<T> {
  decode_rows<T>(text.lines()) catch e { fail Refusal { message: "{e}" } }
}

fn decode_rows<T: csv.Csv + Owned>(lines: [Str]) -> Numbered<T> {
  claim if succeeds { result.rows.size == row_count(lines) }

  var reader = csv.named_line_reader_with(csv.Options {
    header_rules: csv.HeaderRules { duplicate_names: :first },
    max_row_bytes: system.no_limit,
  })

  needed = csv.column_names<T>()
  var found = Numbered<T> { rows: [], lines: [] }, has_header = false
  for index, line in lines {
    invariant found.rows.size + Int(has_header) == row_count(lines[..index]) + 1
    invariant not reader.is_mid_row()  // However a line is read, none of it is left for the next.

    if line.is_blank() {
      add_line(edit reader, "")  // The reader has to count it, but skips it only if it's empty.
    } else if has_header {
      found.rows.push(read_row<T>(edit reader, line))
      found.lines.push(reader.line)
    } else {
      read_header(edit reader, line, needed)
      has_header = true
    }
  }

  // A failed export mustn't read as "no sales".
  if not has_header { fail missing_columns(needed) }
  found
}

const joined_row = "the first line holds a date and time, so a row may be joined to it"

// A row that's joined to the first line would pass for the names of spare columns.
fn read_header(edit reader: csv.LineReader, line: Str, needed: [Text]) {
  has_time = clock_time.appears_in(line)
  add_line(edit reader, line.lower_ascii()) catch e {
    fail Refusal { message: if has_time { "{joined_row}, and {e}" } else { "{e}" } }
  }

  // If a column is missing, the line is likelier to be a row with no header above it.
  if has_time and needed.all(column => times_named(reader.names, column) > 0) {
    fail Refusal { message: "{joined_row}, on line {reader.line}" }
  }

  check_columns(reader.names, needed)
}

fn read_row<T: csv.Csv + Owned>(edit reader: csv.LineReader, line: Str) -> T {
  add_line(edit reader, line)
  reader.decode<T>(csv.RecordOptions { trim_cells: true }) catch e {
    fail csv.RecordError { ..e, column: e.column.trim() }
  }
}

// CSV lets a quoted cell go on to the next line, but then two ditto marks would make one row of
// two.
fn add_line(edit reader: csv.LineReader, line: Str) {
  claim if succeeds { not reader.is_mid_row() }

  if reader.add_line(line) is :invalid(kind) {
    fail csv.ParseError { line: reader.error_line(), kind }
  }

  if reader.is_mid_row() {
    fail Refusal {
      message: "a quote isn't closed, on line {reader.line} (a row has to be one line)",
    }
  }
}

const padding = ascii_set(" \t")  // This is what `trim_cells` drops.

fn times_named(names: [Text], column: Str) -> Int {
  names.count(name => name.trim_chars(padding) == column)
}

// Decoding only checks the header if there are rows.
fn check_columns(names: [Text], needed: [Text]) {
  for column in needed {
    match times_named(names, column) {
      0 => fail missing_columns(needed)
      1 => {}
      else => fail Refusal { message: "the first line names the column {column} more than once" }
    }
  }
}

fn missing_columns(needed: [Text]) -> Refusal {
  Refusal { message: "the first line must name the columns {needed.join(",")}" }
}
