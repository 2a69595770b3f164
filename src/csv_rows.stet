// Reads CSV, with one row on each line. A file with one bad row is refused whole, since a sale that
// was skipped would look like a leak.
import csv
import system
import ./clock_time
import ./refusal { Refusal }

// Each row has the number of its line.
pub data Numbered<T> { rows: List<T>, lines: List<Int> }

pub fn Numbered.refusal(self, index: Int, message: Str) -> Refusal {
  Refusal.on_line(@lines[index], message)
}

// Every line that isn't blank is one row, apart from the first, which names the columns.
pub spec fn row_count(lines: [Str]) -> Int { lines.count(line => not line.is_blank()) - 1 }

pub fn read_rows<T: csv.Csv + Owned>(lines: [Str]) -> Numbered<T> {
  claim if succeeds { result.rows.size == row_count(lines) }

  var reader = csv.named_line_reader_with(csv.Options {
    header_rules: csv.HeaderRules { duplicate_names: :first },
    max_row_bytes: system.no_limit,
  })

  needed = csv.column_names<T>()
  var found = Numbered<T> { rows: [], lines: [] }, has_header = false
  for index, line in lines {
    invariant found.rows.size + Int(has_header) == row_count(lines[..index]) + 1
    invariant not reader.is_mid_row()  // However a line is read, none of it is left for the next.

    if line.is_blank() {
      // The reader has to count it, but skips it only if it's empty.
      parse_refusing_open_quote(edit reader, "")
    } else if has_header {
      found.rows.push(read_row<T>(edit reader, line))
      found.lines.push(reader.line)
    } else {
      read_header(edit reader, line, needed)
      has_header = true
    }
  }

  // A failed export mustn't read as "no sales".
  if not has_header { fail missing_columns(needed) }
  found
}

const joined_row = "the first line holds a date and time, so a row may be joined to it"

const padding = ascii_set(" \t")  // This is what `trim_cells` drops.

// A row that's joined to the first line would pass for the names of spare columns, so a date and
// time there is refused. Of several faults, the first that's tested here is told of.
fn read_header(edit reader: csv.LineReader, line: Str, needed: [Text]) {
  has_time = clock_time.appears_in(line)
  parse_refusing_open_quote(edit reader, line.lower_ascii()) catch invalid {
    fail if has_time { Refusal { message: "{joined_row}, and {invalid}" } } else { invalid }
  }

  counts = needed.map(column => reader.names.count(name => name.trim_chars(padding) == column))

  // If a column is missing, the line is likelier to be a row with no header above it.
  if has_time and not counts.has(0) { fail Refusal.on_line(reader.line, joined_row) }

  for index, column in needed {
    if counts[index] == 0 { fail missing_columns(needed) }
    if counts[index] > 1 {
      fail Refusal { message: "the first line names the column {column} more than once" }
    }
  }
}

fn missing_columns(needed: [Text]) -> Refusal {
  Refusal { message: "the first line must name the columns {needed.join(",")}" }
}

fn read_row<T: csv.Csv + Owned>(edit reader: csv.LineReader, line: Str) -> T {
  parse_refusing_open_quote(edit reader, line)
  reader.decode<T>(csv.RecordOptions { trim_cells: true }) catch e {
    fail csv_refusal(csv.RecordError { ..e, column: e.column.trim() })
  }
}

// CSV lets a quoted cell go on to the next line, but then two ditto marks would make one row of
// two.
fn parse_refusing_open_quote(edit reader: csv.LineReader, line: Str) {
  claim if succeeds { not reader.is_mid_row() }

  if reader.add_line(line) is :invalid(kind) {
    fail csv_refusal(csv.ParseError { line: reader.error_line(), kind })
  }

  if reader.is_mid_row() {
    fail Refusal {
      message: "a quote isn't closed, on line {reader.line} (a row has to be one line)",
    }
  }
}

// The library's errors name their own lines.
fn csv_refusal<E: Shown>(error: E) -> Refusal { Refusal { message: "{error}" } }
