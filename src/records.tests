import random
import ./refusal { Refusal }

const table_header = "depth_mm,liters\n"
const dips_header = "time,depth_mm,temperature_c\n"
const movements_header = "time,liters,temperature_c\n"

fn refusal_of<T>(read: fn() -> T fails Refusal) -> Text {
  _ = read() catch refusal { return refusal.message }
  "nothing was refused"
}

test "a table is read exactly" {
  expect read_table("{table_header}0,0\n12.5,100.125\n").entries
    == [Entry { depth: 0, volume: 0 }, Entry { depth: 12.5, volume: 100.125 }]
}

test "a faulty table is refused at the line that's at fault" {
  expect refusal_of(() => read_table("{table_header}0,0\n"))
    == "a strapping table needs at least two entries"
  expect refusal_of(() => read_table("{table_header}0,0\n\n5,9\n5,10\n"))
    == "each entry must be deeper than the one before, on line 5"
  expect refusal_of(() => read_table("{table_header}0,10\n5,9\n"))
    == "a deeper entry can't hold less fuel, on line 3"
}

test "a spreadsheet's export is read, with its columns in any order and some to spare" {
  found = read_dips("\u{feff}By, Temperature_C ,time,depth_mm\r\nAnn, -3.5 ,1970-01-01 01:00,7\r\n")
  expect found.rows == [Dip { time: Moment.epoch() + 1h, depth: 7, temperature: -3.5 }]
  expect found.lines == [2]
}

test "spare columns may have the same name" {
  text = "time,liters,unit,temperature_c,unit\n2027-01-05 06:00,40,L,15,C\n"
  expect read_movements(text).map(movement => movement.volume) == [40]
}

test "a needed column that's named twice is refused, since either could be meant" {
  expect refusal_of(() => read_movements("time,liters,temperature_c, Liters\n"))
    == "the first line names the column liters more than once"
}

test "of a missing column and a doubled one, the first that's needed is told of" {
  expect refusal_of(() => read_movements("liters,time,time\n"))
    == "the first line names the column time more than once"
  expect refusal_of(() => read_movements("liters,liters,temperature_c\n"))
    == "the first line must name the columns time,liters,temperature_c"
}

test "a header is accepted exactly when it names each needed column once" (seed: u64) {
  var rng = random.new(seed)
  needed: List<(Text, Text)> = [
    ("time", "1970-01-01 00:00"),
    ("liters", "40"),
    ("temperature_c", "15"),
  ]

  spare: List<(Text, Text)> = [("unit", "L"), ("note", "7"), ("", "")]
  var columns = needed + List.filled_by(rng.below(5), _ => (spare + needed + spare)[rng.below(9)])
  rng.shuffle(edit columns)
  if rng.below(4) == 0 { _ = columns.pop() }
  header = columns.map(((name, _)) => [name, name.upper_ascii(), `" ` + name + ` "`][rng.below(3)])
  text = "{header.join(",")}\n{columns.map(((_, cell)) => cell).join(",")}\n"
  if needed.all(column => columns.count(other => other == column) == 1) {
    expect read_movements(text) == [Movement { time: Moment.epoch(), volume: 40, temperature: 15 }]
  } else {
    expect read_movements(text) fails Refusal { .. }
  }
}

test "a line with only spaces is blank, and later lines keep their numbers" {
  blank = each("\n", "\r\n", "  \n", " \t\r\n")
  text = "{blank}{dips_header}{blank}2027-01-05 06:00,7,15\n{blank}2027-01-06 06:00,8,15\n{blank} "
  expect read_dips(text).rows.map(dip => dip.depth) == [7, 8]
  expect read_dips(text).lines == [4, 6]
}

test "a file with only its header has no movements" {
  expect read_movements(movements_header).is_empty()
}

test "two identical rows are two movements" {
  expect read_movements(movements_header + "2027-01-05 06:00,40,15\n".repeat(2)).size == 2
}

test "a file that's empty, has no header or is of another kind is refused" {
  text = each("", "2027-01-05 06:00,40,15\n", dips_header)
  expect refusal_of(() => read_movements(text))
    == "the first line must name the columns time,liters,temperature_c"
}

table BadRow | row: Str                      | problem: Str {
  negative   | "2027-01-05 06:00,-1,15"      | "liters: must be from 0 to 1000000000"
  too_fine   | "2027-01-05 06:00,1.2345,15"  | "liters: must be a number with at most 3 decimal places"
  quoted     | `2027-01-05 06:00,"1,200",15` | "liters: must be a number with at most 3 decimal places"
  split      | "2027-01-05 06:00,1,200,15"   | "a row has a different number of cells than the header"
  kelvin     | "2027-01-05 06:00,1,288"      | "temperature_c: must be from -100 to 200"
  too_exact  | "2027-01-05 06:00,1,15.001"   | "temperature_c: must be a number with at most 2 decimal places"
  no_liters  | "2027-01-05 06:00,,15"        | "liters: is empty, but must be a number with at most 3 decimal places"
  no_clock   | "2027-01-05,1,15"             | "time: must be a date and time such as 2027-01-05 06:30"
}

test "one bad row refuses the file" {
  bad = each(BadRow.all)
  expect refusal_of(() => read_movements("{movements_header}2027-01-05 05:00,1,15\n{bad.row}\n"))
    == "{bad.problem}, on line 3"
}

test "a faulty cell is named by its column, however the heading is typed" {
  expect refusal_of(() => read_table("depth_mm, Liters\t\n0,-1\n"))
    == "liters: must be from 0 to 1000000000, on line 2"
}

fn open_quote_on(line: Int) -> Text {
  "a quote isn't closed, on line {line} (a row has to be one line)"
}

test "a quote that's never closed refuses the file, in the header or in the last row" {
  expect refusal_of(() => read_table("depth_mm,liters,\"by\n0,0,\n5,9,\n")) == open_quote_on(1)
  expect refusal_of(() => read_table("depth_mm,liters,by\n0,0,\n5,9,\n6,10,\"\n"))
    == open_quote_on(4)
}

test "ditto marks can't make a row disappear" {
  text = """
    time,liters,temperature_c,by
    2027-01-04 16:00,100,15,Ann
    2027-01-04 17:00,100,15,"
    2027-01-04 18:00,100,15,"
    """
  expect refusal_of(() => read_movements(text)) == open_quote_on(3)
}

test "a note can have a row's worth of commas, but no line break" {
  start = "time,liters,temperature_c,note\n2027-01-04 16:00,100,15,"
  expect read_movements("{start}\"a,b,c,d\"").size == 1
  note = each("a,b,\nc", "a,b,\nc,d", "paid\r\nin cash", "a\n\nb", "a\"\"\nb", "\n")
  expect refusal_of(() => read_movements("{start}\"{note}\"")) == open_quote_on(2)
}

test "a heading can't have a line break either" {
  text =
    each("\ntime,liters,temperature_c,\"driver's\nnote\"\n", "\n\"the\nday\",{movements_header}")
  expect refusal_of(() => read_movements(text)) == open_quote_on(2)
}

// A log has the columns of every kind of file. Its nth row has n mm and n liters.
const log_columns = "time,depth_mm,liters,temperature_c"
const log_header = "{log_columns},by,note"

fn log_cells(n: Int) -> Text { "2027-01-05 06:00,{n},{n},15" }

type FileKind = table | dips | movements

// Returns the n of each row that's read from a log, or else the refusal, as "1 2 3" or a message.
fn read_log(kind: FileKind, text: Str) -> Text {
  thousandths = {
    match kind {
      :table => read_table(text).entries.map(entry => entry.depth.units)
      :dips => read_dips(text).rows.map(dip => dip.depth.units)
      :movements => read_movements(text).map(movement => movement.volume.units)
    }
  } catch refusal {
    return refusal.message
  }

  thousandths.map(units => "{units / 1000}").join(" ")
}

// What a spare cell may hold. A row is whole if all of its spare cells are sound.
table Spare | cell: Str?           | is_sound: Bool {
  word      | "Ann"                | true
  empty     | ""                   | true
  quoted    | `""`                 | true
  commas    | `"A, B, C, D, E, F"` | true
  doubled   | `"2"" hose"`         | true
  one_quote | `""""`               | true
  left_off  | none                 | false
  ditto     | `"`                  | false
  opened    | `"big`               | false
  closed    | `2"`                 | false
  two_lines | "\"two\r\nlines\""   | false
}

// A log with spare columns. Each in turn is inserted at its place, among the columns so far.
data SpareLog { headings: List<Text>, places: List<Int>, rows: List<List<Spare>> }

fn SpareLog.line(self, needed: Str, spares: [Str?]) -> Text {
  var cells: List<Str?> = []
  for cell in needed.split(',') { cells.push(cell) }
  for index, spare in spares { cells.insert(@places[index], spare) }
  cells.filter_map(cell => cell).join(",")
}

fn SpareLog.csv(self, line_end: Str) -> Text {
  var text = @line(log_columns, @headings.map(heading => some(heading[..])))
  for index, row in @rows {
    text.add(line_end + @line(log_cells(index + 1), row.map(spare => spare.cell)))
  }

  text
}

// Every row has to be read, or else the first that isn't whole has to be named.
fn SpareLog.check(self, kind: FileKind, line_end: Str) {
  found = read_log(kind, @csv(line_end))
  if @rows.find_where(row => row.any(spare => not spare.is_sound)) is some(index) {
    expect found.contains(", on line {1 + (index + 1) * line_end.count("\n")}")
  } else {
    expect found == List.filled_by(@rows.size, index => "{index + 1}").join(" ")
  }
}

fn draw_log(edit rng: random.Rng, headings: [Text], row_count: Int, spares: [Spare]) -> SpareLog {
  places = List.filled_by(headings.size, index => rng.below(5 + index))
  rows = List.filled_by(row_count, _ => headings.map(_ => spares[rng.below(spares.size)]))
  SpareLog { headings, places, rows }
}

// It takes two ditto marks to join two rows, so they're drawn more often.
const rich_in_dittos: List<Spare> = Spare.all[..] + List.filled(3, Spare.ditto)

const line_ends: List<Text> = ["\n", "\r\n", "\n \n"]

test "however two rows end, each is read from its own line, or the first that can't be is named" {
  kind = each(FileKind.all)
  line_end = each(line_ends)
  ends: List<List<Spare>> = Spare.all.flat_map(by => Spare.all.map(note => [by, note]))
  var rng = random.new(1)
  for second in ends {
    for third in ends {
      rows: List<List<Spare>> = [[:word, :word], second, third, ends[rng.below(ends.size)]]
      SpareLog { headings: ["by", "note"], places: [4, 5], rows }.check(kind, line_end)
    }
  }
}

test "the same holds wherever the spare columns are, and sound ones are ignored" (seed: u64) {
  var rng = random.new(seed)
  headings: List<Text> = ["by", `"driver's, note"`, ""]
  for spares in [Spare.all.filter(spare => spare.is_sound), rich_in_dittos] {
    for columns in 1..=3 {
      for rows in 1..=4 {
        log = draw_log(edit rng, headings[..columns], rows, spares)
        log.check(:movements, line_ends[rng.below(3)])
      }
    }
  }
}

test "a heading that opens a quote is named, whichever row would close it" (seed: u64) {
  var rng = random.new(seed)
  for rows in 1..=4 {
    log = draw_log(edit rng, [`"by`], rows, rich_in_dittos)
    expect read_log(:movements, log.csv("\n")) == open_quote_on(1)
  }
}

// What a line end may have turned into.
const lost_line_ends: List<Text> = ["", " ", "\t", ",", ";", "\r", "\u{85}", "\u{2028}", `\n`]

test "whichever line ends a file has lost, it's refused, and never read short" (seed: u64) {
  var rng = random.new(seed)
  var columns: List<Int> = [0, 1, 2, 3, 4, 5]
  rng.shuffle(edit columns)
  quote = ["", `"`][rng.below(2)]
  clock = [" 06:00", "T06:00", " 06:00:30", "T06:00:30.250"][rng.below(4)]
  rows = List.filled_by(1 + rng.below(4), i => "{log_cells(i + 1)},Ann,".replace(" 06:00", clock))
  lines = ([Text(log_header)] + rows).map(line => {
    cells = line.split(',').list()
    columns.map(column => quote + cells[column] + quote).join(",")
  })

  expect read_movements(lines.join("\n")).size == rows.size
  for lost in lost_line_ends {
    var ends = List.filled_by(rows.size, _ => if rng.below(3) == 0 { Text("\n") } else { lost })
    ends[rng.below(rows.size)] = lost
    var text = copy lines[0]
    for index, end in ends { text.add(end + lines[index + 1]) }
    expect read_table(text) fails Refusal { .. }
    expect read_dips(text) fails Refusal { .. }
    expect read_movements(text) fails Refusal { .. }
  }
}

const may_be_joined = "the first line holds a date and time, so a row may be joined to it"

test "a date and time in the first line refuses any kind of file, even one with rows" {
  heading = each("2027-01-04 10:00", `"at 2027-01-04T10:00:30, or so"`, "2027-01-04 10:00,liters")
  text = " \n{log_header},{heading}\n{log_cells(1)},,,\n{log_cells(2)},,,\n"
  expect read_log(each(FileKind.all), text) == "{may_be_joined}, on line 2"
}

test "a first line that lacks a column says so, even if it holds a date and time" {
  expect refusal_of(() => read_movements("time,liters,temperature_c2027-01-04 10:00,1000,15\n"))
    == "the first line must name the columns time,liters,temperature_c"
}

test "a first line with a date and time that isn't valid CSV is told of both faults" {
  expect read_log(:movements, "{log_header},\"pump {log_cells(1)}")
    == "{may_be_joined}, and {open_quote_on(1)}"
  expect read_log(:movements, "{log_header}\r{log_cells(1)},,\r")
    .starts_with("{may_be_joined}, and a CR isn't followed by an LF, on line 1")
}

test "a space outside a cell's quotes refuses the file" {
  expect refusal_of(() => read_movements(movements_header + `2027-01-05 06:00, "1",15`))
    .starts_with("an unquoted cell contains a quote, on line 2")
}

test "a damaged file is read or refused, and never panics" (position: u16, new_byte: u8?) {
  var bytes = copy "time,depth_mm,liters,temperature_c\n2027-01-05 06:00,0,0,1\n2027-01-06T06:00:01,9.5,70,-2\n".bytes
  index = Int(position) % bytes.size
  if new_byte is some(byte) { bytes[index] = byte } else { bytes.truncate(index) }
  text = bytes.utf8_lossy()
  _ = refusal_of(() => read_table(text))
  _ = refusal_of(() => read_dips(text))
  _ = refusal_of(() => read_movements(text))
}
