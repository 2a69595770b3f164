// The three kinds of file: a strapping table, dips, and deliveries or sales.
import csv
import ./clock_time { ClockTime }
import ./csv_rows { Numbered, read_rows, row_count }
import ./curve { Curve, Entry }
import ./problems
import ./tank { Dip, Movement }
import ./units { Depth, Temperature, Volume }

data TableRow { depth_mm: Depth, liters: Volume }
data DipRow { time: ClockTime, depth_mm: Depth, temperature_c: Temperature }
data MovementRow { time: ClockTime, liters: Volume, temperature_c: Temperature }

TableRow is csv.Csv
DipRow is csv.Csv
MovementRow is csv.Csv

pub fn read_table(text: Str) -> Curve {
  claim if succeeds { result.entries.size == row_count(text.lines()) }

  found = read_rows<TableRow>(text.lines())
  entries = found.rows.map(row => Entry { depth: row.depth_mm, volume: row.liters })
  Curve(entries) catch problem { fail problems.table_refusal(found, problem) }
}

pub fn read_dips(text: Str) -> Numbered<Dip> {
  claim if succeeds { result.rows.size == row_count(text.lines()) }

  found = read_rows<DipRow>(text.lines())
  rows = found.rows.map(row => {
    Dip { time: row.time.moment, depth: row.depth_mm, temperature: row.temperature_c }
  })

  Numbered { rows, lines: found.lines }
}

pub fn read_movements(text: Str) -> List<Movement> {
  claim if succeeds { result.size == row_count(text.lines()) }

  read_rows<MovementRow>(text.lines()).rows.map(row => {
    Movement { time: row.time.moment, volume: row.liters, temperature: row.temperature_c }
  })
}
