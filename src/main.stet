// tankdip: reconciles a fuel tank's dips with its deliveries and sales. README.md has the details.
import cli
import io
import system
import ./correction { Correction }
import ./csv_rows { Numbered }
import ./curve { Curve }
import ./layout
import ./problems
import ./readings
import ./records
import ./refusal { Refusal }
import ./report { Report }
import ./tank { Dip, Movement, Tank, Tolerances }
import ./units {
  DipstickTolerance, Expansion, MeterTolerance, ReferenceTemperature, TableTolerance,
  ThermometerTolerance,
}

// Compares a fuel tank's dips with its deliveries and sales, and flags each period whose loss is
// more than the instruments can explain. Exits with 1 if it flags a leak.
data Options {
  table_file: cli.File,                  // CSV with the columns depth_mm,liters
  dips_file: cli.File,                   // CSV with the columns time,depth_mm,temperature_c
  deliveries_file: cli.File,             // CSV with the columns time,liters,temperature_c
  sales_file: cli.File,                  // CSV with the columns time,liters,temperature_c
  expansion: Expansion,                  // the fuel's expansion for each °C, such as 0.00084
  reference: ReferenceTemperature = 15,  // the temperature that liters are corrected to
  dipstick: DipstickTolerance,           // the most that a dip can be off by
  thermometer: ThermometerTolerance,     // the most that a temperature can be off by
  delivery_meter: MeterTolerance,        // the most that a delivery can be off by
  sales_meter: MeterTolerance,           // the most that a sale can be off by
  table_tolerance: TableTolerance = 0,   // the most that the table's curve can be off by
  slow_leaks: Bool,                      // also search runs of periods for slow leaks and gains
}

Options is cli.Cli {
  table_file as "--table FILE",
  dips_file as "--dips FILE",
  deliveries_file as "--deliveries FILE",
  sales_file as "--sales FILE",
  expansion as "--expansion FRACTION",
  reference as "--reference CELSIUS",
  dipstick as "--dipstick MM",
  thermometer as "--thermometer CELSIUS",
  delivery_meter as "--delivery-meter PERCENT",
  sales_meter as "--sales-meter PERCENT",
  table_tolerance as "--table-tolerance LITERS",
  slow_leaks as "--slow-leaks"
}

table Outcome | exit_code: u8 {
  no_leak     | 0
  leak        | 1
  refused     | 2
  output_lost | 3
}

fn Options.correction(self) -> Correction {
  Correction { expansion: @expansion, reference: @reference }
}

fn Options.tolerances(self) -> Tolerances {
  Tolerances {
    table: @table_tolerance,
    dipstick: @dipstick,
    thermometer: @thermometer,
    delivery_meter: @delivery_meter,
    sales_meter: @sales_meter,
  }
}

fn refusal_in(file: cli.File, refusal: Refusal) -> Refusal {
  Refusal { message: "{file}: {refusal}" }
}

fn load<T: Owned>(file: cli.File, parse: fn(Str) -> T fails Refusal) -> T {
  text = io.read_text(file.path()) catch e { fail Refusal { message: "{e.unquoted()}" } }
  parse(text) catch refusal { fail refusal_in(file, refusal) }
}

fn reconcile_files(options: Options) -> Report {
  claim if succeeds {
    any Report.new(_, _, _, _, _) returned report { report == result }
  }

  claim before Report.new(tank, _, _, _, searches_runs) {
    tank.correction.expansion == options.expansion
      and tank.correction.reference == options.reference
      and tank.tolerances.table == options.table_tolerance
      and tank.tolerances.dipstick == options.dipstick
      and tank.tolerances.thermometer == options.thermometer
      and tank.tolerances.delivery_meter == options.delivery_meter
      and tank.tolerances.sales_meter == options.sales_meter
      and searches_runs == options.slow_leaks
  }

  // Each file is used for what its option says, and none is done without.
  claim before Report.new(tank, dips, deliveries, sales, _) {
    (any load<Curve>(file, _) returned curve { file == options.table_file and curve == tank.curve })
      and (any load<Numbered<Dip>>(file, _) returned found {
        file == options.dips_file and any readings.mean_dips(used, rows) returned means {
          used == tank and rows == found.rows and means == dips
        }
      })
      and (any load<List<Movement>>(file, _) returned found {
        file == options.deliveries_file and found == deliveries
      })
      and (any load<List<Movement>>(file, _) returned found {
        file == options.sales_file and found == sales
      })
  }

  // No row of a file that's named twice counts as both a delivery and a sale, which would cancel.
  claim before Report.new(_, _, deliveries, sales, _) {
    if options.deliveries_file.text() == options.sales_file.text() {
      deliveries.is_empty() and sales.is_empty()
    }
  }

  curve = load(options.table_file, records.read_table)
  written = load(options.dips_file, records.read_dips)
  deliveries = load(options.deliveries_file, records.read_movements)
  sales = load(options.sales_file, records.read_movements)
  if options.deliveries_file.text() == options.sales_file.text()
      and deliveries.size + sales.size > 0 {
    message = "one file can't be both the deliveries and the sales, unless it has no rows"
    fail refusal_in(options.sales_file, Refusal { message })
  }

  tank = Tank { curve, correction: options.correction(), tolerances: options.tolerances() }
  dips = readings.mean_dips(tank, written.rows) catch problem {
    fail refusal_in(options.dips_file, problems.dip_refusal(written, curve, problem))
  }

  Report(tank, dips, deliveries, sales, options.slow_leaks)
}

// Prints the message on standard error, with any control characters escaped.
fn stop(outcome: Outcome, message: Str) -> u8 {
  io.report(outcome.exit_code, "tankdip: {system.unquoted_line(message)}")
}

fn main() -> u8 {
  // A script can trust the exit code: 1 means a leak, and 0 means a report that has none.
  claim if result == 1 {
    any reconcile_files(_) returned report { report.has_leak() }
  }

  claim if result == 0 {
    any reconcile_files(_) returned report { not report.has_leak() }
  }

  claim every reconcile_files(_) returned report {
    if io.with_stdout failed _ {
      result == 3
    } else {
      result == Int(report.has_leak()) and io.printed() == layout.render(report).bytes
    }
  }

  claim if reconcile_files failed _ { result == 2 and io.printed() == [] }

  // Keeping just the last of two sales files would make the first one's sales look like a leak.
  options = cli.read<Options>("tankdip", reject_repeats: true) catch e { return cli.report(e) }
  report = reconcile_files(options) catch refusal { return stop(:refused, refusal.message) }
  io.with_stdout(print => print(layout.render(report))) catch e {
    return stop(:output_lost, "the report is incomplete: {e}")
  }

  outcome: Outcome = if report.has_leak() { :leak } else { :no_leak }
  outcome.exit_code
}
