// How every test of the whole command runs it: the real main, on a simulated machine.
import time
import server/scenarios { CommandResult, run_command }
import /src/depots { Depot }
import /src/main
import /src/tank { Movement }

pub const file_options =
  "--table table.csv --dips dips.csv --deliveries deliveries.csv --sales sales.csv"

pub const example_options =
  "--expansion 0.00084 --dipstick 2 --thermometer 0.5 --delivery-meter 0.3 --sales-meter 0.25"

pub const example_table: Str = embed "../../example/table.csv"

pub fn table_csv(rows: Str) -> Text { "depth_mm,liters\n{rows}" }
pub fn dips_csv(rows: Str) -> Text { "time,depth_mm,temperature_c\n{rows}" }
pub fn movements_csv(rows: Str) -> Text { "time,liters,temperature_c\n{rows}" }

// The four files' texts, and the command line. Unless a test says otherwise, the tank holds 10
// liters for each millimeter, and stands idle for a day.
pub data Setup {
  table: Text = table_csv("0,0\n3000,30000\n"),
  dips: Text = dips_csv("2027-01-04 06:00,2000,15\n2027-01-04 20:00,2000,15\n"),
  deliveries: Text = movements_csv(""),
  sales: Text = movements_csv(""),
  files: Text = file_options,
  options: Text = example_options,
}

// A day with a delivery and a sale, which balance.
pub const trading_day = Setup {
  dips: dips_csv("2027-01-04 06:00,1000,15\n2027-01-05 06:00,1200,15\n"),
  deliveries: movements_csv("2027-01-04 09:00,5000,15\n"),
  sales: movements_csv("2027-01-04 18:00,3000,15\n"),
  options: "--expansion 0.001 --dipstick 1 --thermometer 0.1"
    + " --delivery-meter 0.5 --sales-meter 0.2",
}

pub fn Setup.run(self, more_options: Str = "") -> CommandResult {
  var result = CommandResult {}
  @on_machine(arguments => { result = run_command("{arguments} {more_options}") })
  result
}

// Passes the command line to the scene, on a new machine that has the four files.
pub fn Setup.on_machine(self, scene: fn(Str)) {
  scenarios.run(
    main.main,
    autostart: false,
    files: [
      ("table.csv", @table),
      ("dips.csv", @dips),
      ("deliveries.csv", @deliveries),
      ("sales.csv", @sales),
    ],
    () => scene("{@files} {@options}"),
  )
}

pub fn Setup.of_depot(depot: Depot) -> Setup {
  entries = depot.tank.curve.entries.map(entry => "{entry.depth},{entry.volume}\n")
  dips = depot.dips.map(dip => "{stamp(dip.time)},{dip.depth},{dip.temperature}\n")
  correction = depot.tank.correction
  limits = depot.tank.tolerances
  Setup {
    table: table_csv(entries.join("")),
    dips: dips_csv(dips.join("")),
    deliveries: reordered_csv(depot.deliveries),
    sales: reordered_csv(depot.sales),
    options: "--expansion {correction.expansion} --reference {correction.reference}"
      + " --dipstick {limits.dipstick} --thermometer {limits.thermometer}"
      + " --delivery-meter {limits.delivery_meter} --sales-meter {limits.sales_meter}"
      + " --table-tolerance {limits.table}",
  }
}

// The columns aren't in the usual order.
fn reordered_csv(movements: [Movement]) -> Text {
  rows = movements.map(one => "{one.temperature},{stamp(one.time)},{one.volume}\n")
  "temperature_c,time,liters\n{rows.join("")}"
}

pub fn stamp(moment: Moment) -> Text { time.format(moment).trim_suffix("Z") }

pub fn refused(message: Str) -> CommandResult {
  CommandResult { exit_code: 2, stderr: "tankdip: {message}\n" }
}

// Returns the loss, the uncertainty and the verdict of a report's first period.
pub fn first_finding(result: CommandResult) -> Text {
  result.stdout.lines()[3].words().list().last_items(3).join(" ")
}
