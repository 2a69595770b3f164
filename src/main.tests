// These tests run the real main on a simulated machine.
import server/scenarios { CommandResult, run_command, start_command, write_file }
import ./command/setup { first_finding }

const files = "--table table.csv --dips dips.csv --deliveries deliveries.csv --sales sales.csv"
const tolerances = "--dipstick 1 --thermometer 0.1 --delivery-meter 0.5 --sales-meter 0.2"
const arguments = "{files} --expansion 0.001 {tolerances}"

// Runs a test's commands beside the files of a tank that holds 10 liters for each millimeter.
fn with_depot(scene: fn()) {
  scenarios.run(
    main,
    autostart: false,
    files: [
      ("table.csv", "depth_mm,liters\n100,1000\n3000,30000\n"),
      (
        "dips.csv",
        "time,depth_mm,temperature_c\n2027-01-04 06:00,1000,15\n2027-01-05 06:00,1200,15\n",
      ),
      ("deliveries.csv", "time,liters,temperature_c\n2027-01-04 09:00,5000,15\n"),
      ("sales.csv", "time,liters,temperature_c\n2027-01-04 18:00,3000,15\n"),
    ],
    scene,
  )
}

fn write_dips(rows: Str) {
  write_file("dips.csv", "time,depth_mm,temperature_c\n{rows}")
}

test "a tank that balances exits with 0" with scenarios {
  // The uncertainties are 11.1, 25.6, 6.4 and 11.3, each rounded up.
  report = """
    Liters at 15 °C

    From              To                Opening  Delivered    Sold  Closing  Loss  Uncertainty  Verdict
    2027-01-04 06:00  2027-01-05 06:00  10000.0     5000.0  3000.0  12000.0   0.0         54.4  ok

    No leak flagged in 1 period.

    """
  with_depot(() => {
    expect run_command(arguments) == CommandResult { stdout: report }
  })
}

test "a leak exits with 1, and a gain doesn't" with scenarios {
  with_depot(() => {
    write_dips("2027-01-04 06:00,1000,15\n2027-01-05 06:00,1190,15\n")
    leak = run_command(arguments)
    expect leak.exit_code == 1 and first_finding(leak) == "100.0 54.3 LEAK"

    write_dips("2027-01-04 06:00,1000,15\n2027-01-05 06:00,1210,15\n")
    gain = run_command(arguments)
    expect gain.exit_code == 0 and first_finding(gain) == "-100.0 54.4 GAIN"
  })
}

test "a cold night raises no alarm, though it would without the correction" with scenarios {
  with_depot(() => {
    write_dips("2027-01-04 19:00,2020,25\n2027-01-05 06:00,1980,5\n")
    expect first_finding(run_command(arguments)) == "0.0 24.1 ok"
    expect first_finding(run_command("{files} --expansion 0 {tolerances}")) == "400.0 20.0 LEAK"
  })
}

test "the reference temperature can be chosen" with scenarios {
  with_depot(() => {
    report = run_command("{arguments} --reference 20").stdout
    expect report.starts_with("Liters at 20 °C\n") and report.contains(" 10050.0 ")
  })
}

test "the report says how many deliveries and sales fall outside every period" with scenarios {
  with_depot(() => {
    write_dips("2027-01-04 10:00,1500,15\n2027-01-05 06:00,1200,15\n")
    result = run_command(arguments)
    expect result.exit_code == 0
    expect result.stdout.lines().last()
      == "Not counted, because they fall outside every period: 1 delivery and 0 sales."
  })
}

test "no tolerance is assumed, and an expansion in percent is refused" with scenarios {
  with_depot(() => {
    missing = run_command(arguments.replace("--dipstick 1 ", ""))
    expect missing.exit_code == 2 and missing.stderr.contains("--dipstick")

    percent = run_command("{files} --expansion 0.084 {tolerances}")
    expect percent.exit_code == 2 and percent.stderr.contains("must be from 0 to 0.004")
  })
}

// Each has a value at the end of its range, one just past it, and one with a place too many.
table Limit      | option: Str         | furthest: Str | too_far: Str  | too_fine: Str {
  expansion      | "--expansion"       | "0.004"       | "0.0040001"   | "0.00084001"
  reference      | "--reference"       | "50"          | "50.01"       | "15.001"
  dipstick       | "--dipstick"        | "100000"      | "100000.001"  | "1.0001"
  thermometer    | "--thermometer"     | "20"          | "20.01"       | "0.101"
  delivery_meter | "--delivery-meter"  | "100"         | "100.001"     | "0.5001"
  sales_meter    | "--sales-meter"     | "100"         | "100.001"     | "0.2001"
  strapping      | "--table-tolerance" | "1000000"     | "1000000.001" | "30.0001"
}

fn run_with(changed: Limit, value: Str) -> CommandResult {
  options = Limit.all.map(limit => "{limit.option}={if limit == changed { value } else { "0" }}")
  run_command("{files} {options.join(" ")}")
}

test "an option that's negative, too large or too fine is refused, and never rounded"
    with scenarios {
  limit = each(Limit.all)
  with_depot(() => {
    expect run_with(limit, limit.furthest).exit_code == 0
    for value in ["-0.01", limit.too_far, limit.too_fine] {
      result = run_with(limit, value)
      expect result.exit_code == 2 and result.stdout == "" and result.stderr.contains(limit.option)
    }
  })
}

test "an option that's given twice is refused, so that neither value is dropped" with scenarios {
  again = each(
    ["--sales sales.csv", "--deliveries deliveries.csv", "--dips dips.csv", "--table table.csv"]
      + Limit.all.map(limit => "{limit.option} 0")
  )
  with_depot(() => {
    result = run_command("{arguments} --reference 15 --table-tolerance 0 {again}")
    expect result.exit_code == 2 and result.stdout == ""
    expect result.stderr.contains(again.cut(' ').0)
  })
}

test "a reader that goes away ends the tool with 141" with scenarios {
  with_depot(() => {
    process = start_command(arguments)
    process.close_output()
    expect process.wait_for_exit(1m) == 141
  })
}
