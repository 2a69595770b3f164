// Which command lines are refused.
import server/scenarios { CommandResult }
import ./setup { Setup, example_options, trading_day }

test "no tolerance is assumed, and an expansion in percent is refused" with scenarios {
  missing = Setup { options: example_options.replace("--dipstick 2 ", "") }.run()
  expect missing.exit_code == 2 and missing.stderr.contains("--dipstick")

  percent = Setup { options: example_options.replace("0.00084", "0.084") }.run()
  expect percent.exit_code == 2 and percent.stderr.contains("must be from 0 to 0.004")
}

// Each has a value at the end of its range, one just past it, and one with a place too many.
table Limit       | option: Str         | furthest: Str | too_far: Str  | too_fine: Str {
  expansion       | "--expansion"       | "0.004"       | "0.0040001"   | "0.00084001"
  reference       | "--reference"       | "50"          | "50.01"       | "15.001"
  dipstick        | "--dipstick"        | "100000"      | "100000.001"  | "1.0001"
  thermometer     | "--thermometer"     | "20"          | "20.01"       | "0.101"
  delivery_meter  | "--delivery-meter"  | "100"         | "100.001"     | "0.5001"
  sales_meter     | "--sales-meter"     | "100"         | "100.001"     | "0.2001"
  table_tolerance | "--table-tolerance" | "1000000"     | "1000000.001" | "30.0001"
}

fn run_with(changed: Limit, value: Str) -> CommandResult {
  options = Limit.all.map(limit => "{limit.option}={if limit == changed { value } else { "0" }}")
  Setup { ..trading_day, options: options.join(" ") }.run()
}

test "an option that's negative, too large or too fine is refused, and never rounded"
    with scenarios {
  limit = each(Limit.all)
  expect run_with(limit, limit.furthest).exit_code == 0
  for value in ["-0.01", limit.too_far, limit.too_fine] {
    result = run_with(limit, value)
    expect result.exit_code == 2 and result.stdout == "" and result.stderr.contains(limit.option)
  }
}

test "an option that's given twice is refused, so that neither value is dropped" with scenarios {
  again = each(
    ["--sales sales.csv", "--deliveries deliveries.csv", "--dips dips.csv", "--table table.csv"]
      + Limit.all.map(limit => "{limit.option} 0")
  )
  result = Setup {}.run("--reference 15 --table-tolerance 0 {again}")
  expect result.exit_code == 2 and result.stdout == ""
  expect result.stderr.contains(again.cut(' ').0)
}
