// What the command says of each period, and how it exits.
import server/scenarios { CommandResult, start_command }
import ./setup { Setup, dips_csv, first_finding, movements_csv, trading_day }

test "a tank that balances exits with 0" with scenarios {
  // The uncertainties are 11.1, 25.6, 6.4 and 11.3, each rounded up.
  report = """
    Liters at 15 °C

    From              To                Opening  Delivered    Sold  Closing  Loss  Uncertainty  Verdict
    2027-01-04 06:00  2027-01-05 06:00  10000.0     5000.0  3000.0  12000.0   0.0         54.4  ok

    No leak flagged in 1 period.

    """
  expect trading_day.run() == CommandResult { stdout: report }
}

fn dipped(rows: Str) -> Setup { Setup { ..trading_day, dips: dips_csv(rows) } }

test "a leak exits with 1, and a gain doesn't" with scenarios {
  leak = dipped("2027-01-04 06:00,1000,15\n2027-01-05 06:00,1190,15\n").run()
  expect leak.exit_code == 1 and first_finding(leak) == "100.0 54.3 LEAK"

  gain = dipped("2027-01-04 06:00,1000,15\n2027-01-05 06:00,1210,15\n").run()
  expect gain.exit_code == 0 and first_finding(gain) == "-100.0 54.4 GAIN"
}

test "a cold night raises no alarm, though it would without the correction" with scenarios {
  night = dipped("2027-01-04 19:00,2020,25\n2027-01-05 06:00,1980,5\n")
  expect first_finding(night.run()) == "0.0 24.1 ok"

  options = night.options.replace("--expansion 0.001", "--expansion 0")
  expect first_finding(Setup { ..night, options }.run()) == "400.0 20.0 LEAK"
}

test "the reference temperature can be chosen" with scenarios {
  report = trading_day.run("--reference 20").stdout
  expect report.starts_with("Liters at 20 °C\n") and report.contains(" 10050.0 ")
}

test "the report says how many deliveries and sales fall outside every period" with scenarios {
  result = dipped("2027-01-04 10:00,1500,15\n2027-01-05 06:00,1200,15\n").run()
  expect result.exit_code == 0
  expect result.stdout.lines().last()
    == "Not counted, because they fall outside every period: 1 delivery and 0 sales."
}

test "a movement at the very time of a dip counts as before it" with scenarios {
  result = Setup {
    dips: dips_csv("2027-01-04 20:00,2000,20\n2027-01-05 06:00,1863,0\n"),
    deliveries: movements_csv("2027-01-04 20:00,5000,20\n"),
    sales: movements_csv(
      "2027-01-05 06:00:01,300,20\n2027-01-05 06:00,1000,20\n2027-01-04 20:00,700,20\n"
    ),
    options: "--expansion 0.001 --dipstick 1 --thermometer 0 --delivery-meter 0.3 --sales-meter 0.5",
  }.run("--reference 20")

  report = """
    Liters at 20 °C

    From              To                Opening  Delivered    Sold  Closing  Loss  Uncertainty  Verdict
    2027-01-04 20:00  2027-01-05 06:00  20000.0        0.0  1000.0  19002.6  -2.6         25.2  ok

    No leak flagged in 1 period.
    Not counted, because they fall outside every period: 1 delivery and 2 sales.

    """
  expect result == CommandResult { stdout: report }
}

test "a temperature in Fahrenheit is in range, and can hide a leak" with scenarios {
  celsius = Setup { dips: dips_csv("2027-01-04 06:00,2000,15\n2027-01-04 20:00,1970,5\n") }
  fahrenheit = Setup { dips: dips_csv("2027-01-04 06:00,2000,59\n2027-01-04 20:00,1970,41\n") }
  expect celsius.run().exit_code == 1 and fahrenheit.run().exit_code == 0
}

test "a reader that goes away ends the tool with 141" with scenarios {
  trading_day.on_machine(arguments => {
    process = start_command(arguments)
    process.close_output()
    expect process.wait_for_exit(1m) == 141
  })
}
