// What the command says of each period, and how it exits.
import server/scenarios { CommandResult, start_command }
import ./setup { Setup, dips_csv, first_finding, trading_day }

test "a tank that balances exits with 0" with scenarios {
  // The uncertainties are 11.1, 25.6, 6.4 and 11.3, each rounded up.
  report = """
    Liters at 15 °C

    From              To                Opening  Delivered    Sold  Closing  Loss  Uncertainty  Verdict
    2027-01-04 06:00  2027-01-05 06:00  10000.0     5000.0  3000.0  12000.0   0.0         54.4  ok

    No leak flagged in 1 period.

    """
  expect trading_day.run() == CommandResult { stdout: report }
}

fn dipped(rows: Str) -> Setup { Setup { ..trading_day, dips: dips_csv(rows) } }

test "a leak exits with 1, and a gain doesn't" with scenarios {
  leak = dipped("2027-01-04 06:00,1000,15\n2027-01-05 06:00,1190,15\n").run()
  expect leak.exit_code == 1 and first_finding(leak) == "100.0 54.3 LEAK"

  gain = dipped("2027-01-04 06:00,1000,15\n2027-01-05 06:00,1210,15\n").run()
  expect gain.exit_code == 0 and first_finding(gain) == "-100.0 54.4 GAIN"
}

test "a cold night raises no alarm, though it would without the correction" with scenarios {
  night = dipped("2027-01-04 19:00,2020,25\n2027-01-05 06:00,1980,5\n")
  expect first_finding(night.run()) == "0.0 24.1 ok"

  options = night.options.replace("--expansion 0.001", "--expansion 0")
  expect first_finding(Setup { ..night, options }.run()) == "400.0 20.0 LEAK"
}

test "the reference temperature can be chosen" with scenarios {
  report = trading_day.run("--reference 20").stdout
  expect report.starts_with("Liters at 20 °C\n") and report.contains(" 10050.0 ")
}

test "the report says how many deliveries and sales fall outside every period" with scenarios {
  result = dipped("2027-01-04 10:00,1500,15\n2027-01-05 06:00,1200,15\n").run()
  expect result.exit_code == 0
  expect result.stdout.lines().last()
    == "Not counted, because they fall outside every period: 1 delivery and 0 sales."
}

test "a reader that goes away ends the tool with 141" with scenarios {
  trading_day.on_machine(arguments => {
    process = start_command(arguments)
    process.close_output()
    expect process.wait_for_exit(1m) == 141
  })
}
