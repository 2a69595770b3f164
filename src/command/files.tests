// Which files the command reads, and which it refuses.
import server/scenarios { CommandResult }
import ./setup {
  Setup, dips_csv, file_options, first_finding, movements_csv, refused, table_csv, trading_day,
}

test "a file that's missing or faulty is named" with scenarios {
  expect Setup { files: file_options.replace("sales.csv", "gone.csv") }.run()
    == refused("gone.csv: no such file or folder")
  expect Setup { sales: movements_csv("2027-01-04 18:00,-5,15\n") }.run()
    == refused("sales.csv: liters: must be from 0 to 1000000000, on line 2")
}

test "a table whose volume falls by a milliliter is refused at that line" with scenarios {
  expect Setup { table: table_csv("0,0\n\n1500,15000\n3000,14999.999\n") }.run()
    == refused("table.csv: a deeper entry can't hold less fuel, on line 5")
}

test "a file with nothing in it doesn't read as no sales" with scenarios {
  expect Setup { sales: "" }.run()
    == refused("sales.csv: the first line must name the columns time,liters,temperature_c")
}

const sales_for_both = file_options.replace("deliveries.csv", "sales.csv")

test "one file isn't accepted as both the deliveries and the sales" with scenarios {
  // It makes no difference if the row has no liters, or is outside every period.
  row = each("2027-01-04 18:00,1000,15\n", "2027-01-04 18:00,0,15\n", "2026-01-04 18:00,1000,15\n")
  expect Setup { files: sales_for_both, sales: movements_csv(row) }.run() == refused(
    "sales.csv: one file can't be both the deliveries and the sales, unless it has no rows"
  )
}

test "a file with only its first line may be both the deliveries and the sales" with scenarios {
  result = Setup {
    files: sales_for_both,
    dips: dips_csv("2027-01-04 06:00,900,15\n2027-01-05 06:00,899,15\n"),
    sales: movements_csv(each("", "\n \n")),
  }.run()

  expect result.exit_code == 0 and first_finding(result) == "10.0 47.6 ok"
}

test "a copy of the sales, or another path to them, is accepted as the deliveries" with scenarios {
  copied = Setup { ..trading_day, deliveries: trading_day.sales }
  renamed = Setup { ..trading_day, files: file_options.replace("deliveries.csv", "./sales.csv") }
  result = each(copied, renamed).run()
  expect result.exit_code == 0 and first_finding(result) == "-2000.0 44.2 GAIN"
}

test "one log may hold both the dips and the sales" with scenarios {
  result = Setup {
    ..trading_day,
    dips: "time,depth_mm,temperature_c,liters\n"
      + "2027-01-04 06:00,1000,15,0\n2027-01-05 06:00,1200,15,3000\n",
    files: file_options.replace("sales.csv", "dips.csv"),
  }.run()

  expect result.exit_code == 0 and first_finding(result) == "0.0 54.4 ok"
}

test "a spreadsheet's export is read, and its identical rows both count" with scenarios {
  dips = dips_csv("2027-01-04 06:00,2000,15\n2027-01-04 20:00,1900,15\n")
  sale = "C, 15 ,2027-01-04 10:00,L,500\r\n"
  sales = "\u{feff}Unit, Temperature_C ,TIME,unit,Liters\r\n{sale} \t\r\n{sale}"
  report = """
    Liters at 15 °C

    From              To                Opening  Delivered    Sold  Closing  Loss  Uncertainty  Verdict
    2027-01-04 06:00  2027-01-04 20:00  20000.0        0.0  1000.0  19000.0   0.0         59.5  ok

    No leak flagged in 1 period.

    """
  expect Setup { dips, sales }.run() == CommandResult { stdout: report }
}

test "a spare column may be named by a number or a date, and quoted cells on one line are read"
    with scenarios {
  dips = dips_csv("2027-01-04 06:00,2000,15\n2027-01-04 20:00,2200,15\n")
  deliveries = [
    "time,liters,temperature_c,2,checked 2027-01-04",
    `2027-01-04 09:00,1000,15,Ann,"Unit 4, Dock Road, Hull, HU1, gate 2"`,
    `2027-01-04 10:00,1000,15,"""",due 2027-01-04 09:30`,
    `2027-01-04 11:00,1000,15,"""","2"" hose"`,
  ].join("\n")
  report = """
    Liters at 15 °C

    From              To                Opening  Delivered  Sold  Closing    Loss  Uncertainty  Verdict
    2027-01-04 06:00  2027-01-04 20:00  20000.0     3000.0   0.0  22000.0  1000.0         68.1  LEAK

    Leak flagged in 1 of 1 period.

    """
  expect Setup { dips, deliveries }.run() == CommandResult { exit_code: 1, stdout: report }
}

fn refused_for_quote(file: Str, line: Int) -> CommandResult {
  refused("{file}: a quote isn't closed, on line {line} (a row has to be one line)")
}

test "ditto marks on a short row can't make the next delivery or sale disappear" with scenarios {
  movements = """
    time,liters,temperature_c,by,note
    2027-01-04 09:00,1000,15,Ann,first load
    2027-01-04 10:00,1000,15,"
    2027-01-04 11:00,1000,15,",late

    """
  dips = dips_csv("2027-01-04 06:00,2000,15\n2027-01-04 20:00,2200,15\n")
  expect Setup { dips, deliveries: movements }.run() == refused_for_quote("deliveries.csv", 3)
  expect Setup { dips, sales: movements }.run() == refused_for_quote("sales.csv", 3)
}

test "ditto marks on a short row can't make the next dip or table entry disappear" with scenarios {
  dips = """
    time,depth_mm,temperature_c,by,note
    2027-01-04 06:00,2000,15,Ann,calm

    2027-01-04 12:00,2000,15,"
    2027-01-04 20:00,1900,15,",late

    """
  entries = """
    depth_mm,liters,by,note
    0,0,"
    1500,14000,",dented
    3000,30000,Ann,full

    """
  expect Setup { dips }.run() == refused_for_quote("dips.csv", 4)
  expect Setup { table: entries }.run() == refused_for_quote("table.csv", 2)
}

fn refused_as_joined(file: Str, line: Int) -> CommandResult {
  refused(
    "{file}: the first line holds a date and time, so a row may be joined to it, on line {line}"
  )
}

test "a delivery that's appended to a first line with no line end isn't lost" with scenarios {
  deliveries = "time,liters,temperature_c,note2027-01-04 10:00,1000,15,Ann\n"
  expect Setup { deliveries }.run() == refused_as_joined("deliveries.csv", 1)
}

test "a joined row is told of ahead of a doubled column, but not of a missing one" with scenarios {
  doubled = "time,liters,temperature_c,liters,note2027-01-04 10:00,1000,15,1000,Ann\n"
  expect Setup { deliveries: doubled }.run() == refused_as_joined("deliveries.csv", 1)
  expect Setup { deliveries: "time,liters,temperature_c2027-01-04 10:00,1000,15\n" }.run()
    == refused("deliveries.csv: the first line must name the columns time,liters,temperature_c")
}

test "a file whose line ends have become spaces doesn't read as empty" with scenarios {
  dips = dips_csv("2027-01-04 06:00,2000,15\n2027-01-04 20:00,1800,15\n")
  sales = "\nliters,temperature_c,time,note 1000,15,2027-01-04T10:00:30,Ann"
    + " 1000,15,2027-01-04T11:00:30,Bob "
  expect Setup { dips, sales }.run() == refused_as_joined("sales.csv", 2)
}

test "a comma in a number goes unnoticed if the row leaves off a spare cell" with scenarios {
  start = "time,liters,temperature_c,note\n2027-01-04 10:00,"
  expect Setup { deliveries: "{start}1,000,15\n" }.run()
    == Setup { deliveries: "{start}1,0,\n" }.run()
  expect Setup { deliveries: "{start}1,000,15,\n" }.run()
    == refused("deliveries.csv: a row has a different number of cells than the header, on line 2")
}

test "a row is lost inside a line that's valid as one row" with scenarios {
  first = "2027-01-04 10:00,1000,15"
  second = "2027-01-04 11:00,1000,15"
  lone_cr = "time,liters,temperature_c,by\n{first},\"\r{second},\"\n"
  joined = "time,liters,temperature_c,by,note,pump\n{first},Ann{second}\n"
  expect Setup { deliveries: each(lone_cr, joined) }.run()
    == Setup { deliveries: movements_csv(first) }.run()
}
