// A slow model of each period's figures and verdict, in exact integers, from README.md. It reads
// the program's curve, which has its own model, and shares no other code with the program.
import /src/depots { Depot, Scale, with_extra }
import /src/period { Figure, Period, RoundedLiters, Verdict }
import /src/report { Report }
import /src/tank { Dip, Movement, Tank }
import /src/units { Millimeters }

// These are in picoliters.
data Reading { amount: i128, uncertainty: i128 }
const tenth = 100_000_000_000

fn corrected(tank: Tank, milliliters: Int, hundredths: Int) -> i128 {
  warming = hundredths - tank.correction.reference.units
  i128(milliliters) * 1_000_000_000 - i128(milliliters) * tank.correction.expansion.units * warming
}

// Tries every pairing of a volume's errors with the thermometer's.
fn reading(tank: Tank, volume: Int, extremes: [Int], temperature: Int) -> Reading {
  amount = corrected(tank, volume, temperature)
  var uncertainty: i128 = 0
  for extreme in extremes {
    for sign in [-1, 1] {
      worst = corrected(tank, extreme, temperature + sign * tank.tolerances.thermometer.units)
      uncertainty = max(uncertainty, (worst - amount).abs())
    }
  }

  Reading { amount, uncertainty }
}

fn stock(tank: Tank, dip: Dip) -> Reading {
  entries = tank.curve.entries
  volumes = [-1, 0, 1].map(sign => {
    depth = dip.depth.units + sign * tank.tolerances.dipstick.units
    inside = depth.clamp(entries[0].depth.units, entries[entries.size - 1].depth.units)
    tank.curve.volume_at(Millimeters.units(inside)).units
  })

  slack = tank.tolerances.table.units
  lowered = volumes.map(volume => if volume > slack { volume - slack } else { 0 })
  raised = volumes.map(volume => volume + slack)
  reading(tank, volumes[1], lowered + raised, dip.temperature.units)
}

fn moved(tank: Tank, movements: [Movement], meter: Int, from: Moment, to: Moment) -> Reading {
  var total = Reading { amount: 0, uncertainty: 0 }
  for movement in movements {
    if movement.time <= from or movement.time > to { continue }
    volume = movement.volume.units
    error = volume * meter / 100_000 + Int(volume * meter % 100_000 > 0)
    one = reading(tank, volume, [volume - error, volume + error], movement.temperature.units)
    total.amount += one.amount
    total.uncertainty += one.uncertainty
  }

  total
}

// Widens the uncertainty a tenth at a time, until it reaches both ends of the reading's range.
fn figure(exact: Reading) -> Figure {
  liters = exact.amount / tenth + if exact.amount % tenth < tenth / 2 { 0 } else { 1 }
  var uncertainty = exact.uncertainty / tenth
  while (liters - uncertainty) * tenth > exact.amount - exact.uncertainty
      or (liters + uncertainty) * tenth < exact.amount + exact.uncertainty {
    uncertainty += 1
  }

  Figure {
    liters: RoundedLiters.units(Int(liters)),
    uncertainty: RoundedLiters.units(Int(uncertainty)),
  }
}

pub data Row { period: Period, loss: RoundedLiters, uncertainty: RoundedLiters, verdict: Verdict }

fn expected_row(depot: Depot, first: Dip, second: Dip) -> Row {
  tank = depot.tank
  from = first.time
  to = second.time
  opening = figure(stock(tank, first))
  delivered = figure(moved(tank, depot.deliveries, tank.tolerances.delivery_meter.units, from, to))
  sold = figure(moved(tank, depot.sales, tank.tolerances.sales_meter.units, from, to))
  closing = figure(stock(tank, second))
  loss = (opening.liters - closing.liters) - (sold.liters - delivered.liters)
  uncertainty = [opening, delivered, sold, closing].sum(one => one.uncertainty)
  Row {
    period: Period { from, to, opening, delivered, sold, closing },
    loss,
    uncertainty,
    verdict: if loss.abs() <= uncertainty { :ok } else if loss > 0 { :leak } else { :gain },
  }
}

pub fn expected_rows(depot: Depot) -> List<Row> {
  List.filled_by(depot.dips.size - 1, i => expected_row(depot, depot.dips[i], depot.dips[i + 1]))
}

pub fn left_out(rows: [Row], movements: [Movement]) -> Int {
  movements.count(movement => not rows.any(row => row.period.from < movement.time <= row.period.to))
}

// Compares all of the program's report with the model's, and returns the first period's verdict.
fn compare(depot: Depot) -> Verdict {
  report = Report(depot.tank, depot.dips, depot.deliveries, depot.sales)
  rows = expected_rows(depot)
  expect report.periods.map(found => Row {
    period: found,
    loss: found.loss(),
    uncertainty: found.uncertainty(),
    verdict: found.verdict(),
  }) == rows

  expect report.uncounted_deliveries == left_out(rows, depot.deliveries)
  expect report.uncounted_sales == left_out(rows, depot.sales)
  rows[0].verdict
}

test "every figure and verdict is exactly a plain model's" (scale: Scale, seed: u64) {
  _ = compare(depots.draw_depot(scale, seed))
}

// A drawn loss is seldom near its uncertainty, so this closes in on where the verdict changes.
test "the verdict changes at the same milliliter as the model's" (seed: u64, is_tiny: Bool) {
  var depot = depots.draw_depot(if is_tiny { :tiny } else { :usual }, seed)
  depot.dips.truncate(2)
  for alarm in [Verdict.gain, :leak] {
    var quiet = 1_000_000_000_000 * if alarm == :gain { 1 } else { -1 }, loud = -quiet
    expect compare(with_extra(depot, loud)) == alarm
    while (loud - quiet).abs() > 1 {
      middle = (loud + quiet) / 2
      if compare(with_extra(depot, middle)) == alarm { loud = middle } else { quiet = middle }
    }
  }
}
