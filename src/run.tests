import ./fixtures { dip, movement, perfect, upright_tank }
import ./period { RoundedLiters }
import ./reconcile
import ./tank { Tolerances }
import ./units { Millimeters, Volume }

// Each day has one delivery and one sale, each good to 1%, and each dip is good to 10 liters.
fn days(depths: [Int], delivered: Volume, sold: Volume) -> List<Period> {
  reconcile.periods(
    upright_tank(Tolerances { ..perfect, dipstick: 1, delivery_meter: 1, sales_meter: 1 }),
    List.filled_by(depths.size, day => dip(Millimeters(depths[day]), at: 24h * day)),
    List.filled_by(depths.size, day => movement(delivered, at: 24h * day)),
    List.filled_by(depths.size, day => movement(sold, at: 24h * day)),
  )
}

test "a run of one period has that period's figures" {
  periods = days([900, 870, 835], 200, 500)
  expect Run { first: 1, last: 1 }.total(periods) == periods[1]
}

test "a run's uncertainty counts every meter reading, but only its first and last dips" {
  periods = days([900, 869, 838, 806, 775, 700], 200, 500)
  total = Run { first: 1, last: 3 }.total(periods)
  expect total.from == periods[1].from and total.to == periods[3].to
  expect total.delivered == Figure { liters: 600, uncertainty: 6 }
  expect total.sold == Figure { liters: 1500, uncertainty: 15 }
  expect total.loss() == 40 and total.uncertainty() == 41
}

test "a run adds up its periods' figures after they're rounded" {
  total = Run { first: 0, last: 2 }.total(days([900, 900, 900, 900], 0.06, 0.04))
  expect total.delivered == Figure { liters: 0.3, uncertainty: 0.3 }
  expect total.sold == Figure { liters: 0, uncertainty: 0.3 }
}

fn rate(loss: RoundedLiters, elapsed: Duration) -> Text {
  idle = days([900, 900], 0, 0)[0]
  delivered = Figure { liters: loss, uncertainty: 0 }
  "{loss_per_day(Period { ..idle, to: idle.from + elapsed, delivered })}"
}

test "the loss per day goes by the time between the dips" {
  expect rate(198.2, 86h) == "55.3" and rate(-5, 1h) == "-120.0"
}

test "a half in the loss per day goes up, for a gain too" {
  expect rate(20.1, 48h) == "10.1" and rate(20.1, 48h + 1ms) == "10.0"
  expect rate(-20.1, 48h) == "-10.0" and rate(-20.1, 48h - 1ms) == "-10.1"
}

test "a gain of under a liter a day keeps its sign, unless it rounds to nothing" {
  expect rate(-0.1, 24h) == "-0.1" and rate(-0.1, 48h) == "0.0"
}

test "a huge loss in two milliseconds has a rate" {
  expect rate(100_000_000_000, 2ms) == "4320000000000000000.0"
}
