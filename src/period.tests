import ./fixtures { cylinder_volume, dip, movement, perfect, strapped_cylinder, upright_tank }
import ./tank { Tolerances }
import ./units { Depth, Millimeters }

// A period with no deliveries or sales, at the reference temperature. Each dip is good to 10
// liters.
fn idle(opening: Depth, closing: Depth) -> Period {
  tank = upright_tank(Tolerances { ..perfect, dipstick: 1 })
  Period(tank, dip(opening, 15), [], [], dip(closing, 15))
}

test "a loss has to exceed the uncertainty to be a leak, so a tie isn't one" {
  expect idle(1000, 998).loss() == 20 and idle(1000, 998).uncertainty() == 20
  expect idle(1000, 998).verdict() == :ok
  expect idle(1000, 997.99).verdict() == :leak
}

test "a gain that the uncertainty can't explain has its own verdict" {
  expect idle(1000, 1002).verdict() == :ok
  expect idle(1000, 1002.01).verdict() == :gain
}

test "fuel that shrinks on a cold night raises no alarm" {
  // 20,200 liters at 25 degrees are 19,800 at 5 degrees.
  night = Period(upright_tank(perfect), dip(2020, 25), [], [], dip(1980, 5))
  expect night.loss() == 0 and night.verdict() == :ok
}

test "fuel that swells on a warm day doesn't hide a leak" {
  day = Period(upright_tank(perfect), dip(1980, 5), [], [], dip(1980, 25))
  expect day.loss() == 396 and day.verdict() == :leak
}

test "deliveries and sales are corrected, and each has its own meter" {
  period = Period(
    upright_tank(Tolerances { ..perfect, delivery_meter: 0.5, sales_meter: 0.2 }),
    dip(1000, 15),
    [movement(5000, 25)],
    [movement(1000, 15), movement(2000, 5)],
    dip(1190, 15),
  )
  expect period.delivered == Figure { liters: 4950, uncertainty: 24.8 }
  expect period.sold == Figure { liters: 3020, uncertainty: 6.1 }
  expect period.loss() == 30 and period.uncertainty() == 30.9
}

test "small sales are added up before they're rounded" {
  sales = List.filled(1000, movement(0.04, 15))
  period = Period(upright_tank(perfect), dip(1000, 15), [], sales, dip(996, 15))
  expect period.sold == Figure { liters: 40, uncertainty: 0 }
}

test "rounding alone can't raise an alarm" {
  // The opening stock rounds up, and the sale and the closing stock both round down.
  period =
    Period(upright_tank(perfect), dip(100.006, 15), [], [movement(0.03, 15)], dip(100.003, 15))
  expect period.loss() == 0.1 and period.verdict() == :ok
}

test "fuel that swells on a warm day isn't a gain" {
  day = Period(upright_tank(perfect), dip(1980, 5), [], [], dip(2020, 25))
  expect day.loss() == 0 and day.verdict() == :ok
}

// The volumes come from the tank's shape, so this shares nothing with the curve or the claims.
test "a round tank that neither lost nor gained raises no alarm, however coarse its table" {
  curve = strapped_cylinder(each(100, 250, 400, 1000, 2000))
  misses =
    List.filled_by(2001, mm => (curve.volume_at(Millimeters(mm)) - cylinder_volume(mm)).abs())
  largest_miss = misses.max() else panic("there are 2,001")
  tank = Tank { ..upright_tank(Tolerances { ..perfect, table: largest_miss, dipstick: 2 }), curve }
  for low in 2..1998 by 37 {
    for high in low..1998 by 37 {
      moved = [movement(cylinder_volume(high) - cylinder_volume(low), 15)]
      for error in [-2, 0, 2] {
        shallow = dip(Millimeters(low + error), 15)
        deep = dip(Millimeters(high - error), 15)
        expect Period(tank, shallow, moved, [], deep).verdict() == :ok
        expect Period(tank, deep, [], moved, shallow).verdict() == :ok
      }
    }
  }
}
