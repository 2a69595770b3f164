import ./fixtures { curve_through, dip, movement, perfect, upright_tank }

fn give_or_take(amount: Liters, uncertainty: Liters) -> Estimate {
  Estimate {
    amount: i128(amount.units) * 1_000_000_000,
    uncertainty: i128(uncertainty.units) * 1_000_000_000,
  }
}

test "perfect instruments leave no uncertainty" {
  expect upright_tank(perfect).stock(dip(1000, 25)) == give_or_take(9900, 0)
  expect upright_tank(perfect).metered(movement(1000, 5), 0) == give_or_take(1010, 0)
}

test "the errors of the dipstick and the thermometer add up" {
  dipstick = Tolerances { ..perfect, dipstick: 2 }
  thermometer = Tolerances { ..perfect, thermometer: 0.5 }
  both = Tolerances { ..dipstick, thermometer: 0.5 }
  expect upright_tank(dipstick).stock(dip(1000, 15)) == give_or_take(10_000, 20)
  expect upright_tank(thermometer).stock(dip(1000, 15)) == give_or_take(10_000, 5)
  expect upright_tank(both).stock(dip(1000, 15)) == give_or_take(10_000, 25.01)
}

test "the dipstick's error counts for more where the tank is wider" {
  cone = Tank {
    ..upright_tank(Tolerances { ..perfect, dipstick: 1 }),
    curve: curve_through([(0, 0), (100, 30_000), (200, 120_000)]),
  }

  expect cone.stock(dip(10, 15)) == give_or_take(300, 63)
  expect cone.stock(dip(150, 15)) == give_or_take(67_500, 903)
}

test "a dip at either end of the table keeps its uncertainty" {
  tank = upright_tank(Tolerances { ..perfect, dipstick: 2 })
  expect tank.stock(dip(0, 15)) == give_or_take(0, 20)
  expect tank.stock(dip(3000, 15)) == give_or_take(30_000, 20)
}

test "the errors of a meter and the thermometer add up" {
  tank = upright_tank(Tolerances { ..perfect, thermometer: 1 })
  expect tank.metered(movement(1000, 15), 0.5) == give_or_take(1000, 6.005)
}

test "a meter's error is rounded up to a milliliter" {
  expect upright_tank(perfect).metered(movement(0.01, 15), 0.5) == give_or_take(0.01, 0.001)
}
