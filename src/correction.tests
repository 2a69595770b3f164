const diesel = Correction { expansion: 0.00084, reference: 15 }

fn liters(count: Int) -> Picoliters { i128(count) * picoliters_per_liter }

test "a volume at the reference temperature is left alone" {
  expect diesel.apply(10_000, 15) == liters(10_000)
}

test "warm fuel counts for less, and cold fuel for more" {
  expect diesel.apply(10_000, 25) == liters(9_916)
  expect diesel.apply(10_000, -5) == liters(10_168)
}

test "the reference temperature is the user's" {
  expect Correction { ..diesel, reference: 20 }.apply(10_000, 25) == liters(9_958)
}

test "the harshest correction leaves some fuel" {
  expect Correction { expansion: 0.004, reference: 0 }.apply(100, 220) == liters(12)
}
