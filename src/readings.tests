import ./fixtures { dip_at, perfect, upright_tank }

fn check(dips: [Dip]) { check_dips(upright_tank(perfect).curve, dips) }

test "it takes two dips to make a period" {
  expect check([]) fails :too_few
  expect check([dip_at(0, 300)]) fails :too_few
}

test "a dip outside the table is refused" {
  check([dip_at(0, 0), dip_at(1, 3000)])
  expect check([dip_at(0, 0), dip_at(1, 3000.001)]) fails :outside_table(1)
}

test "dips that are out of order, or at the same time, are refused" {
  expect check([dip_at(1, 5), dip_at(3, 5), dip_at(2, 5)]) fails :not_later(2)
  expect check([dip_at(1, 5), dip_at(1, 5)]) fails :not_later(1)
}
