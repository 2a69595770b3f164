import ./fixtures { dip, movement, perfect, upright_tank }

fn idle_periods(dips: [Dip]) -> List<Period> { periods(upright_tank(perfect), dips, [], []) }

test "each dip closes one period and opens the next" {
  found = idle_periods([dip(300), dip(300, at: 24h), dip(290, at: 48h)])
  expect found.map(period => period.loss()) == [0, 100]
  expect found[0].to == found[1].from
}

test "a period may run from one end of the table to the other" {
  expect idle_periods([dip(0), dip(3000, at: 1h)]).size == 1
}

test "movements come in any order, and one at the time of a dip is before that dip" {
  dips = [dip(5, at: 10h), dip(5, at: 20h), dip(5, at: 30h)]
  movements = [
    movement(1, at: 31h),
    movement(2, at: 30h),
    movement(4, at: 20h),
    movement(8, at: 21h),
    movement(16, at: 10h),
    movement(32, at: 11h),
    movement(32, at: 11h),
  ]
  tank = upright_tank(perfect)
  expect periods(tank, dips, movements, []).map(period => period.delivered.liters) == [68, 10]
  expect periods(tank, dips, [], movements).map(period => period.sold.liters) == [68, 10]
  expect uncounted(dips, movements) == 2
}
