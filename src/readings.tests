import ./fixtures { dip, perfect, upright_tank }
import ./tank { Tolerances }

fn means(readings: [Dip]) -> List<Dip> {
  mean_dips(upright_tank(Tolerances { ..perfect, dipstick: 2, thermometer: 0.5 }), readings)
}

test "it takes two different times to make a period" {
  expect means([]) fails :too_few
  expect means([dip(300)]) fails :too_few
  expect means([dip(5, at: 1h), dip(5, at: 1h)]) fails :too_few
}

test "a dip outside the table is refused, even if the mean at its time is inside" {
  expect means([dip(0), dip(3000, at: 1h)]).size == 2
  expect means([dip(0), dip(3000.001, at: 1h)]) fails :outside_table(1)
  expect means([dip(0), dip(2998, at: 1h), dip(3000.001, at: 1h)]) fails :outside_table(2)
}

test "dips that are out of order are refused, even if they go back to a time that has dips" {
  expect means([dip(5, at: 1h), dip(5, at: 3h), dip(5, at: 2h)]) fails :earlier(2)
  expect means([dip(5, at: 1h), dip(5, at: 1h), dip(5, at: 3h), dip(5, at: 1h)]) fails :earlier(3)
}

test "the dips at each time become their mean, and every one has the same weight" {
  expect means([
    dip(10, 4),
    dip(10, 4),
    dip(13, 4.9),
    dip(20, at: 1h),
    dip(31, at: 2h),
    dip(30, at: 2h),
  ]) == [dip(11, 4.3), dip(20, at: 1h), dip(30.5, at: 2h)]
}

test "a mean is rounded to the nearest, and halves go up" {
  expect mean([dip(5, 3.01), dip(5.001, 3.02)]) == dip(5.001, 3.02)
  expect mean([dip(0, -3.01), dip(0.001, -3.02)]) == dip(0.001, -3.01)
  expect mean([dip(5, 0), dip(5, -0.01)]) == dip(5, 0)
  expect mean([dip(5, -3), dip(5, -3.01), dip(5.001, -3.01)]) == dip(5, -3.01)
}

fn at_depths(depths: [Millimeters]) -> List<Dip> { means(depths.map(depth => dip(depth))) }

test "the first dip that disagrees with any earlier one is named, and not just with its neighbor" {
  expect at_depths([10, 12, 14, 14.001, 99]) fails :depth_disagrees(3)
  expect at_depths([12, 14, 12, 10, 9.999]) fails :depth_disagrees(4)
  temperatures: List<Degrees> = [0, 0.5, -0.5, 0, -0.51]
  expect means(temperatures.map(one => dip(5, one))) fails :temperature_disagrees(4)
}

test "with perfect instruments, only equal dips may share a time" {
  tank = upright_tank(perfect)
  start = [dip(9, 3), dip(5, at: 1h)]
  expect mean_dips(tank, start + [dip(5, at: 1h)]) == start
  expect mean_dips(tank, start + [dip(5.001, at: 1h)]) fails :depth_disagrees(2)
  expect mean_dips(tank, start + [dip(5, 15.01, at: 1h)]) fails :temperature_disagrees(2)
}

test "of several faults the first is named, and a dip that has two is said to disagree" {
  expect means([dip(3001), dip(300)]) fails :outside_table(0)
  expect means([dip(300), dip(3001)]) fails :depth_disagrees(1)
  expect means([dip(5, at: 1h), dip(50, at: 1h), dip(5)]) fails :depth_disagrees(1)
  expect means([dip(5, at: 1h), dip(5, at: 2h), dip(50, at: 1h)]) fails :earlier(2)
}
