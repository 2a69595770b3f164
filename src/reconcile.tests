import ./fixtures { dip_at, movement, perfect, upright_tank }
import ./units { Volume }

fn moved_at(hour: Int, volume: Volume) -> Movement {
  Movement { ..movement(volume, 15), time: Moment.epoch() + 1h * hour }
}

fn idle_periods(dips: [Dip]) -> List<Period> { periods(upright_tank(perfect), dips, [], []) }

test "each dip closes one period and opens the next" {
  found = idle_periods([dip_at(0, 300), dip_at(24, 300), dip_at(48, 290)])
  expect found.map(period => period.loss()) == [0, 100]
  expect found[0].to == found[1].from
}

test "a period may run from one end of the table to the other" {
  expect idle_periods([dip_at(0, 0), dip_at(1, 3000)]).size == 1
}

test "movements come in any order, and one at the time of a dip is before that dip" {
  dips = [dip_at(10, 5), dip_at(20, 5), dip_at(30, 5)]
  movements = [
    moved_at(31, 1),
    moved_at(30, 2),
    moved_at(20, 4),
    moved_at(21, 8),
    moved_at(10, 16),
    moved_at(11, 32),
    moved_at(11, 32),
  ]
  tank = upright_tank(perfect)
  expect periods(tank, dips, movements, []).map(period => period.delivered.liters) == [68, 10]
  expect periods(tank, dips, [], movements).map(period => period.sold.liters) == [68, 10]
  expect uncounted(dips, movements) == 2
}
