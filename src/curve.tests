import math { pi }
import ./fixtures { curve_through, cylinder_liters, strapped_cylinder }
import ./units { Millimeters }

test "a table has two entries or more, each deeper and no emptier than the last" {
  expect curve_through([]) fails :too_short
  expect curve_through([(0, 0)]) fails :too_short
  expect curve_through([(0, 0), (5, 10), (5, 20)]) fails :not_deeper(2)
  expect curve_through([(5, 0), (4, 10)]) fails :not_deeper(1)
  expect curve_through([(0, 0), (5, 10), (6, 9)]) fails :less_volume(2)
}

test "the curve covers the table's depths, and no more" {
  curve = curve_through([(10, 50), (20, 150)])
  expect curve.covers(10) and curve.covers(20)
  expect not curve.covers(9.999) and not curve.covers(20.001)
}

test "two entries make a straight line" {
  expect curve_through([(10, 50), (20, 350)]).volume_at(12.5) == 125
}

test "a straight line stays exact when its rise doesn't divide by three" {
  curve = curve_through([(100, 1000), (3000, 30_000)])
  for depth in 100..=3000 {
    expect curve.volume_at(Millimeters(depth)) == Liters(10 * depth)
  }
}

test "a parabola is reproduced, however the entries are spaced" {
  curve = curve_through([10, 13, 20, 22, 40].map(depth => (depth, 3 * depth * depth)))
  depth = each(10..=40)
  expect curve.volume_at(Millimeters(depth)) == Liters(3 * depth * depth)
}

test "a sudden step doesn't make the curve overshoot" {
  curve = curve_through([(0, 0), (100, 10), (200, 10), (210, 5000), (400, 5010)])
  volumes = List.filled_by(401, depth => curve.volume_at(Millimeters(depth)))
  expect volumes.is_sorted()
  expect volumes[100..=200].all(volume => volume == 10)
}

test "a cylinder strapped every 100 mm is followed within 2 liters, away from its ends" {
  curve = strapped_cylinder(100)
  expect (F64(curve.volume_at(2000)) - 8000.0 * pi).abs() < 0.001
  for depth in 200..=1800 {
    expect (F64(curve.volume_at(Millimeters(depth))) - cylinder_liters(depth)).abs() < 2.0
  }
}

test "the curve has no corner at an entry" {
  curve = strapped_cylinder(100)
  depth = Millimeters(100 * each(1..20))
  step_below = curve.volume_at(depth) - curve.volume_at(depth - 0.1)
  step_above = curve.volume_at(depth + 0.1) - curve.volume_at(depth)
  expect (step_above - step_below).abs() <= 0.003
}

test "any table gives a curve that meets its entries and never falls" (
  first: Entry,
  others: List<Entry>,
  probes: List<Depth>,
) {
  var depths = (others + [first]).map(entry => entry.depth).sorted()
  depths.dedup()
  if depths.size < 2 { return }
  volumes = (others + [first]).map(entry => entry.volume).sorted()
  entries = List.filled_by(depths.size, i => Entry { depth: depths[i], volume: volumes[i] })

  curve = Curve.new(entries)
  for entry in entries { expect curve.volume_at(entry.depth) == entry.volume }
  inside = (probes + depths).filter(depth => curve.covers(depth)).sorted()
  expect inside.map(depth => curve.volume_at(depth)).is_sorted()
}

test "the steepest and the widest pieces don't overflow side by side" {
  curve = Curve.new([
    Entry { depth: 0, volume: 0 },
    Entry { depth: 0.001, volume: 999_999_999 },
    Entry { depth: 100_000, volume: 1_000_000_000 },
  ])
  expect curve.volume_at(50_000) == 999_999_999.75
}
