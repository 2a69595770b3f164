fn heights(cubic: Cubic) -> List<Int> { List.filled_by(cubic.width + 1, x => cubic.height_at(x)) }

test "handles of a third of the rise make a straight line" {
  line = Cubic { width: 4, rise: 600, start_handle: 200, end_handle: 200 }
  expect heights(line) == [0, 150, 300, 450, 600]
}

test "handles of no length make both ends level" {
  step = Cubic { width: 4, rise: 640, start_handle: 0, end_handle: 0 }
  expect heights(step) == [0, 100, 320, 540, 640]
}

test "the longest handles make the middle level, and it still doesn't fall" {
  shelf = Cubic { width: 4, rise: 640, start_handle: 640, end_handle: 640 }
  expect heights(shelf) == [0, 280, 320, 360, 640]
}

test "the largest cubic doesn't overflow" {
  rise = 1_000_000_000_000
  largest = Cubic { width: 100_000_000, rise, start_handle: rise, end_handle: 0 }
  expect largest.height_at(50_000_000) == 875_000_000_000
  expect largest.height_at(100_000_000) == rise
}
