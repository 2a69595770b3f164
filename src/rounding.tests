test "a quotient is rounded to the nearest, and halves go up" {
  for divisor in 1..=6 {
    for dividend in -20..=20 {
      expect -divisor < 2 * (divide_to_nearest(dividend, divisor) * divisor - dividend) <= divisor
    }
  }
}

test divide_up {
  0, 10  => 0
  1, 10  => 1
  10, 10 => 1
  11, 10 => 2
}
