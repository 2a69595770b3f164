// How the program rounds a quotient. Claims and models state the same rules in their own words.

// Halves go up, which below zero is toward zero. std's `:half_up` would take those away from zero.
pub fn divide_to_nearest(dividend: i128, divisor: i128) -> i128 {
  require divisor > 0

  (dividend + divisor / 2).floor_div(divisor)
}

pub fn divide_up(dividend: i128, divisor: i128) -> i128 {
  require divisor > 0

  (dividend + divisor - 1).floor_div(divisor)
}
