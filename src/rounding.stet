// How the program rounds a quotient. Claims and models state the same rules in their own words.
// These are inline because most divisors are constants, and a 128-bit division is slow.

// Halves go up, which below zero is toward zero. std's `:half_up` would take those away from zero.
pub inline fn divide_to_nearest(dividend: i128, divisor: i128) -> i128 {
  require divisor > 0

  (dividend + divisor / 2).floor_div(divisor)
}

pub inline fn divide_up(dividend: i128, divisor: i128) -> i128 {
  require divisor > 0

  (dividend + divisor - 1).floor_div(divisor)
}
