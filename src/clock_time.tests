fn reprinted(text: Str) -> Text? { ClockTime.read(text).map(clock_time => "{clock_time}") }

test "a time has a space or a T, and its seconds are only shown if it has some" {
  expect reprinted("2027-01-05 06:30") == "2027-01-05 06:30"
  expect reprinted("2027-01-05T06:30:00") == "2027-01-05 06:30"
  expect reprinted("2027-01-05 06:30:09") == "2027-01-05 06:30:09"
  expect reprinted("9999-12-31 23:59:00.250") == "9999-12-31 23:59:00.250"
}

test "a time is kept to the millisecond" {
  expect reprinted("2027-01-05 06:30:00.001999") == "2027-01-05 06:30:00.001"
}

test "a time that's partial, impossible or in a zone is refused" {
  text =
    each("", "2027-01-05", "06:30", "2027-02-30 06:30", "2027-01-05 24:00", "2027-01-05T06:30Z")
  expect ClockTime.read(text) is none
}

test "a date and time is found whatever is around it, even if it's impossible" {
  around = ["", "note", "7", "2027-01-", ":30", "é", `"`]
  stamp = each("2027-01-04 10:00", "2027-01-04T10:00", "9999-99-99 99:99")
  expect appears_in("{each(around)}{stamp}{each(around)}")
}

test "a date and time isn't found if any part of it is missing or different" {
  stamp = each("2027-01-04 10:00", "2027-01-04T10:00")
  at = each(0..16)
  expect not appears_in("{stamp[..at]}{each("", "t", ",", "/")}{stamp[at + 1..]}")
}
