// A time as the depot's clock showed it. There are no zones, since only the order of times can
// change a verdict.
import time

pub data ClockTime { moment: Moment }

pub ClockTime is Shown, FromText {
  misfit = "must be a date and time such as 2027-01-05 06:30"

  fn text(self) -> Text {
    clock = time.time_of_day(@moment)
    if clock.second > 0 or clock.ms > 0 { return "{time.date(@moment)} {clock}" }
    "{time.date(@moment)} {clock.hour.zero_pad(2)}:{clock.minute.zero_pad(2)}"
  }

  fn read(text: Str) -> ClockTime? {
    (date, clock) = text.cut(if text.has('T') { 'T' } else { ' ' })
    time_of_day = try time.TimeOfDay.parse(try clock)
    ClockTime { moment: (try time.Date.parse(date)).at(time_of_day) }
  }
}

// Goes by the shape alone, so a time that's impossible counts too.
pub fn appears_in(text: Str) -> Bool {
  shape = text.bytes.map(byte => if byte.is_digit() { '0' } else { byte })
  shape.contains("0000-00-00 00:00") or shape.contains("0000-00-00T00:00")
}
