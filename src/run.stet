// Balances the fuel over a run, which is one or more consecutive periods.
import ./period { Figure, Period }

// These index the report's periods, and both are in the run.
pub data Run { first: Int, last: Int } where 0 <= first <= last

pub fn Run.period_count(self) -> Int { @last - @first + 1 }

pub spec fn Run.overlaps(self, other: Run) -> Bool { @first <= other.last and other.first <= @last }

// Each run ends before every later one starts, so no period is in two.
pub spec fn are_apart(runs: [Run]) -> Bool {
  every later in 0..runs.size {
    every earlier in 0..later { runs[earlier].last < runs[later].first }
  }
}

// Returns the run as one long period. The dips in between cancel, so they add no uncertainty.
pub fn Run.total(self, periods: [Period]) -> Period {
  require @last < periods.size

  inside = periods[@first..@last + 1]
  Period {
    from: periods[@first].from,
    to: periods[@last].to,
    opening: periods[@first].opening,
    delivered: Figure {
      liters: inside.sum(period => period.delivered.liters),
      uncertainty: inside.sum(period => period.delivered.uncertainty),
    },
    sold: Figure {
      liters: inside.sum(period => period.sold.liters),
      uncertainty: inside.sum(period => period.sold.uncertainty),
    },
    closing: periods[@last].closing,
  }
}

// Liters for each 24 hours. Dips may be a millisecond apart, so this can be too large for a
// Decimal.
pub data DailyRate { tenths: i128 }

pub DailyRate is Shown {
  fn text(self) -> Text {
    "{if @tenths < 0 { "-" } else { "" }}{@tenths.abs() / 10}.{@tenths.abs() % 10}"
  }
}

// Rounds to the nearest tenth. Halves go up, which for a gain is toward zero.
pub fn loss_per_day(total: Period) -> DailyRate {
  require total.from < total.to

  elapsed = i128((total.to - total.from).micros())
  scaled = i128(total.loss().units) * 24h.micros()
  DailyRate { tenths: (2 * scaled + elapsed).floor_div(2 * elapsed) }
}
