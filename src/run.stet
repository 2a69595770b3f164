// Balances the fuel over a run, which is one or more consecutive periods.
import ./period { Figure, Period }
import ./rounding { divide_to_nearest }

// These index the report's periods, and both are in the run.
pub data Run { first: Int, last: Int } where 0 <= first <= last

pub fn Run.period_count(self) -> Int { @last - @first + 1 }

pub spec fn Run.overlaps(self, other: Run) -> Bool { @first <= other.last and other.first <= @last }

// Each run ends before every later one starts, so no period is in two.
pub spec fn are_apart(runs: [Run]) -> Bool {
  every later in 0..runs.size {
    every earlier in 0..later { runs[earlier].last < runs[later].first }
  }
}

// Each period opens with the figure that the one before closed with.
pub spec fn are_consecutive(periods: [Period]) -> Bool {
  every i in 1..periods.size { periods[i].opening == periods[i - 1].closing }
}

// A run's loss and uncertainty as README.md gives them, in tenths of a liter.
pub spec fn Run.loss(self, periods: [Period]) -> Int {
  require @last < periods.size

  periods[@first..@last + 1].sum(period => period.exact_loss())
}

pub spec fn Run.uncertainty(self, periods: [Period]) -> Int {
  require @last < periods.size

  periods[@first].opening.uncertainty.units
    + periods[@first..@last + 1].sum(period => period.delivered_and_sold_uncertainty())
    + periods[@last].closing.uncertainty.units
}

// Returns the run as one long period. The dips in between cancel, so they add no uncertainty.
pub fn Run.total(self, periods: [Period]) -> Period {
  require @last < periods.size

  claim result.from == periods[@first].from and result.to == periods[@last].to
  claim result.uncertainty().units == @uncertainty(periods)
  claim if are_consecutive(periods) { result.loss().units == @loss(periods) } by {
    inner_dips_cancel(periods, self)
  }

  inside = periods[@first..@last + 1]
  Period {
    from: periods[@first].from,
    to: periods[@last].to,
    opening: periods[@first].opening,
    delivered: Figure {
      liters: inside.sum(period => period.delivered.liters),
      uncertainty: inside.sum(period => period.delivered.uncertainty),
    },
    sold: Figure {
      liters: inside.sum(period => period.sold.liters),
      uncertainty: inside.sum(period => period.sold.uncertainty),
    },
    closing: periods[@last].closing,
  }
}

proof fn inner_dips_cancel(periods: [Period], run: Run) {
  require run.last < periods.size and are_consecutive(periods)

  decreases run.last

  spec inside = periods[run.first..run.last + 1]
  claim run.loss(periods)
    == periods[run.first].opening.liters.units
      + inside.sum(period => period.delivered.liters.units)
      - inside.sum(period => period.sold.liters.units)
      - periods[run.last].closing.liters.units

  if run.first < run.last {
    inner_dips_cancel(periods, Run { ..run, last: run.last - 1 })
  }
}

// Liters for each 24 hours. Dips may be a millisecond apart, so this can be too large for a
// Decimal.
pub data DailyRate { tenths: i128 }

pub DailyRate is Shown {
  fn text(self) -> Text {
    "{if @tenths < 0 { "-" } else { "" }}{@tenths.abs() / 10}.{@tenths.abs() % 10}"
  }
}

// Rounds to the nearest tenth. Halves go up, which for a gain is toward zero.
pub fn loss_per_day(total: Period) -> DailyRate {
  require total.from < total.to

  spec micros = (total.to - total.from).micros()
  claim -micros < 2 * (result.tenths * micros - total.loss().units * 86_400_000_000) <= micros

  scaled = i128(total.loss().units) * 24h.micros()
  DailyRate { tenths: divide_to_nearest(scaled, (total.to - total.from).micros()) }
}
