// What a verdict says about the fuel that was really lost. Nothing here runs.
part of period

// What perfect instruments and a perfect table would have given over a period.
pub data Truth {
  opening: TrueDip,
  deliveries: List<TrueMovement>,
  sales: List<TrueMovement>,
  closing: TrueDip,
}

pub spec fn true_stock(tank: Tank, dip: TrueDip) -> Int {
  tank.correction.apply(dip.volume, dip.temperature)
}

pub spec fn true_total(tank: Tank, movements: [TrueMovement]) -> Int {
  movements.sum(movement => tank.correction.apply(movement.volume, movement.temperature))
}

pub spec fn could_meter_all(
  tank: Tank,
  readings: [Movement],
  meter: MeterTolerance,
  truths: [TrueMovement],
) -> Bool {
  readings.size == truths.size
    and every i in 0..readings.size { tank.could_meter(readings[i], meter, truths[i]) }
}

// The curve and every one of a period's readings are within their tolerances of the truth.
pub spec fn could_read_period(
  tank: Tank,
  opening: Dip,
  deliveries: [Movement],
  sales: [Movement],
  closing: Dip,
  truth: Truth,
) -> Bool {
  tank.could_dip(opening, truth.opening)
    and tank.could_dip(closing, truth.closing)
    and could_meter_all(tank, deliveries, tank.tolerances.delivery_meter, truth.deliveries)
    and could_meter_all(tank, sales, tank.tolerances.sales_meter, truth.sales)
}

pub spec fn true_loss(tank: Tank, truth: Truth) -> Int {
  true_stock(tank, truth.opening)
    + true_total(tank, truth.deliveries)
    - true_total(tank, truth.sales)
    - true_stock(tank, truth.closing)
}

// A period's uncertainty as README.md gives it, before any rounding.
pub spec fn combined_uncertainty(
  tank: Tank,
  opening: Dip,
  deliveries: [Movement],
  sales: [Movement],
  closing: Dip,
) -> Int {
  tank.dip_uncertainty(opening)
    + total_uncertainty(tank, deliveries, tank.tolerances.delivery_meter)
    + total_uncertainty(tank, sales, tank.tolerances.sales_meter)
    + tank.dip_uncertainty(closing)
}

// Rounding adds less than 0.6 liters to the uncertainty, and never takes from it.
pub proof fn uncertainty_is_as_documented(
  tank: Tank,
  opening: Dip,
  deliveries: [Movement],
  sales: [Movement],
  closing: Dip,
) {
  require tank.curve.covers(opening.depth) and tank.curve.covers(closing.depth)

  spec combined = combined_uncertainty(tank, opening, deliveries, sales, closing)
  claim if Period.new(tank, opening, deliveries, sales, closing) returns period {
    combined
      <= period.uncertainty().units * picoliters_per_tenth
      < combined + 6 * picoliters_per_tenth
  }
}

pub spec fn Period.allows(self, tank: Tank, truth: Truth) -> Bool {
  @opening.allows(true_stock(tank, truth.opening))
    and @delivered.allows(true_total(tank, truth.deliveries))
    and @sold.allows(true_total(tank, truth.sales))
    and @closing.allows(true_stock(tank, truth.closing))
}

pub proof fn verdict_is_sound(
  tank: Tank,
  opening: Dip,
  deliveries: [Movement],
  sales: [Movement],
  closing: Dip,
  truth: Truth,
) {
  require could_read_period(tank, opening, deliveries, sales, closing, truth)

  // Each of the four figures is within its uncertainty of the truth.
  claim if Period.new(tank, opening, deliveries, sales, closing) returns period {
    period.allows(tank, truth)
  }

  // A tank that lost nothing is never flagged, whatever the temperatures. One that lost more than
  // twice the uncertainty always is. The same goes for a gain.
  spec lost = true_loss(tank, truth)
  claim if Period.new(tank, opening, deliveries, sales, closing) returns period {
    uncertainty = period.uncertainty().units * picoliters_per_tenth
    is_within(lost, period.loss().units * picoliters_per_tenth, uncertainty)
      and (if lost <= 0 { period.verdict() != :leak })
      and (if lost > 2 * uncertainty { period.verdict() == :leak })
      and (if lost >= 0 { period.verdict() != :gain })
      and (if -lost > 2 * uncertainty { period.verdict() == :gain })
  }

  // How much can go missing unflagged depends only on the tolerances, and not on the uncertainty
  // that the program works out.
  spec limit =
    2 * combined_uncertainty(tank, opening, deliveries, sales, closing) + 8 * picoliters_per_tenth
  claim if Period.new(tank, opening, deliveries, sales, closing) returns period {
    (if lost > limit { period.verdict() == :leak })
      and (if -lost > limit { period.verdict() == :gain })
  }

  tank.stock_allows_the_truth(opening, truth.opening)
  tank.stock_allows_the_truth(closing, truth.closing)
  total_allows_the_truth(tank, deliveries, tank.tolerances.delivery_meter, truth.deliveries)
  total_allows_the_truth(tank, sales, tank.tolerances.sales_meter, truth.sales)
}

proof fn total_allows_the_truth(
  tank: Tank,
  readings: [Movement],
  meter: MeterTolerance,
  truths: [TrueMovement],
) {
  require could_meter_all(tank, readings, meter, truths)

  claim is_within(
    true_total(tank, truths),
    readings.sum(reading => tank.metered(reading, meter).amount),
    readings.sum(reading => tank.metered(reading, meter).uncertainty),
  )

  if readings.size > 0 {
    last = readings.size - 1
    total_allows_the_truth(tank, readings[..last], meter, truths[..last])
    tank.metered_allows_the_truth(readings[last], meter, truths[last])
  }
}
