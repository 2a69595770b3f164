// Balances the fuel between two dips, and gives the verdict.
part dip_rules, true_loss

import ./correction { picoliters_per_liter }
import ./rounding { divide_to_nearest, divide_up }
import ./tank {
  Dip, Estimate, Movement, Tank, TrueDip, TrueMovement, is_within, picoliters_per_milliliter,
}
import ./units { MeterTolerance }

pub type RoundedLiters = Decimal(1)
pub const picoliters_per_tenth = picoliters_per_liter / 10

// An estimate as it's printed. The verdict goes by these, so that a reader can check it by eye.
pub data Figure { liters: RoundedLiters, uncertainty: RoundedLiters } where uncertainty >= 0

pub spec fn Figure.allows(self, picoliters: Int) -> Bool {
  is_within(
    picoliters,
    @liters.units * picoliters_per_tenth,
    @uncertainty.units * picoliters_per_tenth,
  )
}

// A figure's liters are the nearest tenth, and its uncertainty is the fewest tenths that cover both
// the reading's uncertainty and that rounding.
pub spec fn Figure.is_rounded_from(self, amount: Int, uncertainty: Int) -> Bool {
  rounding = (@liters.units * picoliters_per_tenth - amount).abs()
  spare = @uncertainty.units * picoliters_per_tenth - (uncertainty + rounding)
  2 * rounding <= picoliters_per_tenth and 0 <= spare < picoliters_per_tenth
}

// The uncertainty grows to cover the rounding of the liters, and is itself rounded up, so that
// rounding can't raise an alarm.
fn rounded(estimate: Estimate) -> Figure {
  claim result.is_rounded_from(estimate.amount, estimate.uncertainty)
  claim is_within(
    result.liters.units * picoliters_per_tenth,
    estimate.amount,
    picoliters_per_tenth / 2,
  )
  claim if estimate.uncertainty >= 0 {
    result.allows(estimate.amount - estimate.uncertainty)
      and result.allows(estimate.amount + estimate.uncertainty)
  }

  tenths = divide_to_nearest(estimate.amount, picoliters_per_tenth)
  uncertainty = estimate.uncertainty + (tenths * picoliters_per_tenth - estimate.amount).abs()
  Figure {
    liters: RoundedLiters.units(Int(tenths)),
    uncertainty: RoundedLiters.units(Int(divide_up(uncertainty, picoliters_per_tenth))),
  }
}

// These two are in picoliters, before any rounding.
pub spec fn total_amount(tank: Tank, movements: [Movement]) -> Int {
  movements.sum(movement => tank.correction.apply(movement.volume, movement.temperature))
}

pub spec fn total_uncertainty(tank: Tank, movements: [Movement], meter: MeterTolerance) -> Int {
  movements.sum(movement => tank.movement_uncertainty(movement, meter))
}

// A meter that reads high does so all day, so its errors add up and don't cancel.
fn total(tank: Tank, movements: [Movement], meter: MeterTolerance) -> Estimate {
  claim result.amount == total_amount(tank, movements)
  claim result.uncertainty == total_uncertainty(tank, movements, meter)

  Estimate {
    amount: movements.sum(movement => tank.metered(movement, meter).amount),
    uncertainty: movements.sum(movement => tank.metered(movement, meter).uncertainty),
  }
}

pub type Verdict = ok | leak | gain

pub data Period {
  from: Moment,
  to: Moment,
  opening: Figure,
  delivered: Figure,
  sold: Figure,
  closing: Figure,
}

pub fn Period.new(
  tank: Tank,
  opening: Dip,
  deliveries: [Movement],
  sales: [Movement],
  closing: Dip,
) -> Period {
  proved require tank.curve.covers(opening.depth) and tank.curve.covers(closing.depth)

  claim result.from == opening.time and result.to == closing.time
  claim result.opening.is_rounded_from(tank.stock(opening).amount, tank.dip_uncertainty(opening))
  claim result.closing.is_rounded_from(tank.stock(closing).amount, tank.dip_uncertainty(closing))
  claim result.delivered.is_rounded_from(
    total_amount(tank, deliveries),
    total_uncertainty(tank, deliveries, tank.tolerances.delivery_meter),
  )
  claim result.sold.is_rounded_from(
    total_amount(tank, sales),
    total_uncertainty(tank, sales, tank.tolerances.sales_meter),
  )

  Period {
    from: opening.time,
    to: closing.time,
    opening: rounded(tank.stock(opening)),
    delivered: rounded(total(tank, deliveries, tank.tolerances.delivery_meter)),
    sold: rounded(total(tank, sales, tank.tolerances.sales_meter)),
    closing: rounded(tank.stock(closing)),
  }
}

pub fn Period.loss(self) -> RoundedLiters {
  @opening.liters + @delivered.liters - @sold.liters - @closing.liters
}

pub fn Period.uncertainty(self) -> RoundedLiters {
  @opening.uncertainty + @delivered.uncertainty + @sold.uncertainty + @closing.uncertainty
}

// These two are in tenths of a liter. Claims add them up, since they can't overflow.
pub spec fn Period.exact_loss(self) -> Int {
  @opening.liters.units + @delivered.liters.units - @sold.liters.units - @closing.liters.units
}

pub spec fn Period.delivered_and_sold_uncertainty(self) -> Int {
  @delivered.uncertainty.units + @sold.uncertainty.units
}

pub fn Period.verdict(self) -> Verdict {
  claim (result == :leak) == (@loss() > @uncertainty())
  claim (result == :gain) == (-@loss() > @uncertainty())

  if @loss() > @uncertainty() { return :leak }
  if -@loss() > @uncertainty() { :gain } else { :ok }
}
