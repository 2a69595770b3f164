// Turns one reading into an amount of fuel, with the uncertainty that its instruments leave.
part true_reading, worst_case

import ./correction { Correction, Picoliters, PossibleTemperature, PossibleVolume }
import ./curve { Curve }
import ./units {
  Depth, DipstickTolerance, Liters, MeterTolerance, Millimeters, TableTolerance, Temperature,
  ThermometerTolerance, Volume,
}

pub data Dip { time: Moment, depth: Depth, temperature: Temperature }

// A delivery or a sale, as its meter read it.
pub data Movement { time: Moment, volume: Volume, temperature: Temperature }

pub data Tolerances {
  table: TableTolerance,  // This is for the curve, between the entries as well as at them.
  dipstick: DipstickTolerance,
  thermometer: ThermometerTolerance,
  delivery_meter: MeterTolerance,
  sales_meter: MeterTolerance,
}

pub data Tank { curve: Curve, correction: Correction, tolerances: Tolerances }

// An amount of fuel at the reference temperature, give or take its uncertainty.
pub data Estimate { amount: Picoliters, uncertainty: Picoliters }

pub fn Tank.stock(self, dip: Dip) -> Estimate {
  proved require @curve.covers(dip.depth)

  claim never panics
  claim result.amount == @correction.apply(@curve.volume_at(dip.depth), dip.temperature)
  claim result.uncertainty == @dip_uncertainty(dip)

  // The table says nothing beyond its ends, so the dipstick's error stops there.
  shallowest = max(dip.depth - @tolerances.dipstick, @curve.shallowest())
  deepest = min(dip.depth + @tolerances.dipstick, @curve.deepest())
  proof curve.deeper_is_never_less(@curve, shallowest, dip.depth)
  proof curve.deeper_is_never_less(@curve, dip.depth, deepest)
  @estimate(
    max(@curve.volume_at(shallowest) - @tolerances.table, 0),
    @curve.volume_at(dip.depth),
    @curve.volume_at(deepest) + @tolerances.table,
    dip.temperature,
  )
}

pub fn Tank.metered(self, movement: Movement, meter: MeterTolerance) -> Estimate {
  claim never panics
  claim result.amount == @correction.apply(movement.volume, movement.temperature)
  claim result.uncertainty == @movement_uncertainty(movement, meter)

  volume = movement.volume
  error = Liters.units((volume.units * meter.units).ceil_div(100_000))
  @estimate(volume - error, volume, volume + error, movement.temperature)
}

// The uncertainty reaches the further of the two worst cases: the least volume at the warmest that
// it could have been, and the most at the coldest.
fn Tank.estimate(
  self,
  least: PossibleVolume,
  reading: PossibleVolume,
  most: PossibleVolume,
  temperature: Temperature,
) -> Estimate {
  claim if least <= reading <= most {
    result.uncertainty == @furthest_error(least.units, reading.units, most.units, temperature.units)
  }

  amount = @correction.apply(reading, temperature)
  low = @correction.apply(least, temperature + @tolerances.thermometer)
  high = @correction.apply(most, temperature - @tolerances.thermometer)
  Estimate { amount, uncertainty: max(amount - low, high - amount) }
}
