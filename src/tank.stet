// Turns one reading into an amount of fuel, with the uncertainty that its instruments leave.
part worst_case

import ./correction { Correction, Picoliters, PossibleTemperature, PossibleVolume }
import ./curve { Curve }
import ./units {
  Depth, DipstickTolerance, Liters, MeterTolerance, Millimeters, TableTolerance, Temperature,
  ThermometerTolerance, Volume,
}

pub data Dip { time: Moment, depth: Depth, temperature: Temperature }

// A delivery or a sale, as its meter read it.
pub data Movement { time: Moment, volume: Volume, temperature: Temperature }

pub data Tolerances {
  table: TableTolerance,  // This is for the curve, between the entries as well as at them.
  dipstick: DipstickTolerance,
  thermometer: ThermometerTolerance,
  delivery_meter: MeterTolerance,
  sales_meter: MeterTolerance,
}

pub data Tank { curve: Curve, correction: Correction, tolerances: Tolerances }

// An amount of fuel at the reference temperature, give or take its uncertainty.
pub data Estimate { amount: Picoliters, uncertainty: Picoliters }

pub spec fn Estimate.allows(self, truth: Int) -> Bool { is_within(truth, @amount, @uncertainty) }

pub spec fn is_within(value: Int, center: Int, margin: Int) -> Bool {
  center - margin <= value <= center + margin
}

pub fn Tank.stock(self, dip: Dip) -> Estimate {
  proved require @curve.covers(dip.depth)

  claim never panics
  claim result.amount == @correction.apply(@curve.volume_at(dip.depth), dip.temperature)
  claim result.uncertainty == @dip_uncertainty(dip)

  // The table says nothing beyond its ends, so the dipstick's error stops there.
  shallowest = max(dip.depth - @tolerances.dipstick, @curve.shallowest())
  deepest = min(dip.depth + @tolerances.dipstick, @curve.deepest())
  proof curve.deeper_is_never_less(@curve, shallowest, dip.depth)
  proof curve.deeper_is_never_less(@curve, dip.depth, deepest)
  @estimate(
    max(@curve.volume_at(shallowest) - @tolerances.table, 0),
    @curve.volume_at(dip.depth),
    @curve.volume_at(deepest) + @tolerances.table,
    dip.temperature,
  )
}

pub fn Tank.metered(self, movement: Movement, meter: MeterTolerance) -> Estimate {
  claim never panics
  claim result.amount == @correction.apply(movement.volume, movement.temperature)
  claim result.uncertainty == @movement_uncertainty(movement, meter)

  volume = movement.volume
  error = Liters.units((volume.units * meter.units).ceil_div(100_000))
  @estimate(volume - error, volume, volume + error, movement.temperature)
}

// The uncertainty reaches the further of the two worst cases: the least volume at the warmest that
// it could have been, and the most at the coldest.
fn Tank.estimate(
  self,
  least: PossibleVolume,
  reading: PossibleVolume,
  most: PossibleVolume,
  temperature: Temperature,
) -> Estimate {
  claim if least <= reading <= most {
    result.uncertainty == @furthest_error(least.units, reading.units, most.units, temperature.units)
  }

  amount = @correction.apply(reading, temperature)
  low = @correction.apply(least, temperature + @tolerances.thermometer)
  high = @correction.apply(most, temperature - @tolerances.thermometer)
  Estimate { amount, uncertainty: max(amount - low, high - amount) }
}

// What perfect instruments and a perfect table would have given. Only claims use these.
pub data TrueDip { depth: Millimeters, volume: PossibleVolume, temperature: PossibleTemperature }
pub data TrueMovement { volume: PossibleVolume, temperature: PossibleTemperature }

// The true level may be past an end of the table, if the table's tolerance covers the difference.
pub spec fn Tank.could_dip(self, dip: Dip, truth: TrueDip) -> Bool {
  @curve.covers(dip.depth)
    and (truth.depth.units - dip.depth.units).abs() <= @tolerances.dipstick.units
    and (truth.volume.units - @volume_near(truth.depth.units)).abs() <= @tolerances.table.units
    and (truth.temperature.units - dip.temperature.units).abs() <= @tolerances.thermometer.units
}

pub spec fn Tank.could_meter(
  self,
  movement: Movement,
  meter: MeterTolerance,
  truth: TrueMovement,
) -> Bool {
  (truth.volume.units - movement.volume.units).abs() * 100_000
      <= movement.volume.units * meter.units
    and (truth.temperature.units - movement.temperature.units).abs()
      <= @tolerances.thermometer.units
}

pub proof fn Tank.stock_allows_the_truth(self, dip: Dip, truth: TrueDip) {
  require @could_dip(dip, truth)

  claim @stock(dip).allows(@correction.apply(truth.volume, truth.temperature))

  shallowest = max(dip.depth - @tolerances.dipstick, @curve.shallowest())
  deepest = min(dip.depth + @tolerances.dipstick, @curve.deepest())
  level = min(max(truth.depth, @curve.shallowest()), @curve.deepest())
  curve.deeper_is_never_less(@curve, shallowest, level)
  curve.deeper_is_never_less(@curve, level, deepest)
  estimate_allows_the_truth(
    self,
    max(@curve.volume_at(shallowest) - @tolerances.table, 0),
    @curve.volume_at(dip.depth),
    @curve.volume_at(deepest) + @tolerances.table,
    dip.temperature,
    TrueMovement { volume: truth.volume, temperature: truth.temperature },
  )
}

pub proof fn Tank.metered_allows_the_truth(
  self,
  movement: Movement,
  meter: MeterTolerance,
  truth: TrueMovement,
) {
  require @could_meter(movement, meter, truth)

  claim @metered(movement, meter).allows(@correction.apply(truth.volume, truth.temperature))

  volume = movement.volume
  error = Liters.units((volume.units * meter.units).ceil_div(100_000))
  estimate_allows_the_truth(
    self,
    volume - error,
    volume,
    volume + error,
    movement.temperature,
    truth,
  )
}

proof fn estimate_allows_the_truth(
  tank: Tank,
  least: PossibleVolume,
  reading: PossibleVolume,
  most: PossibleVolume,
  temperature: Temperature,
  truth: TrueMovement,
) {
  require least <= truth.volume <= most
  require (truth.temperature.units - temperature.units).abs() <= tank.tolerances.thermometer.units

  claim tank.estimate(least, reading, most, temperature)
    .allows(tank.correction.apply(truth.volume, truth.temperature))

  warmest = temperature + tank.tolerances.thermometer
  coldest = temperature - tank.tolerances.thermometer
  correction.more_or_colder_is_never_less(
    tank.correction, least, warmest, truth.volume, truth.temperature,
  )
  correction.more_or_colder_is_never_less(
    tank.correction, truth.volume, truth.temperature, most, coldest,
  )
}

pub proof fn deeper_dip_is_never_less_fuel(tank: Tank, shallow: Dip, deep: Dip) {
  require tank.curve.covers(shallow.depth) and tank.curve.covers(deep.depth)
  require shallow.depth <= deep.depth and shallow.temperature == deep.temperature

  claim tank.stock(shallow).amount <= tank.stock(deep).amount

  curve.deeper_is_never_less(tank.curve, shallow.depth, deep.depth)
}

pub proof fn dip_at_an_entry_gives_its_volume(tank: Tank, dip: Dip, index: Int) {
  require 0 <= index < tank.curve.entries.size and dip.depth == tank.curve.entries[index].depth
  require dip.temperature == tank.correction.reference

  claim tank.stock(dip).amount == tank.curve.entries[index].volume.units * picoliters_per_milliliter
}

pub spec fn Tank.with_table_tolerance(self, table: TableTolerance) -> Tank {
  Tank { ..self, tolerances: Tolerances { ..@tolerances, table } }
}

pub proof fn Tank.table_tolerance_only_widens(self, larger: TableTolerance, dip: Dip) {
  require @curve.covers(dip.depth) and @tolerances.table <= larger

  spec looser = @with_table_tolerance(larger)
  claim looser.stock(dip).amount == @stock(dip).amount
  claim looser.stock(dip).uncertainty >= @stock(dip).uncertainty

  least = @curve.volume_at(max(dip.depth - @tolerances.dipstick, @curve.shallowest()))
  most = @curve.volume_at(min(dip.depth + @tolerances.dipstick, @curve.deepest()))
  warmest = dip.temperature + @tolerances.thermometer
  coldest = dip.temperature - @tolerances.thermometer
  correction.more_or_colder_is_never_less(
    @correction,
    max(least - larger, 0),
    warmest,
    max(least - @tolerances.table, 0),
    warmest,
  )
  correction.more_or_colder_is_never_less(
    @correction,
    most + @tolerances.table,
    coldest,
    most + larger,
    coldest,
  )
}
