// Why a reading's uncertainty covers the fuel that was really there. Nothing here runs.
part of tank

// What perfect instruments and a perfect table would have given.
pub data TrueDip { depth: Millimeters, volume: PossibleVolume, temperature: PossibleTemperature }
pub data TrueMovement { volume: PossibleVolume, temperature: PossibleTemperature }

pub spec fn is_within(value: Int, center: Int, margin: Int) -> Bool {
  center - margin <= value <= center + margin
}

pub spec fn Estimate.allows(self, truth: Int) -> Bool { is_within(truth, @amount, @uncertainty) }

// The true level may be past an end of the table, if the table's tolerance covers the difference.
pub spec fn Tank.could_dip(self, dip: Dip, truth: TrueDip) -> Bool {
  @curve.covers(dip.depth)
    and (truth.depth.units - dip.depth.units).abs() <= @tolerances.dipstick.units
    and (truth.volume.units - @volume_near(truth.depth.units)).abs() <= @tolerances.table.units
    and (truth.temperature.units - dip.temperature.units).abs() <= @tolerances.thermometer.units
}

pub spec fn Tank.could_meter(
  self,
  movement: Movement,
  meter: MeterTolerance,
  truth: TrueMovement,
) -> Bool {
  (truth.volume.units - movement.volume.units).abs() * 100_000
      <= movement.volume.units * meter.units
    and (truth.temperature.units - movement.temperature.units).abs()
      <= @tolerances.thermometer.units
}

pub proof fn Tank.stock_allows_the_truth(self, dip: Dip, truth: TrueDip) {
  require @could_dip(dip, truth)

  claim @stock(dip).allows(@correction.apply(truth.volume, truth.temperature))

  shallowest = max(dip.depth - @tolerances.dipstick, @curve.shallowest())
  deepest = min(dip.depth + @tolerances.dipstick, @curve.deepest())
  level = min(max(truth.depth, @curve.shallowest()), @curve.deepest())
  curve.deeper_is_never_less(@curve, shallowest, level)
  curve.deeper_is_never_less(@curve, level, deepest)
  estimate_allows_the_truth(
    self,
    max(@curve.volume_at(shallowest) - @tolerances.table, 0),
    @curve.volume_at(dip.depth),
    @curve.volume_at(deepest) + @tolerances.table,
    dip.temperature,
    truth.volume,
    truth.temperature,
  )
}

pub proof fn Tank.metered_allows_the_truth(
  self,
  movement: Movement,
  meter: MeterTolerance,
  truth: TrueMovement,
) {
  require @could_meter(movement, meter, truth)

  claim @metered(movement, meter).allows(@correction.apply(truth.volume, truth.temperature))

  volume = movement.volume
  error = Liters.units((volume.units * meter.units).ceil_div(100_000))
  estimate_allows_the_truth(
    self,
    volume - error,
    volume,
    volume + error,
    movement.temperature,
    truth.volume,
    truth.temperature,
  )
}

proof fn estimate_allows_the_truth(
  tank: Tank,
  least: PossibleVolume,
  reading: PossibleVolume,
  most: PossibleVolume,
  temperature: Temperature,
  true_volume: PossibleVolume,
  true_temperature: PossibleTemperature,
) {
  require least <= true_volume <= most
  require (true_temperature.units - temperature.units).abs() <= tank.tolerances.thermometer.units

  claim tank.estimate(least, reading, most, temperature)
    .allows(tank.correction.apply(true_volume, true_temperature))

  warmest = temperature + tank.tolerances.thermometer
  coldest = temperature - tank.tolerances.thermometer
  correction.more_or_colder_is_never_less(
    tank.correction, least, warmest, true_volume, true_temperature,
  )
  correction.more_or_colder_is_never_less(
    tank.correction, true_volume, true_temperature, most, coldest,
  )
}
