// A reading's uncertainty as README.md gives it, and the proof that it's no larger than it has to
// be, since one that was too large would hide leaks. Nothing here runs, and it's kept apart from
// Tank.estimate so that one slip can't change both.
part of tank

// Takes milliliters and hundredths of a degree, and returns picoliters.
spec fn Tank.corrected(self, volume: Int, temperature: Int) -> Int {
  volume
    * (1_000_000_000 - @correction.expansion.units * (temperature - @correction.reference.units))
}

spec fn Tank.furthest_error(self, least: Int, reading: Int, most: Int, temperature: Int) -> Int {
  claim result >= 0

  amount = @corrected(reading, temperature)
  low = @corrected(least, temperature + @tolerances.thermometer.units)
  high = @corrected(most, temperature - @tolerances.thermometer.units)
  max((low - amount).abs(), (high - amount).abs())
}

// The curve's milliliters at a depth in micrometers, or at the table's nearer end.
spec fn Tank.volume_near(self, depth: Int) -> Int {
  top = @curve.entries[@curve.entries.size - 1].depth.units
  @curve.volume_at(Millimeters.units(depth.clamp(@curve.entries[0].depth.units, top))).units
}

pub spec fn Tank.dip_uncertainty(self, dip: Dip) -> Int {
  @furthest_error(
    max(@volume_near(dip.depth.units - @tolerances.dipstick.units) - @tolerances.table.units, 0),
    @volume_near(dip.depth.units),
    @volume_near(dip.depth.units + @tolerances.dipstick.units) + @tolerances.table.units,
    dip.temperature.units,
  )
}

pub spec fn Tank.movement_uncertainty(self, movement: Movement, meter: MeterTolerance) -> Int {
  volume = movement.volume.units
  error = (volume * meter.units + 99_999) / 100_000
  @furthest_error(volume - error, volume, volume + error, movement.temperature.units)
}

// A table and instruments that are within their tolerances really can be off by a dip's whole
// uncertainty.
pub proof fn Tank.stock_can_be_that_far_off(self, dip: Dip) {
  require @curve.covers(dip.depth)

  claim any truth: TrueDip {
    @could_dip(dip, truth)
      and @curve.shallowest() <= truth.depth <= @curve.deepest()
      and (@correction.apply(truth.volume, truth.temperature) - @stock(dip).amount).abs()
        == @stock(dip).uncertainty
  }

  shallowest = max(dip.depth - @tolerances.dipstick, @curve.shallowest())
  low = TrueDip {
    depth: shallowest,
    volume: max(@curve.volume_at(shallowest) - @tolerances.table, 0),
    temperature: dip.temperature + @tolerances.thermometer,
  }

  deepest = min(dip.depth + @tolerances.dipstick, @curve.deepest())
  high = TrueDip {
    depth: deepest,
    volume: @curve.volume_at(deepest) + @tolerances.table,
    temperature: dip.temperature - @tolerances.thermometer,
  }

  prove @could_dip(dip, low) and @could_dip(dip, high)
}

pub const picoliters_per_milliliter = 1_000_000_000

// The same goes for a meter, but for its error being rounded up to a milliliter, which the coldest
// correction makes nearly two.
pub proof fn Tank.metered_can_be_that_far_off(self, movement: Movement, meter: MeterTolerance) {
  spec estimate = @metered(movement, meter)
  claim any truth: TrueMovement {
    @could_meter(movement, meter, truth)
      and (@correction.apply(truth.volume, truth.temperature) - estimate.amount).abs()
        > estimate.uncertainty - 2 * picoliters_per_milliliter
  }

  error = Liters.units(movement.volume.units * meter.units / 100_000)
  low = TrueMovement {
    volume: movement.volume - error,
    temperature: movement.temperature + @tolerances.thermometer,
  }

  high = TrueMovement {
    volume: movement.volume + error,
    temperature: movement.temperature - @tolerances.thermometer,
  }

  prove @could_meter(movement, meter, low) and @could_meter(movement, meter, high)
}
