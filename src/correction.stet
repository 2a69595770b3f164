// Corrects a volume to what it would be at the reference temperature.
import ./units { Degrees, Expansion, Liters, ReferenceTemperature }

// A corrected volume is a whole number of these, so correcting and adding never round.
pub type Picoliters = i128
pub const picoliters_per_liter = 1_000_000_000_000

// These are wider than a reading's ranges, to leave room for the instrument's error.
pub type PossibleVolume = Liters where 0 <= it <= 2_000_000_000
pub type PossibleTemperature = Degrees where -120 <= it <= 220

pub data Correction { expansion: Expansion, reference: ReferenceTemperature }

// Returns volume × (1 − expansion × (temperature − reference)).
pub fn Correction.apply(
  self,
  volume: PossibleVolume,
  temperature: PossibleTemperature,
) -> Picoliters {
  claim never panics
  claim result
    == volume.units * (1_000_000_000 - @expansion.units * (temperature.units - @reference.units))
  claim 0 <= result <= 4_000_000_000 * picoliters_per_liter

  billionths = 1_000_000_000 - @expansion.units * (temperature - @reference).units
  i128(volume.units) * billionths
}

pub proof fn more_or_colder_is_never_less(
  correction: Correction,
  smaller: PossibleVolume,
  warmer: PossibleTemperature,
  larger: PossibleVolume,
  colder: PossibleTemperature,
) {
  require smaller <= larger and colder <= warmer

  claim correction.apply(smaller, warmer) <= correction.apply(larger, colder)
}
