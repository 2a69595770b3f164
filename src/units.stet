// The quantities that a user gives. They're exact decimals, so no result depends on how floats
// round. Their ranges reach well past any real tank, and keep the arithmetic within 128 bits.

pub type Millimeters = Decimal(3)
pub type Liters = Decimal(3)

pub type Depth = Millimeters where 0 <= it <= 100_000, "must be from 0 to 100000"
pub type Volume = Liters where 0 <= it <= 1_000_000_000, "must be from 0 to 1000000000"

pub type Degrees = Decimal(2)
pub type PerDegree = Decimal(7)

// Within these ranges, no correction can bring a volume down to zero.
pub type Temperature = Degrees where -100 <= it <= 200, "must be from -100 to 200"
pub type ReferenceTemperature = Degrees where 0 <= it <= 50, "must be from 0 to 50"
pub type Expansion = PerDegree where 0 <= it <= 0.004, "must be from 0 to 0.004"

pub type Percent = Decimal(3)

// A tolerance is the furthest that a reading can be from the truth, either way.
pub type TableTolerance = Liters where 0 <= it <= 1_000_000, "must be from 0 to 1000000"
pub type DipstickTolerance = Depth
pub type ThermometerTolerance = Degrees where 0 <= it <= 20, "must be from 0 to 20"
pub type MeterTolerance = Percent where 0 <= it <= 100, "must be from 0 to 100"
