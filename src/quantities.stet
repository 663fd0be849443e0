// The kinds of number that an engine's description uses. Each is checked as it's read.

pub type Finite = F64 where it.is_finite(), "must be a finite number"
pub type Positive = F64 where it > 0.0 and it.is_finite(), "must be above 0"
pub type NonNegative = F64 where it >= 0.0 and it.is_finite(), "must be 0 or more"
pub type AboveOne = F64 where it > 1.0 and it.is_finite(), "must be above 1"
pub type NonzeroFraction = F64 where 0.0 < it <= 1.0, "must be above 0 and at most 1"
pub type ProperFraction = F64 where 0.0 <= it < 1.0, "must be 0 or more, and below 1"

// A crank angle between the dead centers, in degrees from the top one.
pub type WithinStroke = F64 where 0.0 < it <= 180.0, "must be above 0 and at most 180"

// A number in Celsius is likely to be below this bound.
pub type Temperature = F64
  where it >= 200.0 and it.is_finite(), "must be 200 or more, in kelvin (K)"

// The absolute pressure in the cylinder as the intake valve closes. One in bar is likely to be
// below this bound.
pub type Load = F64 where it >= 5.0 and it.is_finite(), "must be 5 or more, in kPa"

pub data OperatingPoint { speed_rpm: Positive, load_kpa: Load }
