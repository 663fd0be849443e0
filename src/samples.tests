// An ordinary half-liter gasoline cylinder, which the tests share.
import ./cylinder { Cylinder }

pub const sample_cylinder = Cylinder {
  bore_mm: 86.0,
  stroke_mm: 90.0,
  rod_mm: 145.0,
  compression_ratio: 10.0,
  intake_closes_deg_btdc: 135.0,
  exhaust_opens_deg_atdc: 130.0,
}

// The tolerance is a share of the expected value.
pub fn is_close(actual: F64, expected: F64, tolerance: F64 = 1e-9) -> Bool {
  (actual - expected).abs() <= tolerance * expected.abs()
}
