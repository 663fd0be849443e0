// What the engine can stand, apart from knock.
import json { Json }
import ./quantities { Positive }

// A limit that's left out rules nothing out.
pub data Limits { max_peak_kpa: Positive? = none, max_exhaust_k: Positive? = none }

// A null is more likely a value that got lost than a wish for no limit.
Limits is Json { null_is_none = false }

pub fn Limits.allows_peak(self, pressure_kpa: F64) -> Bool {
  max_kpa = @max_peak_kpa else return true
  pressure_kpa <= max_kpa
}

pub fn Limits.allows_exhaust(self, temperature_k: F64) -> Bool {
  max_k = @max_exhaust_k else return true
  temperature_k <= max_k
}
