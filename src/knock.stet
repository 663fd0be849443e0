// The prediction of knock, by Livengood and Wu's integral. The end gas, which is the part of the
// charge that the flame hasn't reached, ignites by itself when the integral of 1 / delay over time
// reaches 1.
import json { Json }
import ./quantities { Finite, NonNegative, NonzeroFraction, Positive, ProperFraction }

pub data Knock {
  delay: Delay,
  // Beyond this fraction, too little end gas is left to do harm.
  watch_until_burned: NonzeroFraction,
  margin: ProperFraction,  // The integral has to stay this far below 1.
}

pub data Delay {
  scale_ms: Positive,
  octane: Positive,
  octane_exponent: Finite,
  reference_kpa: Positive,
  pressure_exponent: NonNegative,
  activation_k: NonNegative,
}

Knock is Json

// How long the end gas would take to ignite, if it were held in this state.
pub fn Delay.seconds(self, pressure_kpa: F64, temperature_k: F64) -> F64 {
  @scale_ms / 1000.0 * (@octane / 100.0).pow(@octane_exponent)
    * (pressure_kpa / @reference_kpa).pow(-@pressure_exponent)
    * (@activation_k / temperature_k).exp()
}

pub fn Knock.keeps_margin(self, integral: F64) -> Bool {
  integral <= 1.0 - @margin and integral < 1.0
}
