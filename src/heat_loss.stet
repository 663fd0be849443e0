// Woschni's correlation for the heat that passes between the gas and the cylinder's wall.
import json { Json }
import ./quantities { NonNegative, Temperature }

pub data HeatLoss {
  wall_temperature_k: Temperature,
  scale: NonNegative,
  c1: NonNegative,
  c2: NonNegative,
}

HeatLoss is Json

// `surge_k` stands for the motion that burning adds. It's the rise in pressure over that of a cycle
// with no spark, times displacement × temperature / (pressure × volume) as the intake valve closed.
pub fn HeatLoss.gas_speed_m_s(self, piston_speed_m_s: F64, surge_k: F64) -> F64 {
  @c1 * piston_speed_m_s + @c2 * surge_k
}

// In watts for each square meter and kelvin.
pub fn HeatLoss.coefficient(
  self,
  bore_m: F64,
  pressure_kpa: F64,
  temperature_k: F64,
  gas_speed_m_s: F64,
) -> F64 {
  @scale * bore_m.pow(-0.2) * (pressure_kpa * gas_speed_m_s).pow(0.8) * temperature_k.pow(-0.55)
}
