// Everything that the simulation needs to know about an engine.
import json { Json }
import ./burn { Burn }
import ./cylinder { Cylinder }
import ./heat_loss { HeatLoss }
import ./knock { Knock }
import ./limits { Limits }
import ./quantities { AboveOne, NonzeroFraction, Positive, ProperFraction, Temperature }

pub data Engine {
  cylinder: Cylinder,
  charge: Charge,
  burn: Burn,
  heat_loss: HeatLoss,
  knock: Knock,
  limits: Limits = Limits {},
}

// The gas that's trapped as the intake valve closes. It's ideal, and its properties are constant.
pub data Charge {
  temperature_k: Temperature,
  gamma: AboveOne,
  gas_constant_j_per_kg_k: Positive,
  residual_fraction: ProperFraction,
  air_fuel_ratio: Positive,
  fuel_mj_per_kg: Positive,
  combustion_efficiency: NonzeroFraction,
}

Engine is Json

// At constant volume.
pub fn Charge.specific_heat_j_per_kg_k(self) -> F64 { @gas_constant_j_per_kg_k / (@gamma - 1.0) }

// The heat that a whole burn releases, for each kilogram of charge.
pub fn Charge.heat_j_per_kg(self) -> F64 {
  fuel_fraction = (1.0 - @residual_fraction) / (1.0 + @air_fuel_ratio)
  fuel_fraction * @fuel_mj_per_kg * 1e6 * @combustion_efficiency
}
