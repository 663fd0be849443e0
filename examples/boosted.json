{
  "engine": {
    "cylinder": {
      "bore_mm": 86,
      "stroke_mm": 90,
      "rod_mm": 145,
      "compression_ratio": 10,
      "intake_closes_deg_btdc": 135,
      "exhaust_opens_deg_atdc": 130
    },
    "charge": {
      "temperature_k": 330,
      "gamma": 1.3,
      "gas_constant_j_per_kg_k": 287,
      "residual_fraction": 0.06,
      "air_fuel_ratio": 14.7,
      "fuel_mj_per_kg": 43,
      "combustion_efficiency": 0.95
    },
    "burn": {
      "curve": { "wiebe": { "a": 5, "m": 2 } },
      "delay_deg": 4,
      "duration_deg": 52,
      "reference_rpm": 2000,
      "reference_kpa": 100,
      "speed_exponent": 0.25,
      "load_exponent": -0.2
    },
    "heat_loss": { "wall_temperature_k": 420, "scale": 3.26, "c1": 2.28, "c2": 0.00324 },
    "knock": {
      "delay": {
        "scale_ms": 17.68,
        "octane": 95,
        "octane_exponent": 3.402,
        "reference_kpa": 101.325,
        "pressure_exponent": 1.7,
        "activation_k": 3800
      },
      "watch_until_burned": 0.9,
      "margin": 0.1
    },
    "limits": { "max_peak_kpa": 7500, "max_exhaust_k": 1650 }
  },
  "controller": { "angle_step_deg": 1.5, "min_advance_deg": -15, "max_advance_deg": 48 },
  "smoothing": { "max_speed_jump_deg": 9, "max_load_jump_deg": 12 },
  "speeds_rpm": [1000, 2000, 4000, 6000],
  "loads_kpa": [90, 120, 160, 200]
}
