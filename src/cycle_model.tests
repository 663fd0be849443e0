// A second simulation, to check the first. It shares no code with it: it solves the textbook
// equation for pressure, in SI units and radians, by Runge-Kutta in fine steps.
import math { pi }
import ./cycle { Outcome }
import ./engine { Engine }
import ./quantities { OperatingPoint }

type Model { engine: Engine, point: OperatingPoint, a: F64, m: F64, start: F64, duration: F64 }
type Phase = compression | watched_burn | final_burn | expansion

// Pressure, the end gas's temperature, work and the knock integral.
type Values = [F64; 4]

fn Model.intake(self) -> F64 { -@engine.cylinder.intake_closes_deg_btdc * pi / 180.0 }

fn Model.volume(self, angle: F64) -> F64 {
  cylinder = @engine.cylinder
  swept = pi / 4.0 * cylinder.bore_mm.powi(2) * cylinder.stroke_mm * 1e-9
  ratio = 2.0 * cylinder.rod_mm / cylinder.stroke_mm
  lift = ratio + 1.0 - angle.cos() - (ratio.powi(2) - angle.sin().powi(2)).sqrt()
  swept / (cylinder.compression_ratio - 1.0) + swept / 2.0 * lift
}

fn Model.slopes(self, phase: Phase, angle: F64, values: Values) -> Values {
  Engine { cylinder, charge, heat_loss, knock, .. } = @engine
  [p, end_gas, _, _] = values
  gamma = charge.gamma
  omega = @point.speed_rpm * pi / 30.0
  (p0, v0, t0) = (@point.load_kpa * 1e3, @volume(@intake()), charge.temperature_k)
  v = @volume(angle)
  dv = (@volume(angle + 1e-5) - @volume(angle - 1e-5)) / 2e-5
  t = t0 * p * v / (p0 * v0)

  var release = 0.0
  if phase is :watched_burn | :final_burn {
    fresh = p0 * v0 / (charge.gas_constant_j_per_kg_k * t0) * (1.0 - charge.residual_fraction)
    fuel = fresh / (1.0 + charge.air_fuel_ratio)
    z = max((angle - @start) / @duration, 0.0)
    rate = @a * (@m + 1.0) * z.pow(@m) * (-@a * z.pow(@m + 1.0)).exp() / @duration
    heat = fuel * charge.fuel_mj_per_kg * 1e6 * charge.combustion_efficiency
    release = heat * rate / (1.0 - (-@a).exp())
  }

  var w = heat_loss.c1 * cylinder.stroke_mm * 1e-3 * omega / pi
  if phase != :compression {
    swept = @volume(pi) - @volume(0.0)
    w += heat_loss.c2 * swept * t0 / (p0 * v0) * max(p - p0 * (v0 / v).pow(gamma), 0.0)
  }

  bore = cylinder.bore_mm * 1e-3
  h = heat_loss.scale * (p / 1e3).pow(0.8) * w.pow(0.8) / (bore.pow(0.2) * t.pow(0.55))
  disc = pi * bore * bore / 4.0
  loss = h * (2.0 * disc + pi * bore * v / disc) * (t - heat_loss.wall_temperature_k) / omega

  dp = (gamma - 1.0) / v * (release - loss) - gamma * p / v * dv
  warming = if phase == :compression { dp / p + dv / v } else { (gamma - 1.0) / gamma * dp / p }
  delay = knock.delay
  delay_ms = delay.scale_ms * (delay.octane / 100.0).pow(delay.octane_exponent)
    * (delay.activation_k / end_gas).exp()
    / (p / 1e3 / delay.reference_kpa).pow(delay.pressure_exponent)
  is_watched = phase is :compression | :watched_burn
  [dp, end_gas * warming, p * dv, if is_watched { 1e3 / delay_ms / omega } else { 0.0 }]
}

fn moved(values: Values, slopes: Values, by_angle: F64) -> Values {
  var next = values
  for at, slope in slopes { next[at] += slope * by_angle }
  next
}

fn Model.step(self, phase: Phase, angle: F64, h: F64, values: Values) -> Values {
  k1 = @slopes(phase, angle, values)
  k2 = @slopes(phase, angle + h / 2.0, moved(values, k1, h / 2.0))
  k3 = @slopes(phase, angle + h / 2.0, moved(values, k2, h / 2.0))
  k4 = @slopes(phase, angle + h, moved(values, k3, h))
  moved(moved(moved(moved(values, k1, h / 6.0), k2, h / 3.0), k3, h / 3.0), k4, h / 6.0)
}

pub fn modeled_outcome(engine: Engine, point: OperatingPoint, advance_deg: F64) -> Outcome {
  burn = engine.burn
  :wiebe(wiebe) = burn.curve else panic("the model only knows Wiebe's curve")
  per_degree = (point.speed_rpm / burn.reference_rpm).pow(burn.speed_exponent)
    * (point.load_kpa / burn.reference_kpa).pow(burn.load_exponent) * (pi / 180.0)
  start = -advance_deg * pi / 180.0 + burn.delay_deg * per_degree
  duration = burn.duration_deg * per_degree
  model = Model { engine, point, a: wiebe.a, m: wiebe.m, start, duration }

  unburned = 1.0 - engine.knock.watch_until_burned * (1.0 - (-wiebe.a).exp())
  gone = start + duration * (-unburned.ln() / wiebe.a).pow(1.0 / (wiebe.m + 1.0))
  exhaust = engine.cylinder.exhaust_opens_deg_atdc * pi / 180.0
  edges = [model.intake(), start, gone, start + duration, exhaust].map(edge => min(edge, exhaust))

  var values: Values = [point.load_kpa * 1e3, engine.charge.temperature_k, 0.0, 0.0]
  var peak = 0.0
  for at, phase in Phase.all {
    h = (edges[at + 1] - edges[at]) / 500.0
    for step in 0..500 {
      values = model.step(phase, edges[at] + h * F64(step), h, values)
      peak = max(peak, values[0])
    }
  }

  Outcome {
    torque_nm: values[2] / (4.0 * pi),
    peak_pressure_kpa: peak / 1e3,
    knock_integral: values[3],
    burns_in_time: gone <= exhaust,
  }
}
