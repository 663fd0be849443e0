// A second simulation, to check the first. It shares no code with it: it solves the textbook
// equation for pressure, in SI units and radians, by Runge-Kutta in fine steps.
import math { pi }
import ./burn { Curve }
import ./cycle { Outcome }
import ./engine { Engine }
import ./quantities { OperatingPoint }

type Model { engine: Engine, point: OperatingPoint, start: F64, duration: F64 }

// A stretch of the cycle within which the equations have no jump.
type Phase {
  progress: F64,  // How far through the burn its middle is. Outside the burn, that's not 0 to 1.
  is_unburned: Bool,
  is_watched: Bool,
}

// Pressure, the end gas's temperature, work and the knock integral.
type Values = [F64; 4]

fn Model.intake(self) -> F64 { -@engine.cylinder.intake_closes_deg_btdc * pi / 180.0 }

fn Model.volume(self, angle: F64) -> F64 {
  cylinder = @engine.cylinder
  swept = pi / 4.0 * cylinder.bore_mm.powi(2) * cylinder.stroke_mm * 1e-9
  ratio = 2.0 * cylinder.rod_mm / cylinder.stroke_mm
  lift = ratio + 1.0 - angle.cos() - (ratio.powi(2) - angle.sin().powi(2)).sqrt()
  swept / (cylinder.compression_ratio - 1.0) + swept / 2.0 * lift
}

// The fraction of the charge that burns in a radian.
fn Model.burn_rate(self, phase: Phase, angle: F64) -> F64 {
  if not (0.0 < phase.progress < 1.0) { return 0.0 }
  match @engine.burn.curve {
    :wiebe(wiebe) => {
      (a, m) = (wiebe.a, wiebe.m)
      z = max((angle - @start) / @duration, 0.0)
      a * (m + 1.0) * z.pow(m) * (-a * z.pow(m + 1.0)).exp() / (1.0 - (-a).exp()) / @duration
    }
    :points(points) => {
      lines = F64(points.size - 1)
      at = (phase.progress * lines).floor().to_int() else panic("it's within the burn")
      (points[at + 1] - points[at]) * lines / @duration
    }
  }
}

// How far through the burn its rate jumps.
fn corners(curve: Curve) -> List<F64> {
  :points(points) = curve else return [0.0, 1.0]
  List.filled_by(points.size, at => F64(at) / F64(points.size - 1))
}

// How far through the burn the first of the charge burns.
fn first_burning(curve: Curve) -> F64 {
  :points(points) = curve else return 0.0
  F64(points.count(point => point == 0.0) - 1) / F64(points.size - 1)
}

// How far through the burn this fraction has burned.
fn inverse(curve: Curve, burned: F64) -> F64 {
  match curve {
    :wiebe(wiebe) => {
      unburned = (1.0 - burned) + burned * (-wiebe.a).exp()
      (-unburned.ln() / wiebe.a).pow(1.0 / (wiebe.m + 1.0))
    }
    :points(points) => {
      at = points.count(point => point < burned) - 1
      (F64(at) + (burned - points[at]) / (points[at + 1] - points[at])) / F64(points.size - 1)
    }
  }
}

fn Model.slopes(self, phase: Phase, angle: F64, values: Values) -> Values {
  Engine { cylinder, charge, heat_loss, knock, .. } = @engine
  [p, end_gas, _, _] = values
  gamma = charge.gamma
  omega = @point.speed_rpm * pi / 30.0
  (p0, v0, t0) = (@point.load_kpa * 1e3, @volume(@intake()), charge.temperature_k)
  v = @volume(angle)
  dv = (@volume(angle + 1e-5) - @volume(angle - 1e-5)) / 2e-5
  t = t0 * p * v / (p0 * v0)

  fresh = p0 * v0 / (charge.gas_constant_j_per_kg_k * t0) * (1.0 - charge.residual_fraction)
  fuel = fresh / (1.0 + charge.air_fuel_ratio)
  heat = fuel * charge.fuel_mj_per_kg * 1e6 * charge.combustion_efficiency
  release = heat * @burn_rate(phase, angle)

  var w = heat_loss.c1 * cylinder.stroke_mm * 1e-3 * omega / pi
  if not phase.is_unburned {
    swept = @volume(pi) - @volume(0.0)
    w += heat_loss.c2 * swept * t0 / (p0 * v0) * max(p - p0 * (v0 / v).pow(gamma), 0.0)
  }

  bore = cylinder.bore_mm * 1e-3
  h = heat_loss.scale * (p / 1e3).pow(0.8) * w.pow(0.8) / (bore.pow(0.2) * t.pow(0.55))
  disc = pi * bore * bore / 4.0
  loss = h * (2.0 * disc + pi * bore * v / disc) * (t - heat_loss.wall_temperature_k) / omega

  dp = (gamma - 1.0) / v * (release - loss) - gamma * p / v * dv
  warming = if phase.is_unburned { dp / p + dv / v } else { (gamma - 1.0) / gamma * dp / p }
  delay = knock.delay
  delay_ms = delay.scale_ms * (delay.octane / 100.0).pow(delay.octane_exponent)
    * (delay.activation_k / end_gas).exp()
    / (p / 1e3 / delay.reference_kpa).pow(delay.pressure_exponent)
  [dp, end_gas * warming, p * dv, if phase.is_watched { 1e3 / delay_ms / omega } else { 0.0 }]
}

fn moved(values: Values, slopes: Values, by_angle: F64) -> Values {
  var next = values
  for at, slope in slopes { next[at] += slope * by_angle }
  next
}

fn Model.step(self, phase: Phase, angle: F64, h: F64, values: Values) -> Values {
  k1 = @slopes(phase, angle, values)
  k2 = @slopes(phase, angle + h / 2.0, moved(values, k1, h / 2.0))
  k3 = @slopes(phase, angle + h / 2.0, moved(values, k2, h / 2.0))
  k4 = @slopes(phase, angle + h, moved(values, k3, h))
  moved(moved(moved(moved(values, k1, h / 6.0), k2, h / 3.0), k3, h / 3.0), k4, h / 6.0)
}

pub fn modeled_outcome(engine: Engine, point: OperatingPoint, advance_deg: F64) -> Outcome {
  burn = engine.burn
  per_degree = (point.speed_rpm / burn.reference_rpm).pow(burn.speed_exponent)
    * (point.load_kpa / burn.reference_kpa).pow(burn.load_exponent) * (pi / 180.0)
  start = -advance_deg * pi / 180.0 + burn.delay_deg * per_degree
  duration = burn.duration_deg * per_degree
  model = Model { engine, point, start, duration }

  lit = start + duration * first_burning(burn.curve)
  gone = start + duration * inverse(burn.curve, engine.knock.watch_until_burned)
  exhaust = engine.cylinder.exhaust_opens_deg_atdc * pi / 180.0
  events = corners(burn.curve).map(z => start + duration * z) + [model.intake(), gone, exhaust]
  edges = events.filter(edge => edge <= exhaust).sorted_by(edge => edge)

  var values: Values = [point.load_kpa * 1e3, engine.charge.temperature_k, 0.0, 0.0]
  var peak = 0.0
  for at in 0..edges.size - 1 {
    middle = (edges[at] + edges[at + 1]) / 2.0
    progress = (middle - start) / duration
    phase = Phase { progress, is_unburned: middle < lit, is_watched: middle < gone }

    // A fine curve cuts the burn into many short stretches, which need fewer steps each.
    steps = if 0.0 < progress < 1.0 { (10_000 / edges.size).clamp(25, 500) } else { 500 }
    h = (edges[at + 1] - edges[at]) / F64(steps)
    for step in 0..steps {
      values = model.step(phase, edges[at] + h * F64(step), h, values)
      peak = max(peak, values[0])
    }
  }

  // The mass is fixed, so the temperature goes with the product of pressure and volume.
  trapped = point.load_kpa * 1e3 * model.volume(model.intake())
  Outcome {
    torque_nm: values[2] / (4.0 * pi),
    peak_pressure_kpa: peak / 1e3,
    exhaust_k: engine.charge.temperature_k * values[0] * model.volume(exhaust) / trapped,
    knock_integral: values[3],
    burns_in_time: gone <= exhaust,
  }
}
