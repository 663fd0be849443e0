// What the tests share: an ordinary half-liter gasoline cylinder, and every sample setup.
import ./burn { Burn, Wiebe }
import ./controller { Advance, Controller, Degrees }
import ./cylinder { Cylinder }
import ./engine { Charge, Engine }
import ./heat_loss { HeatLoss }
import ./knock { Delay, Knock }
import ./limits { Limits }
import ./quantities { Load, OperatingPoint, Positive }
import ./setup { Axis, Setup }
import ./smoothing { Smoothing }
import ./sweep
import ./timing_map { Cell, Entry }

pub const sample_cylinder = Cylinder {
  bore_mm: 86.0,
  stroke_mm: 90.0,
  rod_mm: 145.0,
  compression_ratio: 10.0,
  intake_closes_deg_btdc: 135.0,
  exhaust_opens_deg_atdc: 130.0,
}

pub const sample_burn = Burn {
  curve: :wiebe(Wiebe { a: 5.0, m: 2.0 }),
  delay_deg: 4.0,
  duration_deg: 52.0,
  reference_rpm: 2000.0,
  reference_kpa: 100.0,
  speed_exponent: 0.25,
  load_exponent: -0.2,
}

pub const sample_heat_loss = HeatLoss {
  wall_temperature_k: 420.0,
  scale: 3.26,
  c1: 2.28,
  c2: 0.00324,
}

pub const sample_knock = Knock {
  delay: Delay {
    scale_ms: 17.68,
    octane: 95.0,
    octane_exponent: 3.402,
    reference_kpa: 101.325,
    pressure_exponent: 1.7,
    activation_k: 3800.0,
  },
  watch_until_burned: 0.9,
  margin: 0.1,
}

pub const sample_engine = Engine {
  cylinder: sample_cylinder,
  charge: Charge {
    temperature_k: 330.0,
    gamma: 1.3,
    gas_constant_j_per_kg_k: 287.0,
    residual_fraction: 0.06,
    air_fuel_ratio: 14.7,
    fuel_mj_per_kg: 43.0,
    combustion_efficiency: 0.95,
  },
  burn: sample_burn,
  heat_loss: sample_heat_loss,
  knock: sample_knock,
}

pub const example_setup = Setup {
  engine: sample_engine,
  controller: Controller { angle_step_deg: 0.75, min_advance_deg: -6, max_advance_deg: 42 },
  smoothing: Smoothing { max_speed_jump_deg: 6, max_load_jump_deg: 7.5 },
  speeds_rpm: [1000.0, 2000.0, 3000.0, 4000.0, 5000.0, 6000.0],
  loads_kpa: [30.0, 50.0, 70.0, 90.0, 110.0, 130.0],
}

// This describes the same setup.
pub const example_file: Str = embed "../examples/engine.json"

// The example, at other speeds and loads.
pub fn example_at(take speeds_rpm: Axis<Positive>, take loads_kpa: Axis<Load>) -> Setup {
  Setup { ..example_setup, speeds_rpm, loads_kpa }
}

pub const small_setup = Setup {
  engine: sample_engine,
  controller: Controller { angle_step_deg: 3, min_advance_deg: -7, max_advance_deg: 40 },
  smoothing: Smoothing { max_speed_jump_deg: 9, max_load_jump_deg: 12 },
  speeds_rpm: [1000.0, 3000.0, 6000.0],
  loads_kpa: [30.0, 80.0, 130.0, 220.0],
}

// This range reaches sparks so early that the charge burns before it's squeezed enough to knock.
pub const wide_setup = Setup {
  ..example_setup,
  controller: Controller { ..example_setup.controller, max_advance_deg: 60 },
  speeds_rpm: [500.0, 1000.0, 2000.0],
  loads_kpa: [100.0, 130.0],
}

// Under boost, this engine meets both of its limits as well as knock.
pub const boosted_setup = Setup {
  engine: Engine {
    ..sample_engine,
    limits: Limits { max_peak_kpa: 7500.0, max_exhaust_k: 1650.0 },
  },
  controller: Controller { angle_step_deg: 1.5, min_advance_deg: -15, max_advance_deg: 48 },
  smoothing: Smoothing { max_speed_jump_deg: 9, max_load_jump_deg: 12 },
  speeds_rpm: [1000.0, 2000.0, 4000.0, 6000.0],
  loads_kpa: [90.0, 120.0, 160.0, 200.0],
}

// This describes the same setup.
pub const boosted_file: Str = embed "../examples/boosted.json"

pub fn constant_delay(scale_ms: F64) -> Delay {
  Delay { ..sample_knock.delay, scale_ms, octane: 100.0, pressure_exponent: 0.0, activation_k: 0.0 }
}

// With a constant delay, only an early spark burns the end gas soon enough at the lower speed. The
// burn is slow there too, so that spark is still short of the torque peak.
pub fn rough_setup() -> Setup {
  var setup = Setup { ..small_setup, speeds_rpm: [1000.0, 4000.0], loads_kpa: [100.0] }
  setup.engine.knock.delay = constant_delay(33.0)
  setup.engine.burn.speed_exponent = -0.5
  setup.smoothing.max_speed_jump_deg = 3
  setup
}

// The burn is slow and the exhaust valve opens soon, so at speed only early sparks burn in time.
pub fn slow_burn_setup(take speeds_rpm: Axis<Positive>) -> Setup {
  var setup = example_at(speeds_rpm, [40.0])
  setup.engine.cylinder.exhaust_opens_deg_atdc = 80.0
  setup.engine.burn.duration_deg = 110.0
  setup.engine.knock.watch_until_burned = 1.0
  setup.controller = Controller { angle_step_deg: 3, min_advance_deg: -6, max_advance_deg: 90 }
  setup.smoothing.max_speed_jump_deg = 360
  setup
}

// These limits are low enough to bind at loads that don't knock.
pub fn fragile_setup() -> Setup {
  var setup = Setup { ..wide_setup, speeds_rpm: [2000.0, 6000.0], loads_kpa: [40.0, 90.0] }
  setup.engine.limits = Limits { max_peak_kpa: 4000.0, max_exhaust_k: 1545.0 }
  setup
}

// The burn pauses after this share of the charge, so neither torque nor knock rises steadily with
// the advance.
fn two_stage_setup(share: F64, duration_deg: F64, watch_until_burned: F64) -> Setup {
  var setup = copy small_setup
  setup.engine.burn.curve = :points([0.0] + List.filled(6, share) + [1.0])
  setup.engine.burn.duration_deg = duration_deg
  setup.engine.knock.watch_until_burned = watch_until_burned
  setup
}

// At 130 kPa, the angles from 78 to 93 knock.
pub fn gap_setup() -> Setup {
  var setup = two_stage_setup(0.3, 100.0, 0.5)
  setup.controller.max_advance_deg = 120
  Setup { ..setup, speeds_rpm: [4000.0], loads_kpa: [70.0, 100.0, 130.0] }
}

// The torque peaks at about 27 and again at 81, with a dip between.
pub fn dip_setup() -> Setup {
  var setup = two_stage_setup(0.4, 120.0, 0.2)
  setup.controller.max_advance_deg = 90
  Setup { ..setup, speeds_rpm: [2000.0], loads_kpa: [130.0] }
}

// The boosted example, where a very late spark is cool enough because its fuel is left unburned.
pub fn unburned_setup(take speeds_rpm: Axis<Positive>, take loads_kpa: Axis<Load>) -> Setup {
  var setup = Setup { ..boosted_setup, speeds_rpm, loads_kpa }
  setup.engine.knock.watch_until_burned = 0.5
  setup.controller.min_advance_deg = -110
  setup
}

pub type Pick = Int where 0 <= it <= 2

// Across these, a retard is met exactly, stops short and passes over angles, often in one table.
pub fn drawn_setup(picks: [Pick; 5]) -> Setup {
  var setup = unburned_setup([[1000.0, 2500.5, 4000.0][picks[0]], 6000.0], [90.0, 160.0])
  setup.loads_kpa = [[20.25, 90.0, 140.0][picks[1]], 160.0]
  setup.controller.angle_step_deg = [Degrees(4.5), 5.25, 6][picks[2]]
  setup.controller.min_advance_deg = [Degrees(-6), -95, -110][picks[3]]
  setup.smoothing.max_speed_jump_deg = [Degrees(0), 12, 360][picks[4]]
  setup
}

// This is the burn's reference point, where nothing is stretched.
pub const full_load = OperatingPoint { speed_rpm: 2000.0, load_kpa: 100.0 }

// An entry at full load, with its best choice and where smoothing and then a retard left it.
pub fn entry_at(best: Advance, smoothed: Advance, final: Advance) -> Entry {
  Entry {
    final: sweep.run_trial(sample_engine, full_load, final),
    best: sweep.run_trial(sample_engine, full_load, best),
    smoothed,
    is_rough: false,
    most_torque_nm: 50.0,
  }
}

pub fn cell_with(entry: Entry?) -> Cell {
  Cell { point: full_load, obstacle: :range, entry, later_faults: [] }
}

// The tolerance is a share of the expected value.
pub fn is_close(actual: F64, expected: F64, tolerance: F64 = 1e-9) -> Bool {
  (actual - expected).abs() <= tolerance * expected.abs()
}

const number_bytes = ascii_set("0123456789.-e")

// Where each field's number starts and ends, in JSON that has no spaces.
pub fn number_spans(source: Str) -> List<(Int, Int)> {
  var spans = List<(Int, Int)>()
  for at, byte in source.bytes {
    if byte != ':' or source[at + 1] is not ('0'..='9' | '-') { continue }
    spans.push((at + 1, source.bytes.skip(at + 1, number_bytes)))
  }

  spans
}
