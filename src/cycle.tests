import json
import math { pi }
import ./burn { Curve, Points, Wiebe }
import ./cycle_model { modeled_outcome }
import ./samples { full_load, is_close, number_spans, sample_engine }

fn states_of(engine: Engine, point: OperatingPoint, advance_deg: F64) -> List<State> {
  var states = List<State>()
  _ = observe(engine, point, advance_deg, state => states.push(state))
  states
}

test "an instant burn at the top, with no heat loss, is the Otto cycle" {
  var engine = copy sample_engine
  engine.heat_loss.scale = 0.0
  engine.cylinder.intake_closes_deg_btdc = 180.0
  engine.cylinder.exhaust_opens_deg_atdc = 180.0
  engine.burn.duration_deg = 1e-6
  outcome = simulate(engine, full_load, engine.burn.delay_deg)

  mass_kg = 100e3 * engine.cylinder.volume_m3(180.0) / (287.0 * 330.0)
  heat_j = mass_kg * 0.94 / 15.7 * 43e6 * 0.95
  expect is_close(outcome.torque_nm * 4.0 * pi, heat_j * (1.0 - F64(10).pow(-0.3)))

  rise_kpa = 0.3 * heat_j / engine.cylinder.volume_m3(0.0) / 1000.0
  expect is_close(outcome.peak_pressure_kpa, 100.0 * F64(10).pow(1.3) + rise_kpa)

  rise_k = heat_j / (mass_kg * 287.0 / 0.3)
  expect is_close(outcome.exhaust_k, 330.0 + rise_k * F64(10).pow(-0.3))
}

test "with a constant delay, the knock integral is the time until the end gas is gone" {
  var engine = copy sample_engine
  engine.knock.delay.scale_ms = 10.0
  engine.knock.delay.octane = 100.0
  engine.knock.delay.pressure_exponent = 0.0
  engine.knock.delay.activation_k = 0.0
  engine.burn.curve = :points([0.0, 0.9, 1.0])

  // From -135 to 10 degrees, at 12 degrees a millisecond.
  expect is_close(simulate(engine, full_load, 20.0).knock_integral, 145.0 / 12.0 / 10.0)
}

test "the end gas is the whole charge until some has burned, though the burn has begun" {
  var engine = copy sample_engine
  engine.burn.curve = :points([0.0, 0.0, 1.0])

  // The burn runs from -16 to 36 degrees, and its first half burns nothing.
  for state in states_of(engine, full_load, 20.0) {
    if state.crank_deg <= 10.0 {
      expect state.end_gas_k == state.temperature_k
    } else {
      expect state.end_gas_k < state.temperature_k
    }
  }
}

test "zeros at the start of a curve are just a longer delay" {
  var padded = copy sample_engine
  padded.heat_loss.wall_temperature_k = 900.0  // This raises the pressure, as burning would.
  var delayed = copy padded

  lines = each(2..=12)
  padded.burn.curve = :points(List.filled(lines, 0.0) + [1.0])
  delayed.burn.curve = :points([0.0, 1.0])
  delayed.burn.duration_deg = padded.burn.duration_deg / F64(lines)
  delayed.burn.delay_deg += padded.burn.duration_deg - delayed.burn.duration_deg

  point = OperatingPoint { speed_rpm: each(1000.0, 3000.0), load_kpa: 60.0 }
  (actual, expected) = (simulate(padded, point, 40.0), simulate(delayed, point, 40.0))
  expect is_close(actual.knock_integral, expected.knock_integral, 1e-5)
  expect is_close(actual.torque_nm, expected.torque_nm, 1e-5)
}

test "the steps run from valve to valve, wherever the burn is" {
  var engine = copy sample_engine
  engine.burn.curve = each(sample_engine.burn.curve, Curve.points([0.0, 0.0, 0.3, 1.0, 1.0]))
  states = states_of(engine, full_load, each(134.0, 20.0, -100.0, -129.0))
  expect states[0].crank_deg == -135.0
  expect states.last()?.crank_deg == 130.0
  for at in 1..states.size {
    expect 0.0 < states[at].crank_deg - states[at - 1].crank_deg < 0.5001
  }
}

test "the exhaust temperature is the last state's, even if the charge is still burning" {
  advance_deg = each(134.0, 20.0, -100.0, -129.0)
  expect states_of(sample_engine, full_load, advance_deg).last()?.temperature_k
    == simulate(sample_engine, full_load, advance_deg).exhaust_k
}

test "a burn is late if end gas is left when the exhaust valve opens" {
  // 90% has burned 43.8 degrees after the spark.
  expect simulate(sample_engine, full_load, -86.0).burns_in_time
  expect not simulate(sample_engine, full_load, -87.0).burns_in_time
}

test "end gas that's gone just as the exhaust valve opens is in time, and no later" {
  var engine = copy sample_engine
  engine.burn.curve = :points([0.0, 0.9, 1.0])  // 90% has burned 30 degrees after the spark.
  expect simulate(engine, full_load, -100.0).burns_in_time
  expect not simulate(engine, full_load, -100.000001).burns_in_time
}

test "end gas that's gone at a curve's point is in time, wherever that point is" {
  var engine = copy sample_engine
  engine.burn.curve = :points([0.0, 0.3, 0.6, 0.9, 0.95, 1.0])
  engine.burn.duration_deg = 50.0  // 90% has burned 34 degrees after the spark.
  expect simulate(engine, full_load, -96.0).burns_in_time
  expect not simulate(engine, full_load, -96.000001).burns_in_time
}

test "however fast heat passes, the gas settles at the wall's temperature" {
  var engine = copy sample_engine
  engine.heat_loss.scale = 1e9
  for state in states_of(engine, full_load, -129.0)[1..] {
    expect is_close(state.temperature_k, 420.0, 0.005)
  }
}

test "absurd constants fail, and don't give an outcome" {
  var engine = copy sample_engine
  match each(0..3) {
    0 => engine.charge.gamma = 1e6
    1 => engine.burn.speed_exponent = 1e6
    else => engine.knock.delay.pressure_exponent = 1e6
  }

  point = OperatingPoint { speed_rpm: 3000.0, load_kpa: 100.0 }
  expect simulate(engine, point, 20.0) fails Overflow { .. }
}

type Dial = Int where 0 <= it <= 20

fn between(low: F64, high: F64, dial: Dial) -> F64 { low + (high - low) * F64(dial) / 20.0 }

test "a Runge-Kutta model agrees, across many engines" (dials: [Dial; 13]) {
  compare_with_model(dials)
}

test "the model agrees where heat loss is strongest, and where knock rises most steeply" {
  compare_with_model([0, 6, 0, 0, 0, 0, 0, 8, 14, 9, 0, 0, 10])
  compare_with_model([0, 0, 0, 0, 0, 0, 10, 3, 0, 0, 0, 0, 18])
}

test "the model agrees however steep a Wiebe curve is, and however long it's watched" (
  dials: [Dial; 4],
) {
  var engine = copy sample_engine
  a = F64(10).pow(between(0.0, 2.0, dials[0]))
  engine.burn.curve = :wiebe(Wiebe { a, m: between(1.0, 4.0, dials[1]) })
  engine.knock.watch_until_burned = each(0.5, 0.999999, 1.0)
  point = OperatingPoint { speed_rpm: between(500.0, 9000.0, dials[2]), load_kpa: 100.0 }
  expect_agreement(engine, point, between(-20.0, 60.0, dials[3]))
}

// How much burns from each point to the next, in proportion. A zero makes a flat stretch.
type Rises = List<Dial> where it.size <= 8 and it.any(rise => rise > 0)

fn points_of(rises: [Int]) -> Points {
  List.filled_by(rises.size + 1, at => F64(rises[..at].sum()) / F64(rises.sum()))
}

test "the model agrees for measured curves too" (dials: [Dial; 13], rises: Rises) {
  compare_with_model(dials, points_of(rises))
}

type Lines = Int where 1 <= it <= 400

// Each is a line, counted around the curve, and how much more it burns than the lines beside it.
type Spikes = List<(Lines, Dial)> where it.size <= 6

test "the model agrees however many points a curve has, and wherever it rises sharply" (
  dials: [Dial; 13],
  lines: Lines,
  spikes: Spikes,
  is_flat_between: Bool,
) {
  var rises = List.filled(lines, if is_flat_between { 0 } else { 1 })
  rises[lines / 2] = 1
  for (line, height) in spikes { rises[line % lines] += height * lines }
  compare_with_model(dials, points_of(rises))
}

test "the model agrees where the pressure peaks at a corner of the curve" {
  compare_with_model([0; 13], [0.0, 1.0, 1.0])
  compare_with_model([0, 11, 1, 0, 9, 16, 20, 0, 4, 20, 1, 0, 0], [0.0, 0.1, 0.5, 0.9, 1.0])
}

test "the model agrees on knock, however many zeros the curve begins with" {
  points = List.filled(each(1..=8), 0.0) + [1.0, 1.0]
  compare_with_model([20, 6, 20, 20, 4, 0, 6, 0, 14, 0, 14, 14, 20], points)
}

test "the model agrees on knock where most of the charge burns along one steep line" {
  compare_with_model([0, 0, 0, 0, 0, 0, 0, 0, 0, 0, 0, 0, 14], points_of([1, 0, 0, 17]))
  points = points_of(each([1, 0, 0, 0, 0, 0, 0, 20], [20, 0, 0, 0, 0, 0, 0, 1]))
  compare_with_model([16, 0, 1, 20, 0, 20, 0, 8, 0, 0, 0, 20, 20], points)
  compare_with_model([0, 20, 20, 0, 20, 11, 9, 20, 20, 20, 0, 0, 10], points)
}

test "the model agrees where the end gas is gone just as the curve goes flat" {
  var dials: [Dial; 13] = [10; 13]
  dials[9] = 0  // It's watched until 0.7 has burned.
  compare_with_model(dials, [0.0, 0.7, 0.7, 1.0])
}

// A smooth burn as a bench would record it, with a flat stretch at each end.
fn recorded_points(size: Size) -> Points {
  List.filled_by(size, at => {
    progress = (1.4 * F64(at) / F64(size - 1) - 0.2).clamp(0.0, 1.0)
    (1.0 - (progress * pi).cos()) / 2.0
  })
}

test "the model agrees for a fine curve that's smooth" {
  compare_with_model([each(0, 10, 20); 13], recorded_points(each(64, 65, 300)))
}

test "the model agrees for a fine curve that was rounded to whole percents" {
  points = recorded_points(181).map(point => (point * 100.0).round() / 100.0)
  compare_with_model([each(0, 10, 20); 13], points)
}

test "the model agrees where the pressure peaks long after a fine curve has ended" {
  compare_with_model([0, 0, 0, 0, 0, 0, 0, 0, 0, 0, 0, 0, 19], points_of(List.filled(381, 1)))
}

test "a very fine curve doesn't take a step for each point" {
  var engine = copy sample_engine
  engine.burn.curve = :points(recorded_points(5000))
  expect states_of(engine, full_load, 20.0).size < 800
}

// Without points, the burn follows one of Wiebe's curves.
fn compare_with_model(dials: [Dial; 13], points: Points? = none) {
  var engine = copy sample_engine
  engine.cylinder.bore_mm = between(50.0, 130.0, dials[0])
  engine.cylinder.compression_ratio = between(7.0, 15.0, dials[1])
  engine.cylinder.intake_closes_deg_btdc = between(90.0, 180.0, dials[2])
  engine.cylinder.exhaust_opens_deg_atdc = between(90.0, 180.0, dials[3])
  engine.charge.temperature_k = between(280.0, 400.0, dials[4])
  engine.charge.gamma = between(1.25, 1.4, dials[5])
  engine.burn.curve = :wiebe(Wiebe { a: 5.0, m: between(1.0, 4.0, dials[6]) })
  if points is some(measured) { engine.burn.curve = :points(measured) }
  engine.burn.duration_deg = between(20.0, 90.0, dials[7])
  engine.heat_loss.scale = between(0.0, 6.0, dials[8])
  engine.knock.watch_until_burned = between(0.7, 0.99, dials[9])
  point = OperatingPoint {
    speed_rpm: between(500.0, 9000.0, dials[10]),
    load_kpa: between(20.0, 300.0, dials[11]),
  }

  expect_agreement(engine, point, between(-20.0, 60.0, dials[12]))
}

// Most constants have no dial, so the code could ignore the user's value for one and still agree.
test "the model agrees when any one constant is changed" {
  source = json.encode(sample_engine)
  spans = number_spans(source)
  expect spans.size == 33
  for (start, end) in spans {
    value = source[start..end].to_float() else panic("it's a number")
    engine = json.decode<Engine>("{source[..start]}{value * 0.85}{source[end..]}")
    expect_agreement(engine, OperatingPoint { speed_rpm: 1000.0, load_kpa: 60.0 }, 15.0)
  }
}

fn expect_agreement(engine: Engine, point: OperatingPoint, advance_deg: F64) {
  actual = simulate(engine, point, advance_deg)
  modeled = modeled_outcome(engine, point, advance_deg)
  expect is_close(actual.knock_integral, modeled.knock_integral, 0.001)
  expect is_close(actual.peak_pressure_kpa, modeled.peak_pressure_kpa, 0.001)
  expect is_close(actual.exhaust_k, modeled.exhaust_k, 0.001)
  expect actual.burns_in_time == modeled.burns_in_time

  // A bad spark's torque can be near zero, so its error is measured against an ordinary torque,
  // where the mean effective pressure is ten times the load.
  ordinary_nm = 10.0 * point.load_kpa * 1000.0 * engine.cylinder.displacement_m3() / (4.0 * pi)
  expect (actual.torque_nm - modeled.torque_nm).abs() <= 0.001 * ordinary_nm
}
