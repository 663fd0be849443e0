// Steps the closed cylinder by crank angle, from the intake valve's closing to the exhaust valve's
// opening. The gas is one zone, with a separate temperature for its unburned part.
import ./burn { Flame }
import ./engine { Engine }
import ./quantities { Finite, OperatingPoint }

const max_step_deg = 0.5

// However short a phase of the cycle is, as a fast burn may be, it gets this many steps.
const min_steps = 128

// The gas at one crank angle, and the totals up to there.
pub data State {
  crank_deg: F64,
  volume_m3: F64,
  pressure_kpa: F64,
  temperature_k: F64,
  end_gas_k: F64,
  burned: F64 = 0.0,
  work_j: F64 = 0.0,
  knock_integral: F64 = 0.0,
}

pub data Outcome {
  torque_nm: Finite,  // The work between the valve events, spread over a four-stroke cycle.
  peak_pressure_kpa: F64,
  exhaust_k: F64,  // The gas's temperature in the cylinder, as the exhaust valve opens.
  knock_integral: F64,
  burns_in_time: Bool,  // Whether the end gas is gone when the exhaust valve opens.
}

// The constants are so extreme that a number left the range of floats.
pub data Overflow { point: OperatingPoint }

Overflow is Shown {
  fn text(self) -> LogLine {
    "the simulation overflowed at {@point.speed_rpm} rpm and {@point.load_kpa} kPa: check the constants and their units"
  }
}

pub fn simulate(engine: Engine, point: OperatingPoint, advance_deg: F64) -> Outcome {
  observe(engine, point, advance_deg, _ => {})
}

// Like `simulate`, but also passes each state to `visit`, in order.
pub fn observe(
  engine: Engine,
  point: OperatingPoint,
  advance_deg: F64,
  visit: fn(State),
) -> Outcome {
  cycle = Cycle.new(engine, point, advance_deg)
  var state = cycle.initial, peak_pressure_kpa = cycle.initial.pressure_kpa
  visit(state)
  for crank_deg in cycle.step_ends() {
    state = cycle.step(state, crank_deg)
    if not state.is_finite() { fail Overflow { point } }
    peak_pressure_kpa = max(peak_pressure_kpa, state.pressure_kpa)
    visit(state)
  }

  Outcome {
    torque_nm: state.work_j / F64(720).to_radians(),
    peak_pressure_kpa,
    exhaust_k: state.temperature_k,
    knock_integral: state.knock_integral,
    burns_in_time: cycle.end_gas_gone_deg <= engine.cylinder.exhaust_opens_deg_atdc,
  }
}

fn State.is_finite(self) -> Bool {
  [@pressure_kpa, @temperature_k, @end_gas_k, @work_j, @knock_integral].all(x => x.is_finite())
}

// What stays the same throughout one cycle.
type Cycle {
  engine: read Engine,
  flame: Flame,
  speed_rpm: F64,
  end_gas_gone_deg: F64,
  mass_kg: F64,
  initial: State,
}

fn Cycle.new(engine: Engine, point: OperatingPoint, advance_deg: F64) -> Cycle {
  // Every simulation starts here. A number in Celsius or in bar would hide knock, so whatever reads
  // one has to have refused it.
  proved require engine.charge.temperature_k >= 200.0
  proved require engine.heat_loss.wall_temperature_k >= 200.0
  proved require point.load_kpa >= 5.0

  flame = engine.burn.flame(point, advance_deg)
  if not flame.end_deg.is_finite() { fail Overflow { point } }

  crank_deg = -engine.cylinder.intake_closes_deg_btdc
  volume_m3 = engine.cylinder.volume_m3(crank_deg)
  pressure_kpa = point.load_kpa
  temperature_k = engine.charge.temperature_k
  density = pressure_kpa * 1000.0 / (engine.charge.gas_constant_j_per_kg_k * temperature_k)
  Cycle {
    engine,
    flame,
    speed_rpm: point.speed_rpm,
    end_gas_gone_deg: flame.crank_deg_at(engine.knock.watch_until_burned),
    mass_kg: density * volume_m3,
    initial: State { crank_deg, volume_m3, pressure_kpa, temperature_k, end_gas_k: temperature_k },
  }
}

// The angle at which each step ends. A step ends exactly on each event, so that the results change
// smoothly with the spark, and don't jump as an event crosses from one step to the next.
fn Cycle.step_ends(self) -> List<F64> {
  last_deg = @engine.cylinder.exhaust_opens_deg_atdc
  corners_deg = @flame.corners_deg()
  var ends = List<F64>(), from_deg = @initial.crank_deg
  for event_deg in [@flame.lit_deg, @end_gas_gone_deg, @flame.end_deg, last_deg] {
    to_deg = min(event_deg, last_deg)
    if to_deg <= from_deg { continue }
    @add_phase(edit ends, from_deg, to_deg, corners_deg)
    from_deg = to_deg
  }

  ends
}

// The pressure often peaks at a corner of a measured curve, so a step ends on each. The stretches
// between them share the phase's steps by length, and one that burns steeply gets more.
fn Cycle.add_phase(self, edit ends: List<F64>, start_deg: F64, end_deg: F64, corners_deg: [F64]) {
  corners = corners_deg.filter(corner_deg => start_deg < corner_deg < end_deg)
  var from_deg = start_deg
  for to_deg in corners + [end_deg] {
    span_deg = to_deg - from_deg
    burned = @flame.burned_by(to_deg) - @flame.burned_by(from_deg)
    share = max(span_deg / (end_deg - start_deg), burned)
    needed = max(span_deg / max_step_deg, share * F64(min_steps))
    steps = needed.ceil().to_int() else panic("a phase is within one turn")
    for step in 1..steps { ends.push(from_deg + span_deg * F64(step) / F64(steps)) }
    ends.push(to_deg)
    from_deg = to_deg
  }
}

// The piston moves halfway with no heat, then the heat passes with the piston still, and then it
// moves the rest of the way. Each part has an exact solution, so no step can overshoot.
fn Cycle.step(self, before: State, crank_deg: F64) -> State {
  seconds = (crank_deg - before.crank_deg) / (6.0 * @speed_rpm)
  burned = @flame.burned_by(crank_deg)

  var state = before
  @move_piston(edit state, (before.crank_deg + crank_deg) / 2.0)
  @burn_to(edit state, (before.burned + burned) / 2.0)
  @lose_heat(edit state, seconds)
  @burn_to(edit state, burned)
  @move_piston(edit state, crank_deg)

  state.end_gas_k = @end_gas_k(before, state)
  if crank_deg <= @end_gas_gone_deg {
    state.knock_integral += seconds * (@knock_rate(before) + @knock_rate(state)) / 2.0
  }

  state
}

fn Cycle.heat_capacity_j_per_k(self) -> F64 { @mass_kg * @engine.charge.specific_heat_j_per_kg_k() }

fn Cycle.set_temperature(self, edit state: State, temperature_k: F64) {
  pascals = @mass_kg * @engine.charge.gas_constant_j_per_kg_k * temperature_k / state.volume_m3
  state.temperature_k = temperature_k
  state.pressure_kpa = pascals / 1000.0
}

fn Cycle.move_piston(self, edit state: State, crank_deg: F64) {
  volume_m3 = @engine.cylinder.volume_m3(crank_deg)
  temperature_k =
    state.temperature_k * (state.volume_m3 / volume_m3).pow(@engine.charge.gamma - 1.0)
  state.work_j += @heat_capacity_j_per_k() * (state.temperature_k - temperature_k)
  state.crank_deg = crank_deg
  state.volume_m3 = volume_m3
  @set_temperature(edit state, temperature_k)
}

fn Cycle.burn_to(self, edit state: State, burned: F64) {
  heat_j = (burned - state.burned) * @mass_kg * @engine.charge.heat_j_per_kg()
  state.burned = burned
  @set_temperature(edit state, state.temperature_k + heat_j / @heat_capacity_j_per_k())
}

// The conductance falls as the gas cools, so it's taken halfway through. Taken at the start, it
// would cool the gas too much, and understate knock.
fn Cycle.lose_heat(self, edit state: State, seconds: F64) {
  var halfway = copy state
  @cool(edit halfway, @conductance_w_per_k(state), seconds / 2.0)
  @cool(edit state, @conductance_w_per_k(halfway), seconds)
}

fn Cycle.cool(self, edit state: State, conductance_w_per_k: F64, seconds: F64) {
  decay = (-conductance_w_per_k * seconds / @heat_capacity_j_per_k()).exp()
  wall_k = @engine.heat_loss.wall_temperature_k
  @set_temperature(edit state, wall_k + (state.temperature_k - wall_k) * decay)
}

fn Cycle.conductance_w_per_k(self, state: State) -> F64 {
  cylinder = @engine.cylinder
  heat_loss = @engine.heat_loss
  gas_speed = heat_loss.gas_speed_m_s(cylinder.mean_piston_speed_m_s(@speed_rpm), @surge_k(state))
  cylinder.wall_area_m2(state.volume_m3)
    * heat_loss.coefficient(cylinder.bore_m(), state.pressure_kpa, state.temperature_k, gas_speed)
}

// Woschni's term for burning. It only counts pressure above that of a cycle with no spark.
fn Cycle.surge_k(self, state: State) -> F64 {
  if state.burned == 0.0 { return 0.0 }
  motored_ratio = (@initial.volume_m3 / state.volume_m3).pow(@engine.charge.gamma)
  rise = max(state.pressure_kpa / @initial.pressure_kpa - motored_ratio, 0.0)
  rise * @initial.temperature_k * @engine.cylinder.displacement_m3() / @initial.volume_m3
}

// All of the charge is end gas until some burns. From then on, the end gas is squeezed by the
// cylinder's pressure, and exchanges no heat.
fn Cycle.end_gas_k(self, before: State, after: State) -> F64 {
  if after.burned == 0.0 { return after.temperature_k }
  gamma = @engine.charge.gamma
  before.end_gas_k * (after.pressure_kpa / before.pressure_kpa).pow((gamma - 1.0) / gamma)
}

fn Cycle.knock_rate(self, state: State) -> F64 {
  1.0 / @engine.knock.delay.seconds(state.pressure_kpa, state.end_gas_k)
}
