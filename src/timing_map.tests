import json
import ./burn { Wiebe }
import ./cycle_model { modeled_outcome }
import ./samples {
  boosted_setup, dip_setup, fragile_setup, gap_setup, number_spans, rough_setup, small_setup,
  wide_setup,
}
import ./setup { parse }

data Modeled { advance: Advance, torque_nm: F64, verdict: Str }

// The multiples of the step that lie in the controller's range, from the latest.
fn modeled_candidates(setup: Setup) -> List<Advance> {
  controller = setup.controller
  var angles = List<Advance>(), angle = Degrees(0)
  while angle > controller.min_advance_deg { angle -= controller.angle_step_deg }
  while angle <= controller.max_advance_deg {
    if angle >= controller.min_advance_deg { angles.push(angle) }
    angle += controller.angle_step_deg
  }

  angles
}

// Judges each candidate by the independent model.
fn modeled_sweep(setup: Setup, point: OperatingPoint) -> List<Modeled> {
  limits = setup.engine.limits
  var judged = List<Modeled>()
  for advance in modeled_candidates(setup) {
    outcome = modeled_outcome(setup.engine, point, F64(advance))
    is_too_early = judged.any(later => {
      later.verdict is "knock" | "pressure" | "exhaust" and later.torque_nm >= outcome.torque_nm
    })

    rules: List<(Str, Bool)> = [
      ("knock", outcome.knock_integral > 1.0 - setup.engine.knock.margin),
      ("late_burn", not outcome.burns_in_time),
      ("pressure", outcome.peak_pressure_kpa > (limits.max_peak_kpa else F64.infinity())),
      ("exhaust", outcome.exhaust_k > (limits.max_exhaust_k else F64.infinity())),
      ("too_early", is_too_early),
    ]
    verdict = rules.first_where(rule => rule.1)?.0 else "acceptable"
    judged.push(Modeled { advance, torque_nm: outcome.torque_nm, verdict })
  }

  judged
}

// Walks outward from the best choice, later side first, to the first angle that would be better.
fn modeled_obstacle(trials: [Modeled]) -> Str {
  best = trials.filter(trial => trial.verdict == "acceptable").max_by(trial => trial.torque_nm)
    else return trials.max_by(trial => trial.torque_nm)?.verdict else panic("there is a trial")
  at = trials.find(best) else panic("it's one of them")
  for steps in 1..trials.size {
    if trials.get(at - steps) is some(later) and later.torque_nm >= best.torque_nm {
      if later.verdict != "too_early" { return later.verdict }
    }

    if trials.get(at + steps) is some(earlier) and earlier.torque_nm > best.torque_nm {
      if earlier.verdict != "too_early" { return earlier.verdict }
    }
  }

  if at == 0 or at == trials.size - 1 { "range" } else { "torque_peak" }
}

fn entries_of(setup: Setup, retard: Retard) -> Grid<Advance?> {
  build(setup, retard).map(row => row.map(cell => cell.advance()))
}

test "each cell's best choice, its mark and its later faults are what the independent model finds" {
  set_time_limit(120s)
  setup = each(small_setup, wide_setup, boosted_setup, fragile_setup())
  for cells in build(setup) {
    for cell in cells {
      trials = modeled_sweep(setup, cell.point)
      acceptable = trials.filter(trial => trial.verdict == "acceptable")
      if cell.advance() is some(entry) { expect acceptable.any(trial => trial.advance == entry) }
      expect cell.entry?.best.advance == acceptable.max_by(trial => trial.torque_nm)?.advance

      if cell.entry is some(entry) and not entry.is_rough { continue }
      later = trials.filter(trial => trial.advance < (cell.advance() else 180))
      names: List<Str> = ["knock", "late_burn", "pressure", "exhaust"]
      expect cell.later_faults.map(fault => fault.name)
        == names.filter(name => later.any(trial => trial.verdict == name))
    }
  }
}

test "each cell's obstacle is what the independent model finds in its way" {
  set_time_limit(120s)
  setup = each(small_setup, boosted_setup, fragile_setup(), rough_setup(), gap_setup())
  for cells in build(setup) {
    for cell in cells {
      expect cell.obstacle.name() == modeled_obstacle(modeled_sweep(setup, cell.point))
    }
  }
}

test "an entry keeps the knock margin when a fine curve has a sharp rise" {
  var setup = Setup { ..wide_setup, speeds_rpm: [2000.0], loads_kpa: [130.0] }
  points = [0.0] + List.filled(40, 0.05) + List.filled(59, 0.85) + [1.0]
  setup.engine.burn.curve = :points(points)
  setup.engine.burn.duration_deg = 70.0
  cell = build(setup)[0][0]
  expect modeled_outcome(setup.engine, cell.point, 11.25).knock_integral > 0.9
  expect cell.advance() == 10.5
}

test "an entry keeps the knock margin when a steep burn is watched to its end" {
  var setup = Setup { ..wide_setup, speeds_rpm: [2000.0], loads_kpa: [100.0] }
  setup.engine.burn.curve = :wiebe(Wiebe { a: 50.0, m: 2.0 })
  setup.engine.knock.watch_until_burned = 1.0
  cell = build(setup)[0][0]
  expect modeled_outcome(setup.engine, cell.point, 2.25).knock_integral > 0.9
  expect cell.advance() == 1.5
}

test "a small table is smoothed around its marked cell" {
  cells = build(small_setup)
  expect cells.map(row => row.map(cell => cell.entry?.best.advance))
    == [[18, 36, 39], [15, 27, 36], [0, 21, 33], [none, 6, 21]]
  expect cells.map(row => row.map(cell => cell.advance()))
    == [[18, 27, 36], [12, 21, 30], [0, 9, 18], [none, 6, 15]]
  expect cells[0].map(cell => cell.obstacle) == [:torque_peak, :torque_peak, :range]
  expect cells[3].map(cell => cell.obstacle) == [:fault(:knock), :fault(:knock), :fault(:knock)]
  expect cells.all(row => row.all(cell => not cell.is_rough()))
}

test "a cell that would knock if it were delayed is left rough" {
  cells = build(rough_setup())
  expect cells[0].map(cell => (cell.advance(), cell.is_rough())) == [(21, true), (15, false)]
}

// Each of the engine's numbers is tried in turn, since a slip of units can be in any of them.
test "an extreme constant is refused, overflows or gives finite numbers" {
  var tiny = Setup { ..small_setup, speeds_rpm: [3000.0], loads_kpa: [80.0] }
  tiny.controller.angle_step_deg = 30
  if each(false, true) { tiny.engine.burn.curve = :points([0.0, 0.0, 0.3, 1.0, 1.0]) }
  source = json.encode(tiny)
  var entries = 0
  for (start, end) in number_spans(source) {
    for extreme in ["0", "1", "5e-324", "1e-20", "1.0000000000000002", "1e20", "1e308", "-1e308"] {
      changed = parse("{source[..start]}{extreme}{source[end..]}") catch _ { continue }
      cells = build(changed) catch _ { continue }
      entry = cells[0][0].entry else continue
      expect entry.final.outcome.peak_pressure_kpa.is_finite()
      expect 0.0 <= entry.final.outcome.knock_integral < 1.0
      entries += 1
    }
  }

  expect entries > 50
}

test "a retard moves the smoothed entries by whole steps, and leaves a marked cell alone" {
  expect entries_of(small_setup, 4) == [[12, 21, 30], [6, 15, 24], [-6, 3, 12], [none, 0, 9]]
}

test "a retard stops at the end of the controller's range" {
  expect entries_of(small_setup, 12) == [[6, 15, 24], [0, 9, 18], [-6, -3, 6], [none, -6, 3]]
}

test "a retard stops short of knock, which can leave a cell rough" {
  var setup = rough_setup()
  setup.smoothing.max_speed_jump_deg = 15
  expect entries_of(setup, 0) == [[30, 15]]
  expect entries_of(setup, 9) == [[21, 6]]
  expect entries_of(setup, 12) == [[21, 3]]
  expect not build(setup, 9)[0][0].is_rough()
  expect build(setup, 12)[0].map(cell => cell.is_rough()) == [true, false]
}

test "a retard passes over angles that knock, and takes the neighbors with it" {
  expect entries_of(gap_setup(), 0) == [[111], [102], [96]]
  expect entries_of(gap_setup(), 3) == [[99], [87], [75]]
  expect entries_of(gap_setup(), 21) == [[90], [81], [75]]
}

test "a retard takes its target, even if a later one has more torque" {
  cell = build(dip_setup(), 18)[0][0]
  entry = cell.entry else panic("the cell isn't marked")
  expect entry.smoothed == 81 and entry.final.advance == 63
  expect modeled_sweep(dip_setup(), cell.point).any(later => {
    later.advance < 63
      and later.verdict == "acceptable"
      and later.torque_nm > entry.final.torque_nm()
  })
}

test "under a retard, the independent model accepts each entry, and none later if it falls short" {
  set_time_limit(120s)
  setup = each(small_setup, boosted_setup, fragile_setup(), rough_setup(), gap_setup())
  plain = build(setup)
  sweeps = plain.map(cells => cells.map(cell => modeled_sweep(setup, cell.point)))
  for retard in [Retard(3), Retard(12), Retard(30)] {
    for row, cells in build(setup, retard) {
      for column, cell in cells {
        before = plain[row][column]
        expect cell.entry?.best == before.entry?.best and cell.obstacle == before.obstacle
        (some(entry), some(smoothed)) = (cell.advance(), before.advance()) else continue
        acceptable = sweeps[row][column].filter(trial => trial.verdict == "acceptable")
        expect acceptable.any(trial => trial.advance == entry) and entry <= smoothed
        if entry > smoothed - retard or cell.is_rough() { expect entry == acceptable[0].advance }
      }
    }
  }
}
