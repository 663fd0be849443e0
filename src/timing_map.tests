import json
import ./burn { Wiebe }
import ./cycle_model { modeled_outcome }
import ./samples { number_spans, rough_setup, small_setup, wide_setup }
import ./setup { parse }

test "each cell's best choice, or its mark, is what the independent model finds" {
  var setup = each(small_setup, wide_setup)
  setup.controller.angle_step_deg = 3
  for cells in build(setup) {
    for cell in cells {
      var best: Advance? = none, most_torque = F64.min_value(), knocking_torques = List<F64>()
      for degrees in -6..=180 by 3 {
        if Advance(degrees) > setup.controller.max_advance_deg { break }
        outcome = modeled_outcome(setup.engine, cell.point, F64(degrees))
        is_acceptable = outcome.knock_integral <= 0.9
          and outcome.burns_in_time
          and knocking_torques.all(torque => torque < outcome.torque_nm)
        if outcome.knock_integral > 0.9 { knocking_torques.push(outcome.torque_nm) }
        if cell.advance() == Advance(degrees) { expect is_acceptable }
        if is_acceptable and outcome.torque_nm > most_torque {
          best = Advance(degrees)
          most_torque = outcome.torque_nm
        }
      }

      expect cell.entry?.best.advance == best
    }
  }
}

test "an entry keeps the knock margin when a fine curve has a sharp rise" {
  var setup = Setup { ..wide_setup, speeds_rpm: [2000.0], loads_kpa: [130.0] }
  points = [0.0] + List.filled(40, 0.05) + List.filled(59, 0.85) + [1.0]
  setup.engine.burn.curve = :points(points)
  setup.engine.burn.duration_deg = 70.0
  cell = build(setup)[0][0]
  expect modeled_outcome(setup.engine, cell.point, 11.25).knock_integral > 0.9
  expect cell.advance() == 10.5
}

test "an entry keeps the knock margin when a steep burn is watched to its end" {
  var setup = Setup { ..wide_setup, speeds_rpm: [2000.0], loads_kpa: [100.0] }
  setup.engine.burn.curve = :wiebe(Wiebe { a: 50.0, m: 2.0 })
  setup.engine.knock.watch_until_burned = 1.0
  cell = build(setup)[0][0]
  expect modeled_outcome(setup.engine, cell.point, 2.25).knock_integral > 0.9
  expect cell.advance() == 1.5
}

test "a small table is smoothed around its marked cell" {
  cells = build(small_setup)
  expect cells.map(row => row.map(cell => cell.entry?.best.advance))
    == [[18, 36, 39], [15, 27, 36], [0, 21, 33], [none, 6, 21]]
  expect cells.map(row => row.map(cell => cell.advance()))
    == [[18, 27, 36], [12, 21, 30], [0, 9, 18], [none, 6, 15]]
  expect cells[0].map(cell => cell.limit) == [:torque_peak, :torque_peak, :range]
  expect cells[3].map(cell => cell.limit) == [:knock, :knock, :knock]
  expect cells.all(row => row.all(cell => not cell.is_rough()))
}

test "a cell that would knock if it were delayed is left rough" {
  cells = build(rough_setup())
  expect cells[0].map(cell => (cell.advance(), cell.is_rough())) == [(21, true), (15, false)]
}

// Each of the engine's numbers is tried in turn, since a slip of units can be in any of them.
test "an extreme constant is refused, overflows or gives finite numbers" {
  var tiny = Setup { ..small_setup, speeds_rpm: [3000.0], loads_kpa: [80.0] }
  tiny.controller.angle_step_deg = 30
  if each(false, true) { tiny.engine.burn.curve = :points([0.0, 0.0, 0.3, 1.0, 1.0]) }
  source = json.encode(tiny)
  var entries = 0
  for (start, end) in number_spans(source) {
    for extreme in ["0", "1", "5e-324", "1e-20", "1.0000000000000002", "1e20", "1e308", "-1e308"] {
      changed = parse("{source[..start]}{extreme}{source[end..]}") catch _ { continue }
      cells = build(changed) catch _ { continue }
      entry = cells[0][0].entry else continue
      expect entry.final.outcome.peak_pressure_kpa.is_finite()
      expect 0.0 <= entry.final.outcome.knock_integral < 1.0
      entries += 1
    }
  }

  expect entries > 50
}
