import ./controller { Advance }
import ./samples { cell_with, entry_at }
import ./timing_map { Entry }

expect angle_text(30, 10) == "30"
expect angle_text(0, 1) == "0"
expect angle_text(3, 0.75) == "3.00"
expect angle_text(-0.5, 0.5) == "-0.5"
expect angle_text(0.703125, 0.3515625) == "0.7031250"

test "each of a state's numbers is in its own column" {
  state = State {
    crank_deg: 1.0,
    volume_m3: 2e-6,
    pressure_kpa: 3.0,
    temperature_k: 4.0,
    end_gas_k: 5.0,
    burned: 0.6,
    knock_integral: 0.7,
  }

  expect trace_csv([state]).lines()[1] == "1.000,2.000,3.0,4.0,5.0,0.6000,0.7000"
}

test "a printed angle reads back exactly" (near: Advance, step: AngleStep) {
  advance = near - near % step
  expect Degrees.read(angle_text(advance, step)) == advance
}

test "the limits' lines in the legend come after the late burn's" {
  obstacles: List<Obstacle> = [
    :range,
    :fault(:exhaust),
    :fault(:pressure),
    :fault(:late_burn),
    :fault(:knock),
    :torque_peak,
  ]
  cells = obstacles.map(obstacle => Cell { ..cell_with(none), obstacle })
  expect legend([cells]).lines().map(line => line[..1]).join("") == "TKBPERn"
}

test "the retard's line in the legend comes after smoothing's" {
  retarded = cell_with(entry_at(best: 3, smoothed: 3, final: 0))
  smoothed = cell_with(entry_at(best: 3, smoothed: 0, final: 0))
  expect legend([[retarded, smoothed]]) == "S  delayed by smoothing\nD  delayed by --retard\n"
}

// No built table has such a cell, since the latest angle of all is never ahead of a neighbor's.
test "a rough cell with no later candidate is held by the range" {
  entry = Entry { ..entry_at(best: 0, smoothed: 0, final: 0), is_rough: true }
  expect held_by(cell_with(entry)) == "range"
}
