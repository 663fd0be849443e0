import ./controller { Advance }
import ./samples { full_load, sample_engine, small_setup }

expect angle_text(30, 10) == "30"
expect angle_text(0, 1) == "0"
expect angle_text(3, 0.75) == "3.00"
expect angle_text(-0.5, 0.5) == "-0.5"
expect angle_text(0.703125, 0.3515625) == "0.7031250"

test "each of a state's numbers is in its own column" {
  state = State {
    crank_deg: 1.0,
    volume_m3: 2e-6,
    pressure_kpa: 3.0,
    temperature_k: 4.0,
    end_gas_k: 5.0,
    burned: 0.6,
    knock_integral: 0.7,
  }

  expect trace_csv([state]).lines()[1] == "1.000,2.000,3.0,4.0,5.0,0.6000,0.7000"
}

test "a printed angle reads back exactly" (near: Advance, step: AngleStep) {
  advance = near - near % step
  expect Degrees.read(angle_text(advance, step)) == advance
}

test "the limits' lines in the legend come after the late burn's" {
  limits: List<sweep.Limit> = [:range, :exhaust, :pressure, :late_burn, :knock, :torque_peak]
  cells = limits.map(limit => Cell { point: full_load, limit, entry: none, later_faults: [] })
  expect legend([cells]).lines().map(line => line[..1]).join("") == "TKBPERn"
}

test "the retard's line in the legend comes after smoothing's" {
  best = sweep.run_trial(sample_engine, full_load, 3)
  final = sweep.run_trial(sample_engine, full_load, 0)
  cells = [Advance(3), Advance(0)].map(smoothed => {
    entry = timing_map.Entry { final, best, smoothed, is_rough: false, most_torque_nm: 50.0 }
    Cell { point: full_load, limit: :range, entry, later_faults: [] }
  })

  expect legend([cells]) == "S  delayed by smoothing\nD  delayed by --retard\n"
}

test "a delay is written in full, though it's longer than any advance" {
  best = sweep.run_trial(sample_engine, full_load, 120)
  final = sweep.run_trial(sample_engine, full_load, -120)
  entry = timing_map.Entry { final, best, smoothed: 120, is_rough: false, most_torque_nm: 50.0 }
  cell = Cell { point: full_load, limit: :range, entry, later_faults: [] }
  expect retard_notes(small_setup, [[cell]], 1) == ["2000 rpm, 100 kPa: delayed by 240, not 3"]
}

fn is_warned_of(torque_nm: F64, most_torque_nm: F64) -> Bool {
  var trial = sweep.run_trial(sample_engine, full_load, 0)
  trial.outcome.torque_nm = torque_nm
  entry = timing_map.Entry {
    final: trial,
    best: trial,
    smoothed: 0,
    is_rough: false,
    most_torque_nm,
  }

  warnings([[Cell { point: full_load, limit: :range, entry, later_faults: [] }]])
    == ["2000 rpm, 100 kPa: too little torque"]
}

test is_warned_of {
  10.0, 40.0         => true
  10.000000001, 40.0 => false
  10.0, 39.999999999 => false
  1e-9, 1e-9         => false
  0.0, 0.0           => true
  -4.0, -4.0         => true
  -4.0, 40.0         => true
}

// No built table has such a cell, since the latest angle of all is never ahead of a neighbor's.
test "a rough cell with no later candidate is held by the range" {
  trial = sweep.run_trial(sample_engine, full_load, 0)
  entry = timing_map.Entry {
    final: trial,
    best: trial,
    smoothed: 0,
    is_rough: true,
    most_torque_nm: 50.0,
  }

  expect held_by(Cell { point: full_load, limit: :range, entry, later_faults: [] }) == "range"
}
