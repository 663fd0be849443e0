import ./samples { cell_with, entry_at, small_setup }
import ./timing_map { Entry }

test "a delay is written in full, though it's longer than any advance" {
  cell = cell_with(entry_at(best: 120, smoothed: 120, final: -120))
  expect retard_notes(small_setup, [[cell]], 1) == ["2000 rpm, 100 kPa: delayed by 240, not 3"]
}

fn is_warned_of(torque_nm: F64, most_torque_nm: F64) -> Bool {
  var entry = Entry { ..entry_at(best: 0, smoothed: 0, final: 0), most_torque_nm }
  entry.final.outcome.torque_nm = torque_nm
  entry.best = entry.final
  warnings([[cell_with(entry)]]) == ["2000 rpm, 100 kPa: too little torque"]
}

test is_warned_of {
  10.0, 40.0         => true
  10.000000001, 40.0 => false
  10.0, 39.999999999 => false
  1e-9, 1e-9         => false
  0.0, 0.0           => true
  -4.0, -4.0         => true
  -4.0, 40.0         => true
}
