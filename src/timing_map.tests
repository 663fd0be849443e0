import ./cycle_model { modeled_outcome }
import ./samples { rough_setup, sample_engine, small_setup }

test "each cell's best choice, or its mark, is what the independent model finds" {
  for cells in build(small_setup) {
    for cell in cells {
      var best: Advance? = none, most_torque = F64.min_value()
      for degrees in -6..40 by 3 {
        outcome = modeled_outcome(sample_engine, cell.point, F64(degrees))
        is_clear = outcome.knock_integral <= 0.9 and outcome.burns_in_time
        if cell.advance() == Advance(degrees) { expect is_clear }
        if is_clear and outcome.torque_nm > most_torque {
          best = Advance(degrees)
          most_torque = outcome.torque_nm
        }
      }

      expect cell.entry?.best.advance == best
    }
  }
}

test "a small table is smoothed around its marked cell" {
  cells = build(small_setup)
  expect cells.map(row => row.map(cell => cell.entry?.best.advance))
    == [[18, 36, 39], [15, 27, 36], [0, 21, 33], [none, 6, 21]]
  expect cells.map(row => row.map(cell => cell.advance()))
    == [[18, 27, 36], [12, 21, 30], [0, 9, 18], [none, 6, 15]]
  expect cells[0].map(cell => cell.limit) == [:torque_peak, :torque_peak, :range]
  expect cells[3].map(cell => cell.limit) == [:knock, :knock, :knock]
  expect cells.all(row => row.all(cell => not cell.is_rough()))
}

test "a cell that would knock if it were delayed is left rough" {
  cells = build(rough_setup())
  expect cells[0].map(cell => (cell.advance(), cell.is_rough())) == [(33, true), (15, false)]
}
