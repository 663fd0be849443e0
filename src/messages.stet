// Decides what standard error says of a table. A warning changes the exit code, and a note doesn't.
import ./controller { Retard, Shift }
import ./report { angle_text }
import ./setup { Setup }
import ./smoothing { Grid }
import ./timing_map { Cell }

// Someone who counts on the retard has to hear where it fell short or went further, which neither a
// letter nor the bare table shows.
pub fn retard_notes(setup: Setup, cells: Grid<Cell>, retard: Retard) -> List<Text> {
  spec rounded_retard = setup.controller.round_up(retard)
  claim result.is_empty() == every row in cells {
    every cell in row { cell.is_retarded_by(rounded_retard) }
  }

  claim every row in cells {
    every cell in row {
      if missed_retard(setup, cell, rounded_retard) is some(line) { result.has(line) }
    }
  }

  // The first line has the count, if some entry falls short.
  spec is_any_short = any row in cells {
    any cell in row {
      cell.entry is some(entry) and entry.final.advance > entry.smoothed - rounded_retard
    }
  }

  claim every at, line in result {
    (at == 0 and is_any_short) or any row in cells {
      any cell in row { missed_retard(setup, cell, rounded_retard) == line }
    }
  }

  shift = setup.controller.round_up(retard)
  lines = cell_lines(cells, cell => missed_retard(setup, cell, shift))
  short = count(cells, cell => cell.entry is some(entry) and entry.retarded_by() < shift)
  if short == 0 { return lines }
  ["entries that can't be delayed as far as --retard asks: {short}"] + lines
}

fn missed_retard(setup: Setup, cell: Cell, shift: Shift) -> Text? {
  claim (result is none) == cell.is_retarded_by(shift)

  moved = try cell.entry?.retarded_by()
  if moved == shift { return none }
  step = setup.controller.angle_step_deg
  "{place_text(cell)}: delayed by {angle_text(moved, step)}, not {angle_text(shift, step)}"
}

// Says what in the table needs a person's attention, if anything does.
pub fn warnings(cells: Grid<Cell>) -> List<Text> {
  claim result.is_empty()
    == (timing_map.is_ready(cells) and every row in cells {
      every cell in row { not cell.is_weak() }
    })

  claim every row in cells {
    every cell in row {
      if weakness(cell) is some(line) { result.has(line) }
    }
  }

  // The last line has the counts, if there's anything to count.
  claim every at, line in result {
    (at == result.size - 1 and not timing_map.is_ready(cells)) or any row in cells {
      any cell in row { weakness(cell) == line }
    }
  }

  lines = cell_lines(cells, weakness)
  marked = count(cells, cell => cell.entry is none)
  rough = count(cells, cell => cell.is_rough())
  prove (marked == 0 and rough == 0) == timing_map.is_ready(cells)
  if marked == 0 and rough == 0 { return lines }
  lines + ["cells with no acceptable angle: {marked}; cells left rough: {rough}"]
}

fn weakness(cell: Cell) -> Text? {
  claim (result is none) == not cell.is_weak()

  if not cell.is_weak() { return none }
  "{place_text(cell)}: too little torque"
}

fn place_text(cell: Cell) -> Text { "{cell.point.speed_rpm} rpm, {cell.point.load_kpa} kPa" }

// What there is to say of each cell, in the order of `report.cells_csv`.
fn cell_lines(cells: Grid<Cell>, say: fn(Cell) -> Text?) -> List<Text> {
  claim every row in cells {
    every cell in row {
      if say(cell) is some(line) { result.has(line) }
    }
  }

  claim every line in result {
    any row in cells {
      any cell in row { say(cell) == line }
    }
  }

  cells.flat_map(row => row.filter_map(say))
}

fn count(cells: Grid<Cell>, matches: fn(Cell) -> Bool) -> Int {
  cells.sum(row => row.count(matches))
}
