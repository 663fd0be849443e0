// Builds the ignition table: sweeps every cell, smooths the best choices, delays them by any
// retard, and simulates each final entry again. What's promised of it is in table_rules.stet.
part table_rules, table_survey, table_retard, table_lemmas

import parallel
import ./controller { Advance, Degrees, Retard, Shift }
import ./fault { Fault }
import ./quantities { Finite, Load, OperatingPoint }
import ./setup { Setup }
import ./smoothing { Grid, Jump, Ladder }
import ./sweep { Obstacle, Trial }

pub data Cell {
  point: OperatingPoint,
  obstacle: Obstacle,  // What stops the best choice from gaining torque.
  entry: Entry?,       // A marked cell has none.
  // What rules out the sparks that are later than every acceptable one.
  later_faults: List<Fault>,
}

pub data Entry {
  final: Trial,
  best: Trial,
  smoothed: Advance,  // Where the entry would be with no retard.
  is_rough: Bool,  // It's too far ahead of a neighbor, and has no later angle that's acceptable.
  most_torque_nm: Finite,  // Among all of the cell's candidates, whether they're acceptable or not.
}

pub fn Cell.advance(self) -> Advance? { @entry?.final.advance }

pub fn Cell.smoothed(self) -> Advance? { @entry?.smoothed }

pub fn Cell.is_rough(self) -> Bool { @entry is some(entry) and entry.is_rough }

pub fn Cell.is_weak(self) -> Bool { @entry is some(entry) and entry.is_weak() }

pub fn Entry.is_later_than_best(self) -> Bool { @final.advance < @best.advance }

pub fn Entry.retarded_by(self) -> Degrees { @smoothed - @final.advance }

// Multiplying by 4 is exact, so nothing is rounded.
pub fn Entry.is_weak(self) -> Bool { 4.0 * @final.torque_nm() <= @most_torque_nm }

pub fn build(setup: Setup, retard: Retard = 0) -> Grid<Cell> {
  claim succeeds == every load_kpa in setup.loads_kpa { can_simulate_row(setup, load_kpa) }
  claim if succeeds { has_right_cells(setup, result) }
  claim if succeeds { is_smooth_or_flagged(setup, result) }
  claim if succeeds { flags_only_rough(setup, result) }
  claim if succeeds { wastes_no_torque(setup, result) }
  claim if succeeds { delays_least(setup, result) }
  claim if succeeds {
    shift = setup.controller.round_up(retard)
    all_obey_retard(setup, result, shift) and overshoots_only_for_gap(setup, result, shift)
  }

  // This is for `retard_only_delays`. The surveys don't depend on the retard, so it shows that the
  // best choices don't either.
  claim if succeeds { has_best_choices(survey_all(setup), result) }

  surveys = survey_all(setup)
  smoothed = smooth(setup, surveys)
  advances = apply_retard(setup, surveys, smoothed, setup.controller.round_up(retard))
  cells = List.filled_by(surveys.size, row => {
    finish_row(setup, surveys[row], smoothed[row], advances, row)
  })

  prove every row in 0..cells.size {
    cells[row].size == surveys[row].size and every column, cell in cells[row] {
      cell.advance() == advances[row][column]
        and cell.smoothed() == smoothed[row][column]
        and identical(cell.entry?.best, surveys[row][column].choices.last())
        and cell.is_rough() == setup.smoothing.is_rough(advances, row, column)
    }
  }

  prove every entries: Grid<Advance?> {
    is_smoothed(setup, cells, entries) == is_offered(setup, surveys, entries)
  } by {
    smoothed_is_offered(setup, surveys, cells, entries)
  }

  prove identical(advances_of(cells), advances)
  prove identical(smoothed_of(cells), smoothed)
  cells
}

spec fn has_best_choices(surveys: Grid<Survey>, cells: Grid<Cell>) -> Bool {
  cells.size == surveys.size and every row in 0..cells.size {
    cells[row].size == surveys[row].size and every column, cell in cells[row] {
      identical(cell.entry?.best, surveys[row][column].choices.last())
    }
  }
}

fn smooth(setup: Setup, surveys: Grid<Survey>) -> Grid<Advance?> {
  proved require every surveyed in surveys {
    every found in surveyed { found.misses_nothing(setup) }
  }

  claim is_offered(setup, surveys, result)
  claim every row, surveyed in surveys {
    every column, found in surveyed {
      every advance: Advance {
        if improves_on(setup, found.point, advance, result[row][column]) {
          setup.smoothing.is_too_far_ahead(result, row, column, advance)
        }
      }
    }
  }

  claim every other: Grid<Advance?> {
    if is_offered(setup, surveys, other) { smoothing.is_no_earlier(other, result) }
  }

  ladders: Grid<Ladder> = surveys.map(row => row.map(found => found.ladder()))
  prove every other: Grid<Advance?> {
    if is_offered(setup, surveys, other) { smoothing.is_picked_from(other, ladders) }
  }

  prove every other: Grid<Advance?> {
    if is_offered(setup, surveys, other) { setup.smoothing.is_settled(other, ladders) }
  }

  advances = setup.smoothing.apply(ladders)
  prove is_offered(setup, surveys, advances)
  prove every row, surveyed in surveys {
    every column, found in surveyed {
      every advance: Advance {
        if improves_on(setup, found.point, advance, advances[row][column]) {
          advances[row][column] is some(entry)
            and any next in ladders[row][column] { entry < next <= advance }
        }
      }
    }
  }

  advances
}

fn finish_row(
  setup: Setup,
  surveys: [Survey],
  smoothed: [Advance?],
  advances: Grid<Advance?>,
  row: Size,
) -> List<Cell> {
  proved require row < advances.size and advances[row].size == surveys.size
  proved require smoothed.size == surveys.size and every column, found in surveys {
    is_rough = setup.smoothing.is_rough(advances, row, column)
    found.is_right(setup)
      and found.misses_nothing(setup)
      and found.offers(smoothed[column], false)
      and may_retard_to(setup, found.point, smoothed[column], advances[row][column], is_rough)
  }

  claim succeeds
  claim if succeeds {
    result.size == surveys.size and every column, cell in result {
      identical(cell.point, surveys[column].point)
        and cell.is_right(setup)
        and cell.advance() == advances[row][column]
        and cell.smoothed() == smoothed[column]
        and identical(cell.entry?.best, surveys[column].choices.last())
        and cell.is_rough() == setup.smoothing.is_rough(advances, row, column)
    }
  }

  List.filled_by(surveys.size, column => {
    is_rough = setup.smoothing.is_rough(advances, row, column)
    surveys[column].finish(setup, smoothed[column], advances[row][column], is_rough)
  })
}

// Makes the cell, and simulates its entry again at the angle where it ended up.
fn Survey.finish(
  self,
  setup: Setup,
  smoothed: Advance?,
  retarded: Advance?,
  is_rough: Bool,
) -> Cell {
  proved require @is_right(setup) and @misses_nothing(setup) and @offers(smoothed, false)
  proved require may_retard_to(setup, @point, smoothed, retarded, is_rough)
  claim succeeds
  claim if retarded is some(entry) { sweep.run_trial(advance: entry) returned _ }
  claim if succeeds { identical(result.point, @point) and result.is_right(setup) }
  claim if succeeds {
    result.smoothed() == smoothed and identical(result.entry?.best, @choices.last())
  }

  claim if succeeds {
    result.advance() == retarded and result.is_rough() == (is_rough and retarded is not none)
  }

  marked = Cell { point: @point, obstacle: @obstacle, entry: none, later_faults: @later_faults }
  (some(before), some(advance)) = (smoothed, retarded) else return marked
  final = sweep.run_trial(setup.engine, @point, advance)

  // The promise doesn't rest on the test below, which is a last defense.
  prove final.is_acceptable()
  if not final.is_acceptable() { panic("a final entry failed its second simulation") }

  best = @choices.last() else panic("a cell with an entry has a choice")
  entry = Entry { final, best, smoothed: before, is_rough, most_torque_nm: @most_torque_nm }
  proof entry_is_true(setup, self, entry)
  Cell { ..marked, entry }
}
