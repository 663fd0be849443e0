// Builds the ignition table: sweeps every cell, smooths the best choices, and simulates each final
// entry again.
import parallel
import ./controller { Advance }
import ./quantities { OperatingPoint, Positive }
import ./setup { Setup }
import ./smoothing { Grid, Jump, Ladder }
import ./sweep { Limit, Trial }

pub data Cell {
  point: OperatingPoint,
  limit: Limit,   // What limited the best choice, before any smoothing.
  entry: Entry?,  // A marked cell has none.
}

pub data Entry {
  final: Trial,
  best: Trial,
  is_rough: Bool,  // It's too far ahead of a neighbor, and has no later angle that's acceptable.
}

pub fn Cell.advance(self) -> Advance? { @entry?.final.advance }

pub fn Cell.is_rough(self) -> Bool { @entry is some(entry) and entry.is_rough }

pub fn Entry.is_delayed(self) -> Bool { @final.advance < @best.advance }

// The cell needs nobody's attention.
pub spec fn Cell.is_ready(self) -> Bool { @entry is some(entry) and not entry.is_rough }

pub spec fn is_ready(cells: Grid<Cell>) -> Bool {
  every row in cells {
    every cell in row { cell.is_ready() }
  }
}

spec fn is_acceptable(setup: Setup, point: OperatingPoint, advance: Advance) -> Bool {
  setup.controller.can_use(advance)
    and sweep.run_trial(setup.engine, point, advance) returns trial
    and trial.is_acceptable()
    and beats_later_knock(setup, point, trial)
}

// Each later candidate that breaks the knock margin has less torque.
spec fn beats_later_knock(setup: Setup, point: OperatingPoint, trial: Trial) -> Bool {
  every advance: Advance {
    if advance < trial.advance
        and setup.controller.can_use(advance)
        and sweep.run_trial(setup.engine, point, advance) returns later
        and later.verdict == :knock {
      later.torque_nm() < trial.torque_nm()
    }
  }
}

// Advance that gains no torque only strains the engine. Whatever counts as acceptable, the one
// excuse for it is that the later spark wouldn't finish burning.
spec fn gains_from_advance(setup: Setup, point: OperatingPoint, trial: Trial) -> Bool {
  every advance: Advance {
    if advance < trial.advance
        and setup.controller.can_use(advance)
        and sweep.run_trial(setup.engine, point, advance) returns later
        and later.outcome.burns_in_time {
      later.torque_nm() < trial.torque_nm()
    }
  }
}

// The trial is what a simulation of an acceptable angle gives at this point.
spec fn is_sound(setup: Setup, point: OperatingPoint, trial: Trial) -> Bool {
  is_acceptable(setup, point, trial.advance)
    and sweep.run_trial(setup.engine, point, trial.advance) returns again
    and identical(again, trial)
}

spec fn has_most_torque(setup: Setup, point: OperatingPoint, best: Trial) -> Bool {
  every advance: Advance {
    if is_acceptable(setup, point, advance)
        and sweep.run_trial(setup.engine, point, advance) returns other {
      other.torque_nm() <= best.torque_nm()
    }
  }
}

spec fn has_nothing_later(setup: Setup, point: OperatingPoint, latest: Advance) -> Bool {
  every advance: Advance {
    if is_acceptable(setup, point, advance) { advance >= latest }
  }
}

// No candidate has more torque, whether it's acceptable or not, and each later one has less.
spec fn is_peak(setup: Setup, point: OperatingPoint, peak: Trial) -> Bool {
  every advance: Advance {
    if setup.controller.can_use(advance) {
      sweep.run_trial(setup.engine, point, advance) returns other
        and other.torque_nm() <= peak.torque_nm()
        and if advance < peak.advance { other.torque_nm() < peak.torque_nm() }
    }
  }
}

// The limit is what rules out the peak. If nothing does, the chosen angle is the peak.
pub spec fn is_limited_by(
  setup: Setup,
  point: OperatingPoint,
  chosen: Advance?,
  limit: Limit,
) -> Bool {
  opaque
  any advance: Advance {
    setup.controller.can_use(advance)
      and sweep.run_trial(setup.engine, point, advance) returns peak
      and is_peak(setup, point, peak)
      and match limit {
        :knock => peak.verdict == :knock
        :late_burn => peak.verdict == :late_burn
        :range => chosen == advance and setup.controller.is_at_end(advance)
        :torque_peak => chosen == advance and not setup.controller.is_at_end(advance)
      }
  }
}

// All that's promised of one cell, whatever its neighbors hold.
pub spec fn Cell.is_right(self, setup: Setup) -> Bool {
  opaque
  if not is_limited_by(setup, @point, @entry?.best.advance, @limit) { return false }
  entry = @entry else return every advance: Advance { not is_acceptable(setup, @point, advance) }
  is_sound(setup, @point, entry.final)
    and is_sound(setup, @point, entry.best)
    and has_most_torque(setup, @point, entry.best)
    and gains_from_advance(setup, @point, entry.final)
    and gains_from_advance(setup, @point, entry.best)
    and entry.is_delayed() == @gives_up_torque(setup)
    and entry.final.advance <= entry.best.advance
    and if entry.is_rough { has_nothing_later(setup, @point, entry.final.advance) }
}

pub spec fn has_right_cells(setup: Setup, rows: Grid<Cell>) -> Bool {
  rows.size == setup.loads_kpa.size and every row, cells in rows {
    cells.size == setup.speeds_rpm.size and every column, cell in cells {
      cell.point.load_kpa == setup.loads_kpa[row]
        and cell.point.speed_rpm == setup.speeds_rpm[column]
        and cell.is_right(setup)
    }
  }
}

spec fn is_smooth_or_flagged(setup: Setup, cells: Grid<Cell>) -> Bool {
  every row in 0..cells.size {
    every column, cell in cells[row] {
      (if column > 0 {
        are_near(cell, cells[row][column - 1], setup.smoothing.max_speed_jump_deg)
      })
        and (if row > 0 and column < cells[row - 1].size {
          are_near(cell, cells[row - 1][column], setup.smoothing.max_load_jump_deg)
        })
    }
  }
}

// The two entries are within a jump of each other, or else the earlier spark is flagged.
spec fn are_near(first: Cell, second: Cell, jump: Jump) -> Bool {
  (some(a), some(b)) = (first.advance(), second.advance()) else return true
  (a - b <= jump or first.is_rough()) and (b - a <= jump or second.is_rough())
}

spec fn advances_of(cells: Grid<Cell>) -> Grid<Advance?> {
  cells.map(row => row.map(cell => cell.advance()))
}

// The angle is acceptable, and has more torque than the entry.
spec fn improves_on(
  setup: Setup,
  point: OperatingPoint,
  advance: Advance,
  entry: Advance?,
) -> Bool {
  is_acceptable(setup, point, advance)
    and entry is some(chosen)
    and sweep.run_trial(setup.engine, point, advance) returns better
    and sweep.run_trial(setup.engine, point, chosen) returns final
    and better.torque_nm() > final.torque_nm()
}

pub spec fn Cell.gives_up_torque(self, setup: Setup) -> Bool {
  any advance: Advance { improves_on(setup, @point, advance, @advance()) }
}

// Whatever smoothing does, the one excuse for giving up torque is a neighbor's entry.
spec fn wastes_no_torque(setup: Setup, cells: Grid<Cell>) -> Bool {
  every row in 0..cells.size {
    every column, cell in cells[row] {
      every advance: Advance {
        if improves_on(setup, cell.point, advance, cell.advance()) {
          setup.smoothing.is_too_far_ahead(advances_of(cells), row, column, advance)
        }
      }
    }
  }
}

// Smoothing may take an acceptable angle, unless a later one has as much torque.
spec fn is_worth_using(setup: Setup, point: OperatingPoint, advance: Advance) -> Bool {
  opaque
  is_acceptable(setup, point, advance) and every later: Advance {
    if later < advance and is_acceptable(setup, point, later) {
      improves_on(setup, point, advance, later)
    }
  }
}

// A cell may hold this, if it's rough only for want of a later angle.
spec fn may_hold(setup: Setup, point: OperatingPoint, entry: Advance?, is_rough: Bool) -> Bool {
  opaque
  advance = entry else return every advance: Advance { not is_acceptable(setup, point, advance) }
  is_worth_using(setup, point, advance) and if is_rough { has_nothing_later(setup, point, advance) }
}

// These entries, at the same points as the cells, keep all of smoothing's rules.
spec fn is_smoothed(setup: Setup, cells: Grid<Cell>, entries: Grid<Advance?>) -> Bool {
  entries.size == cells.size and every row in 0..cells.size {
    entries[row].size == cells[row].size and every column, cell in cells[row] {
      entry = entries[row][column]
      is_rough =
        entry is some(advance) and setup.smoothing.is_too_far_ahead(entries, row, column, advance)
      may_hold(setup, cell.point, entry, is_rough)
    }
  }
}

// Neighbors could excuse each other's delay, so the table is also compared with every other one.
spec fn delays_least(setup: Setup, cells: Grid<Cell>) -> Bool {
  is_smoothed(setup, cells, advances_of(cells)) and every other: Grid<Advance?> {
    if is_smoothed(setup, cells, other) { is_no_earlier(other, cells) }
  }
}

spec fn is_no_earlier(other: Grid<Advance?>, cells: Grid<Cell>) -> Bool {
  every row, entries in other {
    every column, entry in entries {
      if entry is some(theirs) {
        cells.get(row)?.get(column)?.advance() is some(ours) and theirs <= ours
      }
    }
  }
}

spec fn can_simulate(setup: Setup, point: OperatingPoint) -> Bool {
  every advance: Advance {
    if setup.controller.can_use(advance) { sweep.run_trial(setup.engine, point, advance) returns _ }
  }
}

spec fn can_simulate_row(setup: Setup, load_kpa: Positive) -> Bool {
  opaque
  every speed_rpm in setup.speeds_rpm {
    can_simulate(setup, OperatingPoint { speed_rpm, load_kpa })
  }
}

pub fn build(setup: Setup) -> Grid<Cell> {
  claim succeeds == every load_kpa in setup.loads_kpa { can_simulate_row(setup, load_kpa) }
  claim if succeeds { has_right_cells(setup, result) }
  claim if succeeds { is_smooth_or_flagged(setup, result) }
  claim if succeeds { wastes_no_torque(setup, result) }
  claim if succeeds { delays_least(setup, result) }

  surveys = survey_all(setup)
  advances = smooth(setup, surveys)
  cells = List.filled_by(surveys.size, row => finish_row(setup, surveys[row], advances, row))
  prove every row in 0..cells.size {
    cells[row].size == surveys[row].size and every column, cell in cells[row] {
      cell.advance() == advances[row][column]
        and cell.is_rough() == setup.smoothing.is_rough(advances, row, column)
    }
  }

  prove every entries: Grid<Advance?> {
    is_smoothed(setup, cells, entries) == is_offered(setup, surveys, entries)
  } by {
    smoothed_is_offered(setup, surveys, cells, entries)
  }

  prove identical(advances_of(cells), advances)
  cells
}

fn survey_all(setup: Setup) -> Grid<Survey> {
  claim succeeds == every load_kpa in setup.loads_kpa { can_simulate_row(setup, load_kpa) }
  claim if succeeds {
    result.size == setup.loads_kpa.size
      and every row, cells in result { is_surveyed(setup, setup.loads_kpa[row], cells) }
  }

  parallel.map(setup.loads_kpa, load_kpa => survey_row(setup, load_kpa))
}

spec fn is_surveyed(setup: Setup, load_kpa: F64, cells: [Survey]) -> Bool {
  cells.size == setup.speeds_rpm.size and every column, cell in cells {
    cell.point.load_kpa == load_kpa
      and cell.point.speed_rpm == setup.speeds_rpm[column]
      and cell.is_right(setup)
      and cell.misses_nothing(setup)
      and cell.offers_what_it_may(setup)
  }
}

fn survey_row(setup: Setup, load_kpa: Positive) -> List<Survey> {
  claim succeeds == can_simulate_row(setup, load_kpa)
  claim if succeeds { is_surveyed(setup, load_kpa, result) }

  parallel.map(setup.speeds_rpm, speed_rpm => survey(setup, OperatingPoint { speed_rpm, load_kpa }))
}

spec fn is_offered(setup: Setup, surveys: Grid<Survey>, entries: Grid<Advance?>) -> Bool {
  entries.size == surveys.size and every row, cells in surveys {
    entries[row].size == cells.size and every column, cell in cells {
      cell.offers(entries[row][column], setup.smoothing.is_rough(entries, row, column))
    }
  }
}

fn smooth(setup: Setup, surveys: Grid<Survey>) -> Grid<Advance?> {
  proved require every cells in surveys {
    every cell in cells { cell.misses_nothing(setup) }
  }

  claim is_offered(setup, surveys, result)
  claim every row, cells in surveys {
    every column, cell in cells {
      every advance: Advance {
        if improves_on(setup, cell.point, advance, result[row][column]) {
          setup.smoothing.is_too_far_ahead(result, row, column, advance)
        }
      }
    }
  }

  claim every other: Grid<Advance?> {
    if is_offered(setup, surveys, other) { smoothing.is_no_earlier(other, result) }
  }

  ladders: Grid<Ladder> = surveys.map(row => row.map(cell => cell.ladder()))
  prove every other: Grid<Advance?> {
    if is_offered(setup, surveys, other) { smoothing.is_picked_from(other, ladders) }
  }

  prove every other: Grid<Advance?> {
    if is_offered(setup, surveys, other) { setup.smoothing.is_settled(other, ladders) }
  }

  setup.smoothing.apply(ladders)
}

fn finish_row(setup: Setup, surveys: [Survey], advances: Grid<Advance?>, row: Size) -> List<Cell> {
  proved require row < advances.size and advances[row].size == surveys.size
  proved require every column, cell in surveys {
    cell.is_right(setup)
      and cell.misses_nothing(setup)
      and cell.offers(advances[row][column], setup.smoothing.is_rough(advances, row, column))
  }

  claim succeeds
  claim if succeeds {
    result.size == surveys.size and every column, cell in result {
      identical(cell.point, surveys[column].point)
        and cell.is_right(setup)
        and cell.advance() == advances[row][column]
        and cell.is_rough() == setup.smoothing.is_rough(advances, row, column)
    }
  }

  List.filled_by(surveys.size, column => {
    is_rough = setup.smoothing.is_rough(advances, row, column)
    surveys[column].finish(setup, advances[row][column], is_rough)
  })
}

// What one cell's sweep found.
type Survey { point: OperatingPoint, limit: Limit, choices: List<Trial> }

spec fn Survey.is_right(self, setup: Setup) -> Bool {
  opaque
  if not is_limited_by(setup, @point, @choices.last()?.advance, @limit) { return false }
  best = @choices.last()
    else return every advance: Advance { not is_acceptable(setup, @point, advance) }
  sweep.is_in_order(@choices)
    and has_most_torque(setup, @point, best)
    and has_nothing_later(setup, @point, @choices[0].advance)
    and every choice in @choices {
      is_sound(setup, @point, choice) and gains_from_advance(setup, @point, choice)
    }
}

// On the way from a choice to any angle with more torque, there's another choice.
spec fn Survey.misses_nothing(self, setup: Setup) -> Bool {
  opaque
  every choice in @choices {
    every advance: Advance {
      if improves_on(setup, @point, advance, choice.advance) {
        any next in @choices { choice.advance < next.advance <= advance }
      }
    }
  }
}

spec fn Survey.offers(self, entry: Advance?, is_rough: Bool) -> Bool {
  advance = entry else return @choices.is_empty()
  if is_rough { return @choices.first()?.advance == advance }
  any choice in @choices { choice.advance == advance }
}

spec fn Survey.offers_what_it_may(self, setup: Setup) -> Bool {
  opaque
  every entry: Advance? {
    every is_rough: Bool {
      @offers(entry, is_rough) == may_hold(setup, @point, entry, is_rough)
    }
  }
}

fn survey(setup: Setup, point: OperatingPoint) -> Survey {
  claim succeeds == can_simulate(setup, point)
  claim if succeeds { identical(result.point, point) and result.is_right(setup) }
  claim if succeeds { result.misses_nothing(setup) }
  claim if succeeds { result.offers_what_it_may(setup) }

  trials = run_sweep(setup, point)
  choices = sweep.choices(trials)
  prove every choice in choices { is_sound(setup, point, choice) }
  prove every choice in choices { gains_from_advance(setup, point, choice) }
  prove every choice in choices { is_worth_using(setup, point, choice.advance) }
  limit = sweep.limit(trials)
  prove every at, trial in trials {
    if sweep.is_peak(trials, at) { is_peak(setup, point, trial) }
  }

  prove every at, trial in trials {
    if sweep.is_peak(trials, at) and trial.is_acceptable() {
      choices.last()?.advance == trial.advance
    }
  }

  prove is_limited_by(setup, point, choices.last()?.advance, limit)
  found = Survey { point, limit, choices }
  prove found.is_right(setup)
  proof offers_are_complete(setup, found)
  found
}

// The sweep accepts exactly the angles that the table's promises call acceptable.
fn run_sweep(setup: Setup, point: OperatingPoint) -> List<Trial> {
  claim succeeds == can_simulate(setup, point)
  claim if succeeds { not result.is_empty() and sweep.is_in_order(result) }
  claim if succeeds { sweep.is_too_early_with_cause(result) }
  claim if succeeds {
    every trial in result {
      if trial.is_acceptable() { is_sound(setup, point, trial) }
    }
  }

  claim if succeeds {
    every advance: Advance {
      if is_acceptable(setup, point, advance) {
        any trial in result { trial.advance == advance and trial.is_acceptable() }
      }
    }
  }

  trials = sweep.run(setup.engine, point, setup.controller.candidates())
  prove every trial in trials {
    trial.is_acceptable() == is_acceptable(setup, point, trial.advance)
  }

  trials
}

fn Survey.ladder(self) -> Ladder { @choices.map(choice => choice.advance) }

fn Survey.finish(self, setup: Setup, smoothed: Advance?, is_rough: Bool) -> Cell {
  proved require @is_right(setup) and @misses_nothing(setup)
  proved require @offers(smoothed, is_rough)
  claim succeeds
  claim if succeeds { identical(result.point, @point) and result.is_right(setup) }
  claim if succeeds {
    result.advance() == smoothed and result.is_rough() == (is_rough and smoothed is not none)
  }

  advance = smoothed else return Cell { point: @point, limit: @limit, entry: none }
  final = sweep.run_trial(setup.engine, @point, advance)

  // The promise doesn't rest on the test below, which is a last defense.
  prove final.is_acceptable()
  if not final.is_acceptable() { panic("a final entry failed its second simulation") }

  best = @choices.last() else panic("a cell with an entry has a choice")
  prove if advance < best.advance { improves_on(setup, @point, best.advance, advance) }
  prove if advance == best.advance { final.torque_nm() == best.torque_nm() }
  prove every other: Advance {
    if improves_on(setup, @point, other, advance) { advance < best.advance }
  }

  Cell { point: @point, limit: @limit, entry: Entry { final, best, is_rough } }
}

proof fn offers_are_complete(setup: Setup, found: Survey) {
  require found.is_right(setup)
  require every choice in found.choices { is_worth_using(setup, found.point, choice.advance) }
  require every advance: Advance {
    if is_acceptable(setup, found.point, advance) {
      any choice in found.choices {
        choice.advance <= advance and not improves_on(setup, found.point, advance, choice.advance)
      }
    }
  }

  claim found.misses_nothing(setup)
  claim found.offers_what_it_may(setup)

  prove every advance: Advance {
    if is_worth_using(setup, found.point, advance) {
      any choice in found.choices { choice.advance == advance }
    }
  }
}

proof fn smoothed_is_offered(
  setup: Setup,
  surveys: Grid<Survey>,
  cells: Grid<Cell>,
  entries: Grid<Advance?>,
) {
  require cells.size == surveys.size and every row in 0..cells.size {
    cells[row].size == surveys[row].size and every column, cell in cells[row] {
      identical(cell.point, surveys[row][column].point)
        and surveys[row][column].offers_what_it_may(setup)
    }
  }

  claim is_smoothed(setup, cells, entries) == is_offered(setup, surveys, entries)

  prove every row in 0..min(cells.size, entries.size) {
    every column in 0..min(cells[row].size, entries[row].size) {
      entry = entries[row][column]
      is_rough =
        entry is some(advance) and setup.smoothing.is_too_far_ahead(entries, row, column, advance)
      is_rough == setup.smoothing.is_rough(entries, row, column)
        and may_hold(setup, cells[row][column].point, entry, is_rough)
          == surveys[row][column].offers(entry, is_rough)
    }
  }
}
