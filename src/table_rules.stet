// What is promised of a built table, in the terms that `build` claims. They speak of the setup and
// of single simulations, and never of how the table was worked out. The rules' numbers are those in
// NOTES.md.
part of timing_map

// --- Which angles are acceptable ---

// The controller can use the angle (rule 3), it has no fault (rule 1), and it isn't too early
// (rule 2).
spec fn is_acceptable(setup: Setup, point: OperatingPoint, advance: Advance) -> Bool {
  setup.controller.can_use(advance)
    and sweep.run_trial(setup.engine, point, advance) returns trial
    and trial.is_acceptable()
    and beats_later_harm(setup, point, trial)
}

// Each later candidate that has the verdict `knock`, `pressure` or `exhaust` has less torque.
spec fn beats_later_harm(setup: Setup, point: OperatingPoint, trial: Trial) -> Bool {
  every advance: Advance {
    if advance < trial.advance
        and setup.controller.can_use(advance)
        and sweep.run_trial(setup.engine, point, advance) returns later
        and later.verdict is :fault(:knock | :pressure | :exhaust) {
      later.torque_nm() < trial.torque_nm()
    }
  }
}

// The trial is what a simulation of an acceptable angle gives at this point.
spec fn is_sound(setup: Setup, point: OperatingPoint, trial: Trial) -> Bool {
  is_acceptable(setup, point, trial.advance)
    and sweep.run_trial(setup.engine, point, trial.advance) returns again
    and identical(again, trial)
}

spec fn has_nothing_acceptable(setup: Setup, point: OperatingPoint) -> Bool {
  every advance: Advance { not is_acceptable(setup, point, advance) }
}

// No acceptable angle is later than this one.
spec fn has_nothing_later(setup: Setup, point: OperatingPoint, latest: Advance) -> Bool {
  every advance: Advance {
    if is_acceptable(setup, point, advance) { advance >= latest }
  }
}

// The angle is acceptable, and has more torque than the entry.
spec fn improves_on(
  setup: Setup,
  point: OperatingPoint,
  advance: Advance,
  entry: Advance?,
) -> Bool {
  is_acceptable(setup, point, advance)
    and entry is some(chosen)
    and sweep.run_trial(setup.engine, point, advance) returns better
    and sweep.run_trial(setup.engine, point, chosen) returns final
    and better.torque_nm() > final.torque_nm()
}

// --- Each cell by itself ---

// There is a cell for each speed and load, in its place, and each is right.
pub spec fn has_right_cells(setup: Setup, rows: Grid<Cell>) -> Bool {
  rows.size == setup.loads_kpa.size and every row, cells in rows {
    cells.size == setup.speeds_rpm.size and every column, cell in cells {
      cell.point.load_kpa == setup.loads_kpa[row]
        and cell.point.speed_rpm == setup.speeds_rpm[column]
        and cell.is_right(setup)
    }
  }
}

// All that's promised of one cell, whatever its neighbors are.
pub spec fn Cell.is_right(self, setup: Setup) -> Bool {
  opaque

  // Its letter and its `held_by` can be trusted (rule 8).
  if not @has_true_causes(setup) { return false }

  // It's marked only if it has no acceptable angle (rule 4).
  entry = @entry else return has_nothing_acceptable(setup, @point)

  // Its entry is acceptable, and safe to run (rules 1 to 4).
  is_sound(setup, @point, entry.final)
    and is_safe(setup, entry.final)
    // It gives up no torque by itself, and has no advance that gains none (rule 5).
    and is_best_choice(setup, @point, entry.best)
    and (if entry.final.advance == entry.smoothed {
      gains_from_advance(setup, @point, entry.final)
    })
    // Smoothing and the retard only delay it (rule 6).
    and entry.final.advance <= entry.smoothed <= entry.best.advance
    // It's rough only if it can't be delayed further (rule 7).
    and (if entry.is_rough { has_nothing_later(setup, @point, entry.final.advance) })
    // It's later than its best choice, as the letter `S` says, just if that costs torque (rule 8).
    and entry.is_later_than_best() == @gives_up_torque(setup)
    // It's weak, and so named on standard error, just if it has too little torque (rule 9).
    and has_true_weakness(setup, @point, entry)
}

// This spells rule 1 out, so that it holds whatever counts as acceptable.
spec fn is_safe(setup: Setup, trial: Trial) -> Bool {
  limits = setup.engine.limits
  trial.outcome.knock_integral <= 1.0 - setup.engine.knock.margin
    and trial.outcome.burns_in_time
    and (if limits.max_peak_kpa is some(max_kpa) { trial.outcome.peak_pressure_kpa <= max_kpa })
    and (if limits.max_exhaust_k is some(max_k) { trial.outcome.exhaust_k <= max_k })
}

spec fn is_best_choice(setup: Setup, point: OperatingPoint, best: Trial) -> Bool {
  is_sound(setup, point, best)
    and has_most_torque(setup, point, best)
    and gains_from_advance(setup, point, best)
}

// No acceptable angle has more torque.
spec fn has_most_torque(setup: Setup, point: OperatingPoint, best: Trial) -> Bool {
  every advance: Advance {
    if is_acceptable(setup, point, advance)
        and sweep.run_trial(setup.engine, point, advance) returns other {
      other.torque_nm() <= best.torque_nm()
    }
  }
}

// Advance that gains no torque only strains the engine. Whatever counts as acceptable, the one
// excuse for it is that the later spark wouldn't finish burning.
spec fn gains_from_advance(setup: Setup, point: OperatingPoint, trial: Trial) -> Bool {
  every advance: Advance {
    if advance < trial.advance
        and setup.controller.can_use(advance)
        and sweep.run_trial(setup.engine, point, advance) returns later
        and later.outcome.burns_in_time {
      later.torque_nm() < trial.torque_nm()
    }
  }
}

pub spec fn Cell.gives_up_torque(self, setup: Setup) -> Bool {
  any advance: Advance { improves_on(setup, @point, advance, @advance()) }
}

// --- What stops a cell (rule 8) ---

// The obstacle is true of any cell, and the later faults are true of one that's marked or rough.
spec fn Cell.has_true_causes(self, setup: Setup) -> Bool {
  has_obstacle(setup, @point, @entry?.best.advance, @obstacle)
    and if not @is_ready() { are_later_faults(setup, @point, @advance(), @later_faults) }
}

// The obstacle is what rules out the best choice's nearest rival, or the peak if there's no choice.
// A choice that has no rival is the peak.
pub spec fn has_obstacle(
  setup: Setup,
  point: OperatingPoint,
  chosen: Advance?,
  obstacle: Obstacle,
) -> Bool {
  opaque
  any advance: Advance {
    setup.controller.can_use(advance)
      and sweep.run_trial(setup.engine, point, advance) returns trial
      and (if chosen is some(best) and best != advance {
        is_nearest_rival(setup, point, best, advance)
      } else {
        is_peak(setup, point, trial)
      })
      and match obstacle {
        :fault(fault) => trial.verdict == :fault(fault)
        :range => chosen == advance and setup.controller.is_at_end(advance)
        :torque_peak => chosen == advance and not setup.controller.is_at_end(advance)
      }
  }
}

// Each other rival is further from the best choice, or as far and earlier.
spec fn is_nearest_rival(
  setup: Setup,
  point: OperatingPoint,
  best: Advance,
  nearest: Advance,
) -> Bool {
  is_rival(setup, point, best, nearest) and every advance: Advance {
    if is_rival(setup, point, best, advance) {
      ((nearest - best).abs(), nearest) <= ((advance - best).abs(), advance)
    }
  }
}

// The candidate beats the best choice, by more torque or by as much at a later angle, and it isn't
// too early.
spec fn is_rival(setup: Setup, point: OperatingPoint, best: Advance, advance: Advance) -> Bool {
  setup.controller.can_use(advance)
    and sweep.run_trial(setup.engine, point, best) returns chosen
    and sweep.run_trial(setup.engine, point, advance) returns other
    and (other.torque_nm() > chosen.torque_nm()
      or (other.torque_nm() == chosen.torque_nm() and advance < best))
    and if other.is_acceptable() { is_acceptable(setup, point, advance) }
}

// No candidate has more torque, whether it's acceptable or not, and each later one has less.
spec fn is_peak(setup: Setup, point: OperatingPoint, peak: Trial) -> Bool {
  every advance: Advance {
    if setup.controller.can_use(advance) {
      sweep.run_trial(setup.engine, point, advance) returns other
        and other.torque_nm() <= peak.torque_nm()
        and if advance < peak.advance { other.torque_nm() < peak.torque_nm() }
    }
  }
}

// The list has the faults of the later candidates and no others, and is only empty if there's no
// such candidate.
spec fn are_later_faults(
  setup: Setup,
  point: OperatingPoint,
  entry: Advance?,
  faults: [Fault],
) -> Bool {
  opaque
  (every fault: Fault {
    faults.has(fault) == has_later_fault(setup, point, entry, fault)
  }) and faults.is_empty() == every advance: Advance { not is_later(setup, entry, advance) }
}

spec fn has_later_fault(
  setup: Setup,
  point: OperatingPoint,
  entry: Advance?,
  fault: Fault,
) -> Bool {
  any advance: Advance {
    is_later(setup, entry, advance)
      and sweep.run_trial(setup.engine, point, advance) returns later
      and later.verdict == :fault(fault)
  }
}

// A candidate that's later than the entry. With no entry, every candidate is.
spec fn is_later(setup: Setup, entry: Advance?, advance: Advance) -> Bool {
  setup.controller.can_use(advance) and if entry is some(chosen) { advance < chosen }
}

// --- Smoothing (rules 5 and 7) ---

// Neighboring entries are within the allowed jumps, or else the earlier spark is flagged as rough.
spec fn is_smooth_or_flagged(setup: Setup, cells: Grid<Cell>) -> Bool {
  every row in 0..cells.size {
    every column, cell in cells[row] {
      (if column > 0 {
        are_near(cell, cells[row][column - 1], setup.smoothing.max_speed_jump_deg)
      })
        and (if row > 0 and column < cells[row - 1].size {
          are_near(cell, cells[row - 1][column], setup.smoothing.max_load_jump_deg)
        })
    }
  }
}

// The two entries are within a jump of each other, or else the earlier spark is flagged.
spec fn are_near(first: Cell, second: Cell, jump: Jump) -> Bool {
  (some(a), some(b)) = (first.advance(), second.advance()) else return true
  (a - b <= jump or first.is_rough()) and (b - a <= jump or second.is_rough())
}

// A cell is flagged only if it is too far ahead of a neighbor.
spec fn flags_only_rough(setup: Setup, cells: Grid<Cell>) -> Bool {
  every row in 0..cells.size {
    every column, cell in cells[row] {
      if cell.is_rough() and cell.advance() is some(advance) {
        setup.smoothing.is_too_far_ahead(advances_of(cells), row, column, advance)
      }
    }
  }
}

// Whatever smoothing does, the one excuse for giving up torque is a neighbor's entry.
spec fn wastes_no_torque(setup: Setup, cells: Grid<Cell>) -> Bool {
  every row in 0..cells.size {
    every column, cell in cells[row] {
      every advance: Advance {
        if improves_on(setup, cell.point, advance, cell.smoothed()) {
          setup.smoothing.is_too_far_ahead(smoothed_of(cells), row, column, advance)
        }
      }
    }
  }
}

// Neighbors could excuse each other's delay, so the table is also compared with every other one.
spec fn delays_least(setup: Setup, cells: Grid<Cell>) -> Bool {
  is_smoothed(setup, cells, smoothed_of(cells)) and every other: Grid<Advance?> {
    if is_smoothed(setup, cells, other) { is_no_earlier(other, cells) }
  }
}

// These entries, at the same points as the cells, keep all of smoothing's rules.
spec fn is_smoothed(setup: Setup, cells: Grid<Cell>, entries: Grid<Advance?>) -> Bool {
  entries.size == cells.size and every row in 0..cells.size {
    entries[row].size == cells[row].size and every column, cell in cells[row] {
      entry = entries[row][column]
      is_rough =
        entry is some(advance) and setup.smoothing.is_too_far_ahead(entries, row, column, advance)
      may_smooth_to(setup, cell.point, entry, is_rough)
    }
  }
}

// Smoothing may give a cell this entry, if it's rough only for want of a later angle.
spec fn may_smooth_to(
  setup: Setup,
  point: OperatingPoint,
  entry: Advance?,
  is_rough: Bool,
) -> Bool {
  opaque
  advance = entry else return has_nothing_acceptable(setup, point)
  is_worth_using(setup, point, advance) and if is_rough { has_nothing_later(setup, point, advance) }
}

// Smoothing may take an acceptable angle, unless a later one has as much torque.
spec fn is_worth_using(setup: Setup, point: OperatingPoint, advance: Advance) -> Bool {
  opaque
  is_acceptable(setup, point, advance) and every later: Advance {
    if later < advance and is_acceptable(setup, point, later) {
      improves_on(setup, point, advance, later)
    }
  }
}

spec fn is_no_earlier(other: Grid<Advance?>, cells: Grid<Cell>) -> Bool {
  every row, entries in other {
    every column, entry in entries {
      if entry is some(theirs) {
        cells.get(row)?.get(column)?.smoothed() is some(ours) and theirs <= ours
      }
    }
  }
}

spec fn advances_of(cells: Grid<Cell>) -> Grid<Advance?> {
  cells.map(row => row.map(cell => cell.advance()))
}

// The table as it would be with no retard.
spec fn smoothed_of(cells: Grid<Cell>) -> Grid<Advance?> {
  cells.map(row => row.map(cell => cell.smoothed()))
}

// --- The retard (rules 6 and 9) ---
// The shift is the retard, rounded up to whole steps. An entry's target is its smoothed angle,
// later by the shift.

// A retard makes no spark earlier, and changes no best choice (rule 6). That compares two tables,
// so it can't be a claim on `build`. Nothing calls it: it's proved because it's public.
pub proof fn retard_only_delays(setup: Setup, retard: Retard) {
  claim if build(setup, 0) returns plain and build(setup, retard) returns retarded {
    only_delays(plain, retarded)
  }

  if build(setup, 0) returns plain and build(setup, retard) returns retarded {
    tables_agree(setup, plain, retarded)
  }
}

// Each cell has the best choice and the smoothed angle that it has in the plain table, and its
// entry is no earlier.
spec fn only_delays(plain: Grid<Cell>, retarded: Grid<Cell>) -> Bool {
  opaque
  retarded.size == plain.size and every row, cells in plain {
    retarded[row].size == cells.size and every column, cell in cells {
      other = retarded[row][column]
      identical(other.entry?.best, cell.entry?.best)
        and other.smoothed() == cell.advance()
        and if other.entry is some(entry) { entry.final.advance <= entry.smoothed }
    }
  }
}

spec fn all_obey_retard(setup: Setup, cells: Grid<Cell>, shift: Shift) -> Bool {
  every row in 0..cells.size {
    every column, cell in cells[row] {
      obeys_retard(setup, cell.point, cell.smoothed(), shift, advances_of(cells), row, column)
    }
  }
}

// The entry is at least the shift later than it was, unless it has no later angle. It goes further
// than that only for a neighbor's sake, or to pass over angles that aren't acceptable.
spec fn obeys_retard(
  setup: Setup,
  point: OperatingPoint,
  smoothed: Advance?,
  shift: Shift,
  entries: Grid<Advance?>,
  row: Int,
  column: Int,
) -> Bool {
  opaque
  before = smoothed else return true
  entry = entries.get(row)?.get(column) else return false
  final = entry else return false
  target = before - shift
  if final > target { return has_nothing_later(setup, point, final) }
  final == target or every advance: Advance {
    is_nearer = advance == target and is_acceptable(setup, point, advance)
    is_better = advance < target and improves_on(setup, point, advance, final)
    if is_nearer or is_better {
      setup.smoothing.is_too_far_ahead(entries, row, column, advance)
    }
  }
}

// Neighbors could excuse each other for going further, so some cell has to have started it.
spec fn overshoots_only_for_gap(setup: Setup, cells: Grid<Cell>, shift: Shift) -> Bool {
  (any row in 0..cells.size {
    any cell in cells[row] { targets_gap(setup, cell.point, cell.smoothed(), shift) }
  })
    or every row in 0..cells.size {
      every cell in cells[row] { is_within_shift(cell.smoothed(), cell.advance(), shift) }
    }
}

// The target isn't acceptable, though a later one is.
spec fn targets_gap(setup: Setup, point: OperatingPoint, smoothed: Advance?, shift: Shift) -> Bool {
  opaque
  before = smoothed else return false
  (any later: Advance {
    later < before - shift and is_acceptable(setup, point, later)
  })
    and every target: Advance {
      if target == before - shift { not is_acceptable(setup, point, target) }
    }
}

spec fn is_within_shift(smoothed: Advance?, entry: Advance?, shift: Shift) -> Bool {
  if smoothed is some(before) { entry is some(advance) and advance >= before - shift }
}

// The retard moved the entry by just this much, or else there's no entry to move.
pub spec fn Cell.is_retarded_by(self, shift: Shift) -> Bool {
  if @entry is some(entry) { entry.final.advance == entry.smoothed - shift }
}

// --- When a table needs a warning (rules 7 and 9) ---

pub spec fn is_ready(cells: Grid<Cell>) -> Bool {
  every row in cells {
    every cell in row { cell.is_ready() }
  }
}

// The cell is neither marked nor rough.
pub spec fn Cell.is_ready(self) -> Bool { @entry is some(entry) and not entry.is_rough }

pub spec fn has_no_weak_entry(setup: Setup, cells: Grid<Cell>) -> Bool {
  every row in cells {
    every cell in row {
      if cell.entry is some(entry) { has_useful_torque(setup, cell.point, entry.final) }
    }
  }
}

// The entry is weak exactly when its torque isn't useful, and so whenever it has none.
spec fn has_true_weakness(setup: Setup, point: OperatingPoint, entry: Entry) -> Bool {
  entry.is_weak() == not has_useful_torque(setup, point, entry.final)
    and if entry.final.torque_nm() <= 0.0 { entry.is_weak() }
}

// The trial has more than a quarter of the torque of each of its cell's candidates.
spec fn has_useful_torque(setup: Setup, point: OperatingPoint, trial: Trial) -> Bool {
  exceeds_every_candidate(setup, point, 4.0 * trial.torque_nm())
}

spec fn exceeds_every_candidate(setup: Setup, point: OperatingPoint, torque_nm: F64) -> Bool {
  opaque
  every advance: Advance {
    if setup.controller.can_use(advance) {
      sweep.run_trial(setup.engine, point, advance) returns other and torque_nm > other.torque_nm()
    }
  }
}

// --- When there is a table at all ---

// No candidate's simulation overflows, at any speed with this load.
spec fn can_simulate_row(setup: Setup, load_kpa: Load) -> Bool {
  opaque
  every speed_rpm in setup.speeds_rpm {
    can_simulate(setup, OperatingPoint { speed_rpm, load_kpa })
  }
}

spec fn can_simulate(setup: Setup, point: OperatingPoint) -> Bool {
  every advance: Advance {
    if setup.controller.can_use(advance) { sweep.run_trial(setup.engine, point, advance) returns _ }
  }
}
