// Ties what the surveys offer to the terms of the table's claims.
part of timing_map

// What was found among the sweep's trials is true of the setup.
proof fn survey_is_true(setup: Setup, trials: [Trial], found: Survey) {
  require not trials.is_empty() and sweep.is_in_order(trials)
  require sweep.is_too_early_with_cause(trials) and is_whole_sweep(setup, found.point, trials)
  require every trial in trials {
    if trial.is_acceptable() { is_sound(setup, found.point, trial) }
  }

  require identical(found.choices, sweep.choices(trials))
  require sweep.is_obstacle_of(trials, found.choices.last(), found.obstacle)
  require sweep.are_later_faults(trials, found.later_faults)
  require found.most_torque_nm == trials[sweep.find_peak(trials)].torque_nm()
  claim found.is_right(setup) and found.misses_nothing(setup) and found.offers_what_it_may(setup)

  point = found.point
  choices = found.choices
  prove every choice in choices { is_sound(setup, point, choice) }
  prove every choice in choices { gains_from_advance(setup, point, choice) }
  prove every choice in choices { is_worth_using(setup, point, choice.advance) }
  prove every advance: Advance {
    if is_acceptable(setup, point, advance)
        and sweep.run_trial(setup.engine, point, advance) returns other {
      any choice in choices { sweep.is_as_good(choice, other) }
    }
  }

  prove if choices.last() is some(best) { has_most_torque(setup, point, best) }
  obstacle_is_true(setup, point, trials, choices.last(), found.obstacle)
  faults_are_complete(setup, point, trials, choices.first()?.advance, found.later_faults)
  most_torque_is_true(setup, point, trials, sweep.find_peak(trials))
  prove found.is_right(setup)
  offers_are_complete(setup, found)
}

proof fn offers_are_complete(setup: Setup, found: Survey) {
  require found.is_right(setup)
  require every choice in found.choices { is_worth_using(setup, found.point, choice.advance) }
  require every advance: Advance {
    if is_acceptable(setup, found.point, advance) {
      any choice in found.choices {
        choice.advance <= advance and not improves_on(setup, found.point, advance, choice.advance)
      }
    }
  }

  claim found.misses_nothing(setup)
  claim found.offers_what_it_may(setup)

  prove every advance: Advance {
    if is_worth_using(setup, found.point, advance) {
      any choice in found.choices { choice.advance == advance }
    }
  }
}

proof fn smoothed_is_offered(
  setup: Setup,
  surveys: Grid<Survey>,
  cells: Grid<Cell>,
  entries: Grid<Advance?>,
) {
  require cells.size == surveys.size and every row in 0..cells.size {
    cells[row].size == surveys[row].size and every column, cell in cells[row] {
      identical(cell.point, surveys[row][column].point)
        and surveys[row][column].offers_what_it_may(setup)
    }
  }

  claim is_smoothed(setup, cells, entries) == is_offered(setup, surveys, entries)

  prove every row in 0..min(cells.size, entries.size) {
    every column in 0..min(cells[row].size, entries[row].size) {
      entry = entries[row][column]
      is_rough =
        entry is some(advance) and setup.smoothing.is_too_far_ahead(entries, row, column, advance)
      is_rough == setup.smoothing.is_rough(entries, row, column)
        and may_smooth_to(setup, cells[row][column].point, entry, is_rough)
          == surveys[row][column].offers(entry, is_rough)
    }
  }
}

// It's one of the acceptable trials, and none of them is its rival. With no such trial, it's none.
spec fn is_best_of(trials: [Trial], best: Trial?) -> Bool {
  (if best is some(chosen) {
    chosen.is_acceptable() and any trial in trials { identical(trial, chosen) }
  })
    and every trial in trials {
      if trial.is_acceptable() { best is some(chosen) and not trial.is_rival_of(chosen) }
    }
}

proof fn peak_is_true(setup: Setup, point: OperatingPoint, trials: [Trial], at: Int) {
  require sweep.is_in_order(trials) and is_whole_sweep(setup, point, trials)
  require 0 <= at < trials.size and sweep.is_peak(trials, at)
  claim sweep.run_trial(setup.engine, point, trials[at].advance) returns alone
    and is_peak(setup, point, alone)
}

proof fn most_torque_is_true(setup: Setup, point: OperatingPoint, trials: [Trial], at: Int) {
  require sweep.is_in_order(trials) and is_whole_sweep(setup, point, trials)
  require 0 <= at < trials.size and sweep.is_peak(trials, at)
  claim is_most_torque(setup, point, trials[at].torque_nm())
}

// What an entry says of itself is true: whether it gives up torque, and whether it has too little.
proof fn entry_is_true(setup: Setup, found: Survey, entry: Entry) {
  require found.is_right(setup) and found.misses_nothing(setup)
  require found.offers(entry.smoothed, false) and identical(found.choices.last(), entry.best)
  require is_sound(setup, found.point, entry.final) and entry.final.advance <= entry.smoothed
  require identical(entry.final, sweep.run_trial(setup.engine, found.point, entry.final.advance))
  require entry.most_torque_nm == found.most_torque_nm
  claim entry.smoothed <= entry.best.advance
  claim entry.is_later_than_best()
    == any better: Advance { improves_on(setup, found.point, better, entry.final.advance) }

  claim has_true_weakness(setup, found.point, entry)

  advance = entry.final.advance
  best = entry.best
  prove advance <= entry.smoothed <= best.advance
  prove is_sound(setup, found.point, best) and gains_from_advance(setup, found.point, best)
  prove if advance < best.advance { improves_on(setup, found.point, best.advance, advance) }
  prove if advance == best.advance { entry.final.torque_nm() == best.torque_nm() }
  prove every other: Advance {
    if improves_on(setup, found.point, other, advance) { advance < best.advance }
  }

  weakness_is_true(setup, found.point, entry)
}

proof fn most_stands_for_all(setup: Setup, point: OperatingPoint, most_nm: F64, torque_nm: F64) {
  require is_most_torque(setup, point, most_nm)
  claim exceeds_every_candidate(setup, point, torque_nm) == (torque_nm > most_nm)
}

proof fn weakness_is_true(setup: Setup, point: OperatingPoint, entry: Entry) {
  require is_most_torque(setup, point, entry.most_torque_nm) and is_sound(setup, point, entry.final)
  claim has_true_weakness(setup, point, entry)

  most_stands_for_all(setup, point, entry.most_torque_nm, 4.0 * entry.final.torque_nm())
  most_stands_for_all(setup, point, entry.most_torque_nm, entry.final.torque_nm())
  prove not exceeds_every_candidate(setup, point, entry.final.torque_nm())
  prove if entry.final.torque_nm() <= 0.0 {
    4.0 * entry.final.torque_nm() <= entry.final.torque_nm()
  }
}

pub proof fn weak_cells_are_true(setup: Setup, cells: Grid<Cell>) {
  require has_right_cells(setup, cells)
  claim has_no_weak_entry(setup, cells) == every row in cells {
    every cell in row { not cell.is_weak() }
  }
}

proof fn rival_is_true(setup: Setup, point: OperatingPoint, trials: [Trial], best: Trial, at: Int) {
  require sweep.is_in_order(trials) and is_whole_sweep(setup, point, trials)
  require any trial in trials { identical(trial, best) }
  require 0 <= at < trials.size and trials[at].is_rival_of(best)
  require sweep.is_deciding(trials, best, at)
  claim is_nearest_rival(setup, point, best.advance, trials[at].advance)
}

proof fn obstacle_is_true(
  setup: Setup,
  point: OperatingPoint,
  trials: [Trial],
  best: Trial?,
  obstacle: Obstacle,
) {
  require sweep.is_in_order(trials) and sweep.is_too_early_with_cause(trials)
  require is_whole_sweep(setup, point, trials) and is_best_of(trials, best)
  require sweep.is_obstacle_of(trials, best, obstacle)
  claim has_obstacle(setup, point, best?.advance, obstacle)

  prove every at in 0..trials.size {
    if sweep.is_deciding(trials, best, at) and sweep.stands_for(trials, at, obstacle) {
      has_obstacle(setup, point, best?.advance, obstacle)
    }
  } by {
    prove trials[at].verdict != :too_early
    if best is some(chosen) and trials[at].is_rival_of(chosen) {
      rival_is_true(setup, point, trials, chosen, at)
      prove chosen.advance != trials[at].advance and not trials[at].is_acceptable()
    } else {
      peak_is_true(setup, point, trials, at)
      prove if best is some(chosen) { chosen.advance == trials[at].advance }
    }
  }
}

proof fn faults_are_complete(
  setup: Setup,
  point: OperatingPoint,
  trials: [Trial],
  latest: Advance?,
  faults: [Fault],
) {
  require not trials.is_empty() and sweep.is_in_order(trials)
  require sweep.is_too_early_with_cause(trials) and is_whole_sweep(setup, point, trials)
  require sweep.are_later_faults(trials, faults)
  require if latest is some(chosen) {
    any trial in trials { trial.is_acceptable() and trial.advance == chosen }
  }

  require every trial in trials {
    if trial.is_acceptable() { latest is some(chosen) and chosen <= trial.advance }
  }

  claim are_later_faults(setup, point, latest, faults)

  prove every fault: Fault {
    if has_later_fault(setup, point, latest, fault) { faults.has(fault) }
  }

  // The latest candidate of all is never too early, so it has a fault unless it's the entry.
  prove trials[0].verdict != :too_early
}
