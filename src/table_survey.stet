// Sweeps each cell by itself, and keeps what smoothing and the retard will need. The code comes
// first, and then the terms of its claims.
part of timing_map

// What one cell's sweep found.
type Survey {
  point: OperatingPoint,
  obstacle: Obstacle,
  choices: List<Trial>,
  acceptable: List<Advance>,  // A retard may ask for one of these that isn't among the choices.
  later_faults: List<Fault>,
  most_torque_nm: Finite,
}

fn Survey.ladder(self) -> Ladder { @choices.map(choice => choice.advance) }

fn survey_all(setup: Setup) -> Grid<Survey> {
  claim succeeds == every load_kpa in setup.loads_kpa { can_simulate_row(setup, load_kpa) }
  claim if succeeds {
    result.size == setup.loads_kpa.size
      and every row, surveyed in result { is_surveyed(setup, setup.loads_kpa[row], surveyed) }
  }

  parallel.map(setup.loads_kpa, load_kpa => survey_row(setup, load_kpa))
}

fn survey_row(setup: Setup, load_kpa: Load) -> List<Survey> {
  claim succeeds == can_simulate_row(setup, load_kpa)
  claim if succeeds { is_surveyed(setup, load_kpa, result) }

  // This lets the prover go from one cell's failure to the whole row's.
  prove every speed_rpm in setup.speeds_rpm {
    if can_simulate_row(setup, load_kpa) {
      can_simulate(setup, OperatingPoint { speed_rpm, load_kpa })
    }
  }

  parallel.map(setup.speeds_rpm, speed_rpm => survey(setup, OperatingPoint { speed_rpm, load_kpa }))
}

fn survey(setup: Setup, point: OperatingPoint) -> Survey {
  claim succeeds == can_simulate(setup, point)
  claim if succeeds { identical(result.point, point) and result.is_right(setup) }
  claim if succeeds { result.misses_nothing(setup) }
  claim if succeeds { result.offers_what_it_may(setup) }
  claim if succeeds { result.lists_acceptable(setup) }

  trials = run_sweep(setup, point)
  choices = sweep.choices(trials)
  found = Survey {
    point,
    obstacle: sweep.obstacle(trials, choices.last()),
    choices,
    acceptable: sweep.acceptable_angles(trials),
    later_faults: sweep.later_faults(trials),
    most_torque_nm: trials[sweep.find_peak(trials)].torque_nm(),
  }

  proof survey_is_true(setup, trials, found)
  found
}

// The sweep accepts exactly the angles that the table's promises call acceptable.
fn run_sweep(setup: Setup, point: OperatingPoint) -> List<Trial> {
  claim succeeds == can_simulate(setup, point)
  claim if succeeds { not result.is_empty() and sweep.is_in_order(result) }
  claim if succeeds { sweep.is_too_early_with_cause(result) }
  claim if succeeds { is_whole_sweep(setup, point, result) }
  claim if succeeds {
    every trial in result {
      if trial.is_acceptable() { is_sound(setup, point, trial) }
    }
  }

  trials = sweep.run(setup.engine, point, setup.controller.candidates())
  prove every trial in trials {
    trial.is_acceptable() == is_acceptable(setup, point, trial.advance)
  }

  trials
}

// The trials are the controller's candidates, each with its own outcome and a true verdict.
spec fn is_whole_sweep(setup: Setup, point: OperatingPoint, trials: [Trial]) -> Bool {
  opaque
  (every at, trial in trials {
    setup.controller.can_use(trial.advance)
      and setup.controller.is_at_end(trial.advance) == (at == 0 or at == trials.size - 1)
      and sweep.run_trial(setup.engine, point, trial.advance) returns alone
      and alone.advance == trial.advance
      and identical(alone.outcome, trial.outcome)
      and alone.verdict == (if trial.verdict == :too_early { :acceptable } else { trial.verdict })
      and trial.is_acceptable() == is_acceptable(setup, point, trial.advance)
  })
    and every advance: Advance {
      if setup.controller.can_use(advance) {
        any trial in trials { trial.advance == advance }
      }
    }
}

spec fn Survey.is_right(self, setup: Setup) -> Bool {
  opaque
  if not has_obstacle(setup, @point, @choices.last()?.advance, @obstacle) { return false }
  if not are_later_faults(setup, @point, @choices.first()?.advance, @later_faults) { return false }
  if not is_most_torque(setup, @point, @most_torque_nm) { return false }
  best = @choices.last() else return has_nothing_acceptable(setup, @point)
  sweep.is_in_order(@choices)
    and has_most_torque(setup, @point, best)
    and has_nothing_later(setup, @point, @choices[0].advance)
    and every choice in @choices {
      is_sound(setup, @point, choice) and gains_from_advance(setup, @point, choice)
    }
}

// Some candidate has this torque, and none has more, whether it's acceptable or not.
spec fn is_most_torque(setup: Setup, point: OperatingPoint, torque_nm: F64) -> Bool {
  opaque
  (any advance: Advance {
    setup.controller.can_use(advance)
      and sweep.run_trial(setup.engine, point, advance) returns peak
      and peak.torque_nm() == torque_nm
  })
    and every advance: Advance {
      if setup.controller.can_use(advance) {
        sweep.run_trial(setup.engine, point, advance) returns other
          and other.torque_nm() <= torque_nm
      }
    }
}

// On the way from a choice to any angle with more torque, there's another choice.
spec fn Survey.misses_nothing(self, setup: Setup) -> Bool {
  opaque
  every choice in @choices {
    every advance: Advance {
      if improves_on(setup, @point, advance, choice.advance) {
        any next in @choices { choice.advance < next.advance <= advance }
      }
    }
  }
}

spec fn Survey.offers(self, entry: Advance?, is_rough: Bool) -> Bool {
  advance = entry else return @choices.is_empty()
  if is_rough { return @choices.first()?.advance == advance }
  any choice in @choices { choice.advance == advance }
}

spec fn Survey.offers_what_it_may(self, setup: Setup) -> Bool {
  opaque
  every entry: Advance? {
    every is_rough: Bool {
      @offers(entry, is_rough) == may_smooth_to(setup, @point, entry, is_rough)
    }
  }
}

spec fn Survey.lists_acceptable(self, setup: Setup) -> Bool {
  opaque
  every advance: Advance {
    @acceptable.has(advance) == is_acceptable(setup, @point, advance)
  }
}

spec fn is_surveyed(setup: Setup, load_kpa: F64, surveyed: [Survey]) -> Bool {
  surveyed.size == setup.speeds_rpm.size and every column, found in surveyed {
    found.point.load_kpa == load_kpa
      and found.point.speed_rpm == setup.speeds_rpm[column]
      and found.is_right(setup)
      and found.misses_nothing(setup)
      and found.offers_what_it_may(setup)
      and found.lists_acceptable(setup)
  }
}

spec fn is_offered(setup: Setup, surveys: Grid<Survey>, entries: Grid<Advance?>) -> Bool {
  entries.size == surveys.size and every row, surveyed in surveys {
    entries[row].size == surveyed.size and every column, found in surveyed {
      found.offers(entries[row][column], setup.smoothing.is_rough(entries, row, column))
    }
  }
}
