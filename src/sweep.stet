// Tries every candidate spark at one speed and load, and ranks the results.
import ./controller { Advance, Degrees }
import ./cycle { Outcome }
import ./engine { Engine }
import ./fault { Fault }
import ./quantities { OperatingPoint }

pub type Verdict = acceptable | fault(Fault) | too_early

pub fn Verdict.name(self) -> Str {
  match self {
    :acceptable => "acceptable"
    :fault(fault) => fault.name
    :too_early => "too_early"
  }
}

pub data Trial { advance: Advance, outcome: Outcome, verdict: Verdict }

// What stops a cell's best choice from gaining torque. It's printed as `best_limit`.
pub type Obstacle = torque_peak | range | fault(Fault)

pub fn Obstacle.name(self) -> Str {
  match self {
    :torque_peak => "torque_peak"
    :range => "range"
    :fault(fault) => fault.name
  }
}

pub fn Trial.is_acceptable(self) -> Bool { @verdict == :acceptable }

pub fn Trial.is_harmful(self) -> Bool { @verdict is :fault(fault) and fault.is_harmful }

pub fn Trial.torque_nm(self) -> F64 { @outcome.torque_nm }

// Judges one spark by itself. Only a whole sweep can tell that it's too early.
pub fn run_trial(engine: Engine, point: OperatingPoint, advance: Advance) -> Trial {
  claim if succeeds {
    result.advance == advance
      and identical(result.outcome, cycle.simulate(engine, point, F64(advance)))
      and result.verdict == judge(engine, result.outcome)
  }

  outcome = cycle.simulate(engine, point, F64(advance))
  Trial { advance, outcome, verdict: judge(engine, outcome) }
}

pub fn judge(engine: Engine, outcome: Outcome) -> Verdict {
  spec is_clear =
    outcome.knock_integral <= 1.0 - engine.knock.margin and outcome.knock_integral < 1.0
  spec burns_well = is_clear and outcome.burns_in_time
  spec keeps_pressure = if engine.limits.max_peak_kpa is some(max_kpa) {
    outcome.peak_pressure_kpa <= max_kpa
  }

  spec keeps_exhaust = if engine.limits.max_exhaust_k is some(max_k) { outcome.exhaust_k <= max_k }
  claim (result == :fault(:knock)) == not is_clear
  claim (result == :fault(:late_burn)) == (is_clear and not outcome.burns_in_time)
  claim (result == :fault(:pressure)) == (burns_well and not keeps_pressure)
  claim (result == :fault(:exhaust)) == (burns_well and keeps_pressure and not keeps_exhaust)
  claim (result == :acceptable) == (burns_well and keeps_pressure and keeps_exhaust)

  if not engine.knock.keeps_margin(outcome.knock_integral) { return :fault(:knock) }
  if not outcome.burns_in_time { return :fault(:late_burn) }
  if not engine.limits.allows_peak(outcome.peak_pressure_kpa) { return :fault(:pressure) }
  if not engine.limits.allows_exhaust(outcome.exhaust_k) { return :fault(:exhaust) }
  :acceptable
}

// A later spark doesn't always knock less, so a search that skipped candidates could miss some.
pub fn run(engine: Engine, point: OperatingPoint, candidates: [Advance]) -> List<Trial> {
  claim if succeeds {
    result.size == candidates.size and every at, trial in result {
      trial.advance == candidates[at]
        and is_judged(result, at, run_trial(engine, point, candidates[at]))
    }
  }

  rule_out_early(candidates.map(advance => run_trial(engine, point, advance)))
}

// The trial at this position is the one that was run alone, but for the verdict `too_early`.
pub spec fn is_judged(trials: [Trial], at: Int, alone: Trial) -> Bool {
  is_too_early = alone.is_acceptable() and has_later_harm(trials, at, alone.torque_nm())
  identical(trials[at], if is_too_early { Trial { ..alone, verdict: :too_early } } else { alone })
}

// A spark later than this position is harmful, with at least this much torque.
spec fn has_later_harm(trials: [Trial], at: Int, torque_nm: F64) -> Bool {
  any later in 0..at {
    trials[later].is_harmful() and trials[later].torque_nm() >= torque_nm
  }
}

// A spark far past the torque peak can keep the margin, by burning the charge before the piston has
// squeezed it, and its exhaust is cooler too. That's no way to avoid knock or to get inside a
// limit. The trials run from the latest spark to the earliest.
fn rule_out_early(trials: [Trial]) -> List<Trial> {
  claim result.size == trials.size and every at, trial in trials { is_judged(result, at, trial) }

  var judged = List<Trial>(), most_harmful_nm = -F64.infinity()
  for trial in trials {
    invariant every later in judged {
      if later.is_harmful() { later.torque_nm() <= most_harmful_nm }
    }

    invariant most_harmful_nm == -F64.infinity()
      or any later in judged { later.is_harmful() and later.torque_nm() == most_harmful_nm }

    if trial.is_harmful() { most_harmful_nm = max(most_harmful_nm, trial.torque_nm()) }
    is_too_early = trial.is_acceptable() and trial.torque_nm() <= most_harmful_nm
    judged.push(if is_too_early { Trial { ..trial, verdict: :too_early } } else { trial })
  }

  judged
}

pub spec fn is_in_order(trials: [Trial]) -> Bool {
  every at in 0..trials.size {
    every later in 0..at { trials[later].advance < trials[at].advance }
  }
}

pub spec fn is_as_good(choice: Trial, other: Trial) -> Bool {
  choice.advance <= other.advance and choice.torque_nm() >= other.torque_nm()
}

// The trials worth using: those that are acceptable, and have more torque than every acceptable
// spark that's later. The last is the best choice, and each is the next best to the one after it.
pub fn choices(trials: [Trial]) -> List<Trial> {
  proved require is_in_order(trials)
  claim is_in_order(result)
  claim every choice in result {
    choice.is_acceptable() and any trial in trials { identical(trial, choice) }
  }

  claim every trial in trials {
    if trial.is_acceptable() {
      any choice in result { is_as_good(choice, trial) }
    }
  }

  claim every choice in result {
    every trial in trials {
      if trial.is_acceptable() and trial.advance < choice.advance {
        trial.torque_nm() < choice.torque_nm()
      }
    }
  }

  claim result.is_empty() == every trial in trials { not trial.is_acceptable() }
  claim if result.first() is some(latest) {
    every trial in trials {
      if trial.is_acceptable() { trial.advance >= latest.advance }
    }
  }

  claim if result.last() is some(best) {
    every trial in trials {
      if trial.is_acceptable() { trial.torque_nm() <= best.torque_nm() }
    }
  }

  var kept = List<Trial>()
  for trial in trials {
    if not trial.is_acceptable() { continue }
    if kept.last() is some(best) and best.torque_nm() >= trial.torque_nm() { continue }
    kept.push(trial)
  }

  kept
}

pub fn acceptable_angles(trials: [Trial]) -> List<Advance> {
  claim every advance in result {
    any trial in trials { trial.advance == advance and trial.is_acceptable() }
  }

  claim every trial in trials {
    if trial.is_acceptable() { result.has(trial.advance) }
  }

  trials.filter(trial => trial.is_acceptable()).map(trial => trial.advance)
}

// The trial at this position has the most torque, and is the latest spark that has.
pub spec fn is_peak(trials: [Trial], at: Int) -> Bool {
  (every trial in trials { trial.torque_nm() <= trials[at].torque_nm() })
    and every later in 0..at { trials[later].torque_nm() < trials[at].torque_nm() }
}

pub fn find_peak(trials: [Trial]) -> Size {
  require not trials.is_empty()
  claim result < trials.size and is_peak(trials, result)

  trials.find_max_by(trial => trial.torque_nm()) else panic("there is a trial")
}

pub spec fn is_too_early_with_cause(trials: [Trial]) -> Bool {
  every at, trial in trials {
    if trial.verdict == :too_early { has_later_harm(trials, at, trial.torque_nm()) }
  }
}

// The trial would be chosen over the best choice, if its verdict allowed. One that's too early has
// no fault of its own to name.
pub fn Trial.is_rival_of(self, best: Trial) -> Bool {
  is_tied = @torque_nm() == best.torque_nm()
  @verdict != :too_early
    and (@torque_nm() > best.torque_nm() or (is_tied and @advance < best.advance))
}

fn Trial.distance_to(self, other: Trial) -> Degrees { (@advance - other.advance).abs() }

// The trial at this position is the best choice's nearest rival, or the later of two that are as
// near. If there's no rival, or no choice, it's the peak.
pub spec fn is_deciding(trials: [Trial], best: Trial?, at: Int) -> Bool {
  chosen = best else return is_peak(trials, at)
  if not any trial in trials { trial.is_rival_of(chosen) } { return is_peak(trials, at) }
  trials[at].is_rival_of(chosen) and every other, trial in trials {
    if trial.is_rival_of(chosen) {
      (trials[at].distance_to(chosen), at) <= (trial.distance_to(chosen), other)
    }
  }
}

fn find_deciding(trials: [Trial], best: Trial?) -> Size {
  require not trials.is_empty()
  claim result < trials.size and is_deciding(trials, best, result)

  chosen = best else return find_peak(trials)
  rivals = List.filled_by(trials.size, at => at).filter(at => trials[at].is_rival_of(chosen))
  rivals.min_by(at => trials[at].distance_to(chosen)) else find_peak(trials)
}

// The trial at this position is what the obstacle says it is.
pub spec fn stands_for(trials: [Trial], at: Int, obstacle: Obstacle) -> Bool {
  match obstacle {
    :fault(fault) => trials[at].verdict == :fault(fault)
    :range => trials[at].is_acceptable() and (at == 0 or at == trials.size - 1)
    :torque_peak => trials[at].is_acceptable() and 0 < at < trials.size - 1
  }
}

pub spec fn is_obstacle_of(trials: [Trial], best: Trial?, obstacle: Obstacle) -> Bool {
  opaque
  any at in 0..trials.size {
    is_deciding(trials, best, at) and stands_for(trials, at, obstacle)
  }
}

// If there's no best choice, the obstacle is what rules out the trial with the most torque.
pub fn obstacle(trials: [Trial], best: Trial?) -> Obstacle {
  require not trials.is_empty()
  proved require is_too_early_with_cause(trials)
  claim is_obstacle_of(trials, best, result)

  at = find_deciding(trials, best)

  // A later spark would have had as much torque as the peak, so the panic below is never reached.
  prove trials[at].verdict != :too_early
  match trials[at].verdict {
    :fault(fault) => :fault(fault)
    :acceptable => if 0 < at < trials.size - 1 { :torque_peak } else { :range }
    :too_early => panic("neither a rival nor the peak is too early")
  }
}

pub spec fn are_later_faults(trials: [Trial], listed: [Fault]) -> Bool {
  opaque
  every fault: Fault {
    is_found = any at, trial in trials {
      trial.verdict == :fault(fault) and every later in 0..at { not trials[later].is_acceptable() }
    }

    listed.has(fault) == is_found
  }
}

// The faults of the sparks that are later than every acceptable one. If none is acceptable, that's
// all of the sparks.
pub fn later_faults(trials: [Trial]) -> List<Fault> {
  claim every at in 0..result.size {
    every before in 0..at { Int(result[before]) < Int(result[at]) }
  }

  claim are_later_faults(trials, result)

  latest = trials.find_where(trial => trial.is_acceptable()) else trials.size
  Fault.all.filter(fault => trials[..latest].any(trial => trial.verdict == :fault(fault)))
}
