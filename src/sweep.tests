import ./limits { Limits }
import ./samples { boosted_setup, full_load, sample_engine }

// These keep the rows of trials short.
const knock: Verdict = :fault(:knock)
const late_burn: Verdict = :fault(:late_burn)
const pressure: Verdict = :fault(:pressure)
const exhaust: Verdict = :fault(:exhaust)

// The first trial is at 0 degrees, the next at 1, and so on.
fn trials_of(rows: [(u8, Verdict)]) -> List<Trial> {
  List.filled_by(rows.size, at => {
    (torque, verdict) = rows[at]
    outcome = Outcome {
      torque_nm: F64(torque),
      peak_pressure_kpa: 0.0,
      exhaust_k: 0.0,
      knock_integral: 0.0,
      burns_in_time: true,
    }

    Trial { advance: Advance(at), outcome, verdict }
  })
}

fn ranking_of(rows: [(u8, Verdict)]) -> (List<Advance>, Obstacle) {
  trials = rule_out_early(trials_of(rows))
  (choices(trials).map(choice => choice.advance), obstacle(trials, choices(trials).last()))
}

test "knock beyond the torque peak isn't the obstacle" {
  expect ranking_of([(1, :acceptable), (3, :acceptable), (2, knock)]) == ([0, 1], :torque_peak)
}

test "the obstacle is what rules out a better angle, or in a marked cell the torque peak" {
  expect ranking_of([(1, :acceptable), (3, knock), (2, knock)]) == ([0], :fault(:knock))
  expect ranking_of([(3, late_burn), (2, :acceptable), (1, knock)]) == ([1], :fault(:late_burn))
  expect ranking_of([(1, late_burn), (2, knock)]) == ([], :fault(:knock))
  expect ranking_of([(1, :acceptable), (3, pressure), (2, knock)]) == ([0], :fault(:pressure))
  expect ranking_of([(1, knock), (3, exhaust), (2, pressure)]) == ([], :fault(:exhaust))
}

fn obstacle_of(rows: [(u8, Verdict)]) -> Obstacle { ranking_of(rows).1 }

test "the obstacle is the verdict of the nearest better angle, and not of the peak" {
  expect obstacle_of([(1, :acceptable), (2, pressure), (3, knock)]) == :fault(:pressure)
  expect obstacle_of([(4, late_burn), (1, knock), (2, :acceptable), (3, exhaust)])
    == :fault(:exhaust)
  expect obstacle_of([(3, late_burn), (2, :acceptable), (1, pressure), (4, knock)])
    == :fault(:late_burn)
}

test "an angle that's no better doesn't set the obstacle, however near it is" {
  expect obstacle_of([(1, exhaust), (2, :acceptable), (1, pressure), (3, knock)]) == :fault(:knock)
  expect obstacle_of([(2, :acceptable), (2, pressure), (3, knock)]) == :fault(:knock)
}

test "of two better angles that are as near, the later sets the obstacle" {
  torque = each(u8(2), u8(3), u8(5))
  expect obstacle_of([(torque, late_burn), (2, :acceptable), (4, knock)]) == :fault(:late_burn)
}

test "a peak at either end may lie outside the range" {
  expect ranking_of([(1, :acceptable), (2, :acceptable)]) == ([0, 1], :range)
  expect ranking_of([(2, :acceptable), (1, :acceptable)]) == ([0], :range)
  expect ranking_of([(1, :acceptable)]) == ([0], :range)
}

test "a tie goes to the later spark" {
  expect ranking_of([(1, :acceptable), (2, :acceptable), (2, :acceptable)])
    == ([0, 1], :torque_peak)
}

test "an acceptable angle is found beyond some that knock" {
  expect ranking_of([(1, :acceptable), (2, knock), (3, :acceptable), (4, knock)])
    == ([0, 2], :fault(:knock))
}

test "at full load, an early spark knocks, and a very late one doesn't finish burning" {
  trials = run(sample_engine, full_load, [-100, 0, 40])
  expect trials.map(trial => trial.verdict) == [late_burn, :acceptable, knock]
}

fn verdicts_of(rows: [(u8, Verdict)]) -> List<Verdict> {
  rule_out_early(trials_of(rows)).map(trial => trial.verdict)
}

test "a spark is too early if any later one is harmful with as much torque" {
  harm = each(knock, pressure, exhaust)
  expect verdicts_of([(2, harm), (2, :acceptable)]) == [harm, :too_early]
  expect verdicts_of([(3, harm), (1, knock), (2, :acceptable), (4, :acceptable)])
    == [harm, knock, :too_early, :acceptable]
}

test "only harm makes a spark too early, and only one that was acceptable" {
  expect verdicts_of([(3, late_burn), (2, :acceptable), (1, :acceptable)])
    == [late_burn, :acceptable, :acceptable]
  expect verdicts_of([(3, knock), (2, late_burn), (1, knock)]) == [knock, late_burn, knock]
  expect verdicts_of([(3, exhaust), (2, pressure), (1, exhaust)]) == [exhaust, pressure, exhaust]
}

test "the least gain in torque counts, even below zero" {
  var trials = trials_of([(0, knock), (0, :acceptable)])
  torque_nm = each(-40.0, 0.0, 40.0)
  trials[0].outcome.torque_nm = torque_nm
  trials[1].outcome.torque_nm = torque_nm + 1e-12
  expect rule_out_early(trials)[1].is_acceptable()
}

test "sparks that are too early leave the obstacle to the torque peak" {
  expect ranking_of([(2, knock), (2, :acceptable)]) == ([], :fault(:knock))
  expect ranking_of([(3, late_burn), (2, knock), (1, :acceptable)]) == ([], :fault(:late_burn))
  expect ranking_of([(1, :acceptable), (3, :acceptable), (2, knock), (1, :acceptable)])
    == ([0, 1], :torque_peak)
}

test "of two peaks with the same torque, the later spark gives the obstacle" {
  expect ranking_of([(1, :acceptable), (2, :acceptable), (2, knock)]) == ([0, 1], :torque_peak)
  expect ranking_of([(2, late_burn), (2, knock)]) == ([], :fault(:late_burn))
  expect ranking_of([(2, late_burn), (2, :acceptable), (1, :acceptable)])
    == ([1], :fault(:late_burn))
}

// The margin is 0.1, and the limits are 7500 kPa and 1650 K.
fn verdict_for(
  knock_integral: F64,
  burns_in_time: Bool,
  peak_pressure_kpa: F64,
  exhaust_k: F64,
) -> Verdict {
  outcome = Outcome { torque_nm: 1.0, peak_pressure_kpa, exhaust_k, knock_integral, burns_in_time }
  judge(boosted_setup.engine, outcome)
}

test verdict_for {
  1.0, false, 9000.0, 2000.0        => :fault(:knock)
  0.5, false, 9000.0, 2000.0        => :fault(:late_burn)
  0.5, true, 9000.0, 2000.0         => :fault(:pressure)
  0.5, true, 7000.0, 2000.0         => :fault(:exhaust)
  0.5, true, 7500.0, 1650.0         => :acceptable
  0.5, true, 7500.000000001, 1650.0 => :fault(:pressure)
  0.5, true, 7500.0, 1650.000000001 => :fault(:exhaust)
}

test "a limit that's left out rules nothing out" {
  for (limits, verdict) in [
    (Limits {}, Verdict.acceptable),
    (Limits { max_peak_kpa: 1.0 }, pressure),
    (Limits { max_exhaust_k: 1.0 }, exhaust),
  ] {
    expect run_trial(Engine { ..sample_engine, limits }, full_load, 0).verdict == verdict
  }
}

fn faults_of(verdicts: [Verdict]) -> List<Fault> {
  later_faults(trials_of(verdicts.map(verdict => (u8(0), verdict))))
}

test "faults are listed once each, in the order that they're judged" {
  expect faults_of([exhaust, pressure, :too_early, exhaust, late_burn, knock])
    == [:knock, :late_burn, :pressure, :exhaust]
}

test "only the faults of sparks later than every acceptable one are listed" {
  expect faults_of([exhaust, :acceptable, pressure, :acceptable, knock]) == [:exhaust]
  expect faults_of([:acceptable, knock]).is_empty()
}
