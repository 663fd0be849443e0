import ./samples { full_load, sample_engine }

// The first trial is at 0 degrees, the next at 1, and so on.
fn trials_of(rows: [(u8, Verdict)]) -> List<Trial> {
  List.filled_by(rows.size, at => {
    (torque, verdict) = rows[at]
    outcome = Outcome {
      torque_nm: F64(torque),
      peak_pressure_kpa: 0.0,
      knock_integral: 0.0,
      burns_in_time: true,
    }

    Trial { advance: Advance(at), outcome, verdict }
  })
}

fn ranking_of(rows: [(u8, Verdict)]) -> (List<Advance>, Limit) {
  trials = trials_of(rows)
  (choices(trials).map(choice => choice.advance), limit(trials))
}

test "knock beyond the torque peak isn't the limit" {
  expect ranking_of([(1, :acceptable), (3, :acceptable), (2, :knock)]) == ([0, 1], :torque_peak)
}

test "the limit is what rules out the torque peak" {
  expect ranking_of([(1, :acceptable), (3, :knock), (2, :knock)]) == ([0], :knock)
  expect ranking_of([(3, :late_burn), (2, :acceptable), (1, :knock)]) == ([1], :late_burn)
  expect ranking_of([(1, :late_burn), (2, :knock)]) == ([], :knock)
}

test "a peak at either end may lie outside the range" {
  expect ranking_of([(1, :acceptable), (2, :acceptable)]) == ([0, 1], :range)
  expect ranking_of([(2, :acceptable), (1, :acceptable)]) == ([0], :range)
  expect ranking_of([(1, :acceptable)]) == ([0], :range)
}

test "a tie goes to the later spark" {
  expect ranking_of([(1, :acceptable), (2, :acceptable), (2, :acceptable)])
    == ([0, 1], :torque_peak)
}

test "an acceptable angle is found beyond some that knock" {
  expect ranking_of([(1, :acceptable), (2, :knock), (3, :acceptable), (4, :knock)])
    == ([0, 2], :knock)
}

test "at full load, an early spark knocks, and a very late one doesn't finish burning" {
  trials = run(sample_engine, full_load, [-100, 0, 40])
  expect trials.map(trial => trial.verdict) == [:late_burn, :acceptable, :knock]
}
