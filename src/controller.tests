fn candidates_of(step: AngleStep, low: Advance, high: Advance) -> List<Advance> {
  Controller { angle_step_deg: step, min_advance_deg: low, max_advance_deg: high }.candidates()
}

test "candidates are counted from zero, and not from the end of the range" {
  expect candidates_of(0.75, -1, 2) == [-0.75, 0, 0.75, 1.5]
  expect candidates_of(2, -7, -3) == [-6, -4]
  expect candidates_of(2, 3, 7) == [4, 6]
}

test "the ends of the range are candidates, even where a float would miss them" {
  expect candidates_of(0.1, 0.1, 0.3) == [0.1, 0.2, 0.3]
  expect candidates_of(0.3515625, 1.0546875, 1.0546875) == [1.0546875]
}

fn rounded_up(step: AngleStep, retard: Retard) -> Degrees {
  Controller { angle_step_deg: step, min_advance_deg: 0, max_advance_deg: 0 }.round_up(retard)
}

test rounded_up {
  0.75, 0          => 0
  0.75, 0.00000001 => 0.75
  0.75, 2          => 2.25
  0.75, 2.25       => 2.25
  0.3, 2.1         => 2.1
  7, 30            => 35
  180, 30          => 180
}
