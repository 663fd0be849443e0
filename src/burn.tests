import ./samples { full_load, is_close, sample_burn }

test "the burn starts one delay after the spark" {
  flame = sample_burn.flame(full_load, 20.0)
  expect (flame.start_deg, flame.end_deg) == (-16.0, 36.0)
  expect flame.burned_by(each(-100.0, -16.0)) == 0.0
  expect flame.burned_by(each(36.0, 100.0)) == 1.0
  expect is_close(flame.burned_by(10.0), 0.467891, 1e-6)  // (1 - e^(-5/8)) / (1 - e^-5)
}

test "speed and light load stretch both the delay and the duration" {
  burn = Burn { ..sample_burn, reference_kpa: 200.0 }
  doubled = each(
    OperatingPoint { speed_rpm: 2000.0 * 16.0, load_kpa: 200.0 },
    OperatingPoint { speed_rpm: 2000.0, load_kpa: 200.0 / 32.0 },
  )
  flame = burn.flame(doubled, 20.0)
  expect is_close(flame.start_deg, -12.0)
  expect is_close(flame.end_deg, 92.0)
}

test "points are joined by straight lines" {
  curve = Curve.points([0.0, 0.25, 0.25, 0.75, 1.0])
  expect [0.0, 0.125, 0.375, 0.625, 1.0].map(progress => curve.burned_at(progress))
    == [0.0, 0.125, 0.25, 0.5, 1.0]
  expect is_close(curve.progress_at(0.25), 0.25)
}

test "the angle for a fraction is where that fraction has burned" {
  burn = each(sample_burn, Burn { ..sample_burn, curve: :points([0.0, 0.7, 1.0]) })
  flame = burn.flame(full_load, 20.0)
  burned = each(0.1, 0.5, 0.9, 1.0)
  expect is_close(flame.burned_by(flame.crank_deg_at(burned)), burned)
}

// Sums in a spreadsheet leave points that differ only in their last digit.
const fractions = [0.0, 0.3, 0.8999999999999999, 0.9, 0.9999999999999999, 1.0]

type Pick = Int where 0 <= it < 6

test "a point's fraction is reached exactly at the first point that has it" (picks: List<Pick>) {
  points: Points = [0.0] + picks.sorted().map(pick => fractions[pick]) + [1.0]
  for at in 1..points.size {
    if points[at] == points[at - 1] { continue }
    expect Curve.points(points).progress_at(points[at]) == F64(at) / F64(points.size - 1)
  }
}

test "points have to describe a whole burn" {
  expect rises_to_one([0.0, 1.0])
  expect not rises_to_one([])
  expect not rises_to_one([0.0, 0.9])
  expect not rises_to_one([0.1, 1.0])
  expect not rises_to_one([0.0, 0.6, 0.5, 1.0])
  expect not rises_to_one([0.0, F64.nan(), 1.0])
}
