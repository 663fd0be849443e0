// When the charge burns, and how fast.
import json { Json }
import ./quantities { Finite, NonNegative, NonzeroFraction, OperatingPoint, Positive }

// The delay and the duration are those at the reference speed and load. Elsewhere, both are
// stretched by a power of the speed and a power of the load.
pub data Burn {
  curve: Curve,
  delay_deg: NonNegative,
  duration_deg: Positive,
  reference_rpm: Positive,
  reference_kpa: Positive,
  speed_exponent: Finite,
  load_exponent: Finite,
}

pub type Curve = wiebe(Wiebe) | points(Points)

pub data Wiebe { a: Positive, m: NonNegative }

// The burned fractions at evenly spaced angles, from the start of the burn to its end.
pub type Points = List<F64> where rises_to_one(it), "must go from 0 to 1, and never fall"

Burn is Json

fn rises_to_one(points: [F64]) -> Bool {
  points.first() == 0.0
    and points.last() == 1.0
    and every at in 1..points.size { points[at - 1] <= points[at] }
}

// The fraction that has burned, when `progress` of the burn's duration has passed.
pub fn Curve.burned_at(self, progress: F64) -> F64 {
  require 0.0 <= progress <= 1.0

  match self {
    // A plain Wiebe curve only approaches 1. This one is scaled to reach it as the burn ends.
    :wiebe(wiebe) => (-wiebe.a * progress.pow(wiebe.m + 1.0)).expm1() / (-wiebe.a).expm1()
    :points(points) => interpolate(points, progress)
  }
}

fn interpolate(points: Points, progress: F64) -> F64 {
  position = progress * F64(points.size - 1)
  before = position.floor().to_int() else panic("progress is from 0 to 1")
  if before == points.size - 1 { return points[before] }
  points[before] + (points[before + 1] - points[before]) * (position - F64(before))
}

// The least progress at which this fraction has burned.
fn Curve.progress_at(self, burned: NonzeroFraction) -> F64 {
  match self {
    // A steep curve rounds to 1 well before its end, so a search would stop short.
    :wiebe(_) => if burned == 1.0 { 1.0 } else { @bisect(burned) }
    :points(points) => {
      before = points.partition_point(point => point < burned) - 1
      along = (burned - points[before]) / (points[before + 1] - points[before])
      (F64(before) + along) / F64(points.size - 1)
    }
  }
}

fn Curve.bisect(self, burned: F64) -> F64 {
  var low = 0.0, high = 1.0
  for _ in 0..40 {
    middle = (low + high) / 2.0
    if @burned_at(middle) < burned { low = middle } else { high = middle }
  }

  high
}

// The most progress at which nothing has burned.
fn Curve.idle_progress(self) -> F64 {
  :points(points) = self else return 0.0
  last_zero = points.find_last_where(point => point == 0.0) else panic("points begin with 0")
  F64(last_zero) / F64(points.size - 1)
}

// The burn that follows one spark, by crank angle.
pub type Flame {
  curve: read Curve,
  start_deg: F64,
  pub readonly lit_deg: F64,  // This is after the start, if the curve begins with several zeros.
  pub readonly end_deg: F64,
}

pub fn Burn.flame(self, point: OperatingPoint, advance_deg: F64) -> Flame {
  stretch = (point.speed_rpm / @reference_rpm).pow(@speed_exponent)
    * (point.load_kpa / @reference_kpa).pow(@load_exponent)
  start_deg = @delay_deg * stretch - advance_deg
  end_deg = start_deg + @duration_deg * stretch
  lit_deg = start_deg + (end_deg - start_deg) * @curve.idle_progress()
  Flame { curve: @curve, start_deg, lit_deg, end_deg }
}

pub fn Flame.burned_by(self, crank_deg: F64) -> F64 {
  if crank_deg <= @lit_deg { return 0.0 }
  if crank_deg >= @end_deg { return 1.0 }
  @curve.burned_at((crank_deg - @start_deg) / (@end_deg - @start_deg))
}

pub fn Flame.crank_deg_at(self, burned: NonzeroFraction) -> F64 {
  @crank_deg_after(@curve.progress_at(burned))
}

// The angles at which a measured curve turns. From each to the next, it's all but straight, so a
// smooth curve has few of them, however many points it has.
pub fn Flame.corners_deg(self) -> List<F64> {
  :points(points) = @curve else return []
  var corners = List<F64>(), at = 0
  while at < points.size - 1 {
    at = next_corner(points, at)
    corners.push(@crank_deg_after(F64(at) / F64(points.size - 1)))
  }

  corners
}

// A stretch counts as straight if no point is further from its line than this share of the charge.
const max_bend = 1e-4

// Extends a line from this point for as long as it passes close to every point on its way.
fn next_corner(points: [F64], first: Int) -> Int {
  var least_slope = -F64.infinity(), most_slope = F64.infinity()
  for at in first + 1..points.size {
    (rise, run) = (points[at] - points[first], F64(at - first))
    if not (least_slope <= rise / run <= most_slope) { return at - 1 }
    least_slope = max(least_slope, (rise - max_bend) / run)
    most_slope = min(most_slope, (rise + max_bend) / run)
  }

  points.size - 1
}

fn Flame.crank_deg_after(self, progress: F64) -> F64 {
  @start_deg + (@end_deg - @start_deg) * progress
}
