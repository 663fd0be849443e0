// The spark angles that the engine's controller can use.
import json { Json }

// Spark angles are exact, so that a step such as 0.1 or 90/256 has exact multiples.
pub type Degrees = Decimal(8)

// A spark's angle before top dead center. To delay the spark is to make this smaller.
pub type Advance = Degrees where -180 <= it <= 180

pub type AngleStep = Degrees where 0.01 <= it <= 180

// How much later than the smoothed table the user wants every spark.
pub type Retard = Degrees where 0 <= it <= 30

// A retard that's been rounded up to whole steps.
pub type Shift = Degrees where 0 <= it <= 180

pub data Controller {
  angle_step_deg: AngleStep,
  min_advance_deg: Advance,
  max_advance_deg: Advance,
}
  where min_advance_deg.units.ceil_div(angle_step_deg.units)
      <= max_advance_deg.units.floor_div(angle_step_deg.units),
    "no multiple of angle_step_deg lies from min_advance_deg up to max_advance_deg"

Controller is Json

pub spec fn Controller.can_use(self, advance: Degrees) -> Bool {
  advance.units % @angle_step_deg.units == 0 and @min_advance_deg <= advance <= @max_advance_deg
}

// One more step, in one direction or the other, would leave the range.
pub spec fn Controller.is_at_end(self, advance: Advance) -> Bool {
  advance - @angle_step_deg < @min_advance_deg or advance + @angle_step_deg > @max_advance_deg
}

// The least whole number of steps that covers the retard.
pub fn Controller.round_up(self, retard: Retard) -> Shift {
  claim result.units % @angle_step_deg.units == 0 and retard <= result < retard + @angle_step_deg

  @angle_step_deg * retard.units.ceil_div(@angle_step_deg.units)
}

// Every angle that the controller can use, from the latest spark to the earliest.
pub fn Controller.candidates(self) -> List<Advance> {
  claim result.size > 0
  claim every advance in result { @can_use(advance) }
  claim every advance: Advance {
    if @can_use(advance) { result.has(advance) }
  }

  claim every at in 0..result.size {
    every later in 0..at { result[later] < result[at] }
  }

  claim every at, advance in result { @is_at_end(advance) == (at == 0 or at == result.size - 1) }

  first = @min_advance_deg.units.ceil_div(@angle_step_deg.units)
  last = @max_advance_deg.units.floor_div(@angle_step_deg.units)
  candidates: List<Advance> = List.filled_by(last - first + 1, at => @angle_step_deg * (first + at))
  prove every advance: Advance {
    if @can_use(advance) {
      candidates[advance.units / @angle_step_deg.units - first] == advance
    }
  }

  candidates
}
