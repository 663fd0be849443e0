// Delays the smoothed table by the retard, as far as the acceptable angles allow.
part of timing_map

// Moves each entry later by the retard. One that has to pass over angles that aren't acceptable can
// leave its neighbors too far ahead, so the table is smoothed again.
fn apply_retard(
  setup: Setup,
  surveys: Grid<Survey>,
  smoothed: Grid<Advance?>,
  shift: Shift,
) -> Grid<Advance?> {
  proved require is_offered(setup, surveys, smoothed)
  proved require every surveyed in surveys {
    every found in surveyed {
      found.is_right(setup) and found.misses_nothing(setup) and found.lists_acceptable(setup)
    }
  }

  claim result.size == surveys.size and every row, surveyed in surveys {
    result[row].size == surveyed.size and every column, found in surveyed {
      is_rough = setup.smoothing.is_rough(result, row, column)
      may_retard_to(setup, found.point, smoothed[row][column], result[row][column], is_rough)
    }
  }

  claim every row, surveyed in surveys {
    every column, found in surveyed {
      obeys_retard(setup, found.point, smoothed[row][column], shift, result, row, column)
    }
  }

  claim (any row, surveyed in surveys {
    any column, found in surveyed {
      targets_gap(setup, found.point, smoothed[row][column], shift)
    }
  })
    or every row, surveyed in surveys {
      every column in 0..surveyed.size {
        is_within_shift(smoothed[row][column], result[row][column], shift)
      }
    }

  ladders: Grid<Ladder> = List.filled_by(surveys.size, row => {
    List.filled_by(surveys[row].size, column => {
      surveys[row][column].retard_ladder(smoothed[row][column], shift)
    })
  })

  prove ladders.size == surveys.size and every row, surveyed in surveys {
    ladders[row].size == surveyed.size and every column, found in surveyed {
      is_retard_ladder(setup, found.point, smoothed[row][column], shift, ladders[row][column])
        and skips_nothing(setup, found.point, smoothed[row][column], shift, ladders[row][column])
    }
  }

  advances = setup.smoothing.apply(ladders)
  prove every row, surveyed in surveys {
    every column, found in surveyed {
      obeys_retard(setup, found.point, smoothed[row][column], shift, advances, row, column)
    }
  } by {
    entry_obeys_retard(
      setup,
      found.point,
      smoothed[row][column],
      shift,
      ladders[row][column],
      advances,
      row,
      column,
    )
  }

  spec has_gap = any row, surveyed in surveys {
    any column, found in surveyed {
      targets_gap(setup, found.point, smoothed[row][column], shift)
    }
  }

  prove if not has_gap {
    every row, surveyed in surveys {
      every column in 0..surveyed.size {
        is_within_shift(smoothed[row][column], advances[row][column], shift)
      }
    }
  } by {
    prove every row, surveyed in surveys {
      every column, found in surveyed {
        smoothing.is_shifted(
          smoothed[row][column],
          shift,
          setup.smoothing.is_rough(smoothed, row, column),
          ladders[row][column],
        )
      }
    } by {
      ladder_is_shifted(
        setup,
        found,
        smoothed[row][column],
        shift,
        setup.smoothing.is_rough(smoothed, row, column),
        ladders[row][column],
      )
    }

    smoothing.shift_stays_smooth(setup.smoothing, smoothed, shift, ladders, advances)
  }

  advances
}

// A retard may move the entry there, and it's rough only for want of a later angle.
spec fn may_retard_to(
  setup: Setup,
  point: OperatingPoint,
  smoothed: Advance?,
  retarded: Advance?,
  is_rough: Bool,
) -> Bool {
  opaque
  before = smoothed else return retarded is none
  retarded is some(advance)
    and advance <= before
    and is_acceptable(setup, point, advance)
    and if is_rough { has_nothing_later(setup, point, advance) }
}

spec fn is_retard_ladder(
  setup: Setup,
  point: OperatingPoint,
  smoothed: Advance?,
  shift: Shift,
  ladder: [Advance],
) -> Bool {
  opaque
  before = smoothed else return ladder.is_empty()
  ladder.first() is some(latest)
    and has_nothing_later(setup, point, latest)
    and every advance in ladder {
      is_acceptable(setup, point, advance)
        and advance <= before
        and (advance <= before - shift or advance == latest)
    }
}

// The ladder has the target if it's acceptable, and a step on the way to each better one
// that's later than that.
spec fn skips_nothing(
  setup: Setup,
  point: OperatingPoint,
  smoothed: Advance?,
  shift: Shift,
  ladder: [Advance],
) -> Bool {
  opaque
  before = smoothed else return true
  target = before - shift
  (every advance: Advance {
    if advance == target and is_acceptable(setup, point, advance) { ladder.has(advance) }
  })
    and every entry in ladder {
      every advance: Advance {
        if entry < target and advance < target and improves_on(setup, point, advance, entry) {
          any next in ladder { entry < next <= advance }
        }
      }
    }
}

// The choices that are later than the target, and then that angle if it's acceptable. With
// none of those, the cell can only take its latest choice.
fn Survey.retard_ladder(self, smoothed: Advance?, shift: Shift) -> Ladder {
  claim every setup: Setup {
    if @is_right(setup) and @lists_acceptable(setup) and @offers(smoothed, false) {
      is_retard_ladder(setup, @point, smoothed, shift, result)
    }
  }

  claim every setup: Setup {
    if @is_right(setup) and @misses_nothing(setup) and @lists_acceptable(setup) {
      skips_nothing(setup, @point, smoothed, shift, result)
    }
  }

  target = (smoothed else return []) - shift
  later = @ladder().filter(advance => advance < target)
  prove every choice in @choices {
    if choice.advance < target { later.has(choice.advance) }
  }

  if @acceptable.first_where(advance => advance == target) is some(top) { return later + [top] }
  if later.is_empty() and @choices.first() is some(latest) { return [latest.advance] }
  later
}

pub proof fn retard_only_delays(setup: Setup, retard: Retard) {
  claim if build(setup, 0) returns plain and build(setup, retard) returns retarded {
    only_delays(plain, retarded)
  }

  if build(setup, 0) returns plain and build(setup, retard) returns retarded {
    tables_agree(setup, plain, retarded)
  }
}
