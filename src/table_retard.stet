// Delays the smoothed table by the retard, as far as the acceptable angles allow. The code comes
// first, and then the terms and lemmas that show it keeps the retard's rules in table_rules.stet.
part of timing_map

// Moves each entry later by the retard. One that has to pass over angles that aren't acceptable can
// leave its neighbors too far ahead, so the table is smoothed again.
fn apply_retard(
  setup: Setup,
  surveys: Grid<Survey>,
  smoothed: Grid<Advance?>,
  shift: Shift,
) -> Grid<Advance?> {
  proved require is_offered(setup, surveys, smoothed)
  proved require every surveyed in surveys {
    every found in surveyed {
      found.is_right(setup) and found.misses_nothing(setup) and found.lists_acceptable(setup)
    }
  }

  claim result.size == surveys.size and every row, surveyed in surveys {
    result[row].size == surveyed.size and every column, found in surveyed {
      is_rough = setup.smoothing.is_rough(result, row, column)
      may_retard_to(setup, found.point, smoothed[row][column], result[row][column], is_rough)
    }
  }

  claim every row, surveyed in surveys {
    every column, found in surveyed {
      obeys_retard(setup, found.point, smoothed[row][column], shift, result, row, column)
    }
  }

  claim (any row, surveyed in surveys {
    any column, found in surveyed {
      targets_gap(setup, found.point, smoothed[row][column], shift)
    }
  })
    or every row, surveyed in surveys {
      every column in 0..surveyed.size {
        is_within_shift(smoothed[row][column], result[row][column], shift)
      }
    }

  ladders: Grid<Ladder> = List.filled_by(surveys.size, row => {
    List.filled_by(surveys[row].size, column => {
      surveys[row][column].retard_ladder(smoothed[row][column], shift)
    })
  })

  prove ladders.size == surveys.size and every row, surveyed in surveys {
    ladders[row].size == surveyed.size and every column, found in surveyed {
      is_retard_ladder(setup, found.point, smoothed[row][column], shift, ladders[row][column])
        and skips_nothing(setup, found.point, smoothed[row][column], shift, ladders[row][column])
    }
  }

  advances = setup.smoothing.apply(ladders)
  prove every row, surveyed in surveys {
    every column, found in surveyed {
      obeys_retard(setup, found.point, smoothed[row][column], shift, advances, row, column)
    }
  } by {
    entry_obeys_retard(
      setup,
      found.point,
      smoothed[row][column],
      shift,
      ladders[row][column],
      advances,
      row,
      column,
    )
  }

  spec has_gap = any row, surveyed in surveys {
    any column, found in surveyed {
      targets_gap(setup, found.point, smoothed[row][column], shift)
    }
  }

  prove if not has_gap {
    every row, surveyed in surveys {
      every column in 0..surveyed.size {
        is_within_shift(smoothed[row][column], advances[row][column], shift)
      }
    }
  } by {
    prove every row, surveyed in surveys {
      every column, found in surveyed {
        smoothing.is_shifted(
          smoothed[row][column],
          shift,
          setup.smoothing.is_rough(smoothed, row, column),
          ladders[row][column],
        )
      }
    } by {
      ladder_is_shifted(
        setup,
        found,
        smoothed[row][column],
        shift,
        setup.smoothing.is_rough(smoothed, row, column),
        ladders[row][column],
      )
    }

    smoothing.shift_stays_smooth(setup.smoothing, smoothed, shift, ladders, advances)
  }

  advances
}

// The choices that are later than the target, and then that angle if it's acceptable. With
// none of those, the cell can only take its latest choice.
fn Survey.retard_ladder(self, smoothed: Advance?, shift: Shift) -> Ladder {
  claim every setup: Setup {
    if @is_right(setup) and @lists_acceptable(setup) and @offers(smoothed, false) {
      is_retard_ladder(setup, @point, smoothed, shift, result)
    }
  }

  claim every setup: Setup {
    if @is_right(setup) and @misses_nothing(setup) and @lists_acceptable(setup) {
      skips_nothing(setup, @point, smoothed, shift, result)
    }
  } by {
    ladder_skips_nothing(setup, self, smoothed, shift, result)
  }

  target = (smoothed else return []) - shift
  later = @ladder().filter(advance => advance < target)
  prove every choice in @choices {
    if choice.advance < target { later.has(choice.advance) }
  }

  if @acceptable.first_where(advance => advance == target) is some(top) { return later + [top] }
  if later.is_empty() and @choices.first() is some(latest) { return [latest.advance] }
  later
}

// A retard may move the entry there, and it's rough only for want of a later angle.
spec fn may_retard_to(
  setup: Setup,
  point: OperatingPoint,
  smoothed: Advance?,
  retarded: Advance?,
  is_rough: Bool,
) -> Bool {
  opaque
  before = smoothed else return retarded is none
  retarded is some(advance)
    and advance <= before
    and is_acceptable(setup, point, advance)
    and if is_rough { has_nothing_later(setup, point, advance) }
}

// The ladder starts at the cell's latest acceptable angle. Each step is acceptable and no earlier
// than the smoothed entry, and only that first one may fall short of the target.
spec fn is_retard_ladder(
  setup: Setup,
  point: OperatingPoint,
  smoothed: Advance?,
  shift: Shift,
  ladder: [Advance],
) -> Bool {
  opaque
  before = smoothed else return ladder.is_empty()
  ladder.first() is some(latest)
    and has_nothing_later(setup, point, latest)
    and every advance in ladder {
      is_acceptable(setup, point, advance)
        and advance <= before
        and (advance <= before - shift or advance == latest)
    }
}

// The ladder has the target if it's acceptable, and a step on the way to each better one
// that's later than that.
spec fn skips_nothing(
  setup: Setup,
  point: OperatingPoint,
  smoothed: Advance?,
  shift: Shift,
  ladder: [Advance],
) -> Bool {
  opaque
  before = smoothed else return true
  target = before - shift
  (every advance: Advance {
    if advance == target and is_acceptable(setup, point, advance) { ladder.has(advance) }
  })
    and every entry in ladder {
      every advance: Advance {
        if entry < target and advance < target and improves_on(setup, point, advance, entry) {
          any next in ladder { entry < next <= advance }
        }
      }
    }
}

proof fn ladder_skips_nothing(
  setup: Setup,
  found: Survey,
  smoothed: Advance?,
  shift: Shift,
  ladder: [Advance],
) {
  require found.misses_nothing(setup) and found.lists_acceptable(setup)
  require if smoothed is some(before) {
    target = before - shift
    (every advance in found.acceptable {
      if advance == target { ladder.has(advance) }
    })
      and (every choice in found.choices {
        if choice.advance < target { ladder.has(choice.advance) }
      })
      and every step in ladder {
        if step < target {
          any choice in found.choices { choice.advance == step }
        }
      }
  }

  claim skips_nothing(setup, found.point, smoothed, shift, ladder)
}

proof fn entry_obeys_retard(
  setup: Setup,
  point: OperatingPoint,
  smoothed: Advance?,
  shift: Shift,
  ladder: Ladder,
  entries: Grid<Advance?>,
  row: Size,
  column: Size,
) {
  require is_retard_ladder(setup, point, smoothed, shift, ladder)
  require skips_nothing(setup, point, smoothed, shift, ladder)
  require row < entries.size and column < entries[row].size
  require if entries[row][column] is some(entry) { ladder.has(entry) } else { ladder.is_empty() }
  require every advance: Advance {
    if entries[row][column] is some(entry) and (any next in ladder { entry < next <= advance }) {
      setup.smoothing.is_too_far_ahead(entries, row, column, advance)
    }
  }

  claim obeys_retard(setup, point, smoothed, shift, entries, row, column)
}

proof fn ladder_is_shifted(
  setup: Setup,
  found: Survey,
  smoothed: Advance?,
  shift: Shift,
  is_rough: Bool,
  ladder: Ladder,
) {
  require found.is_right(setup) and found.offers(smoothed, is_rough)
  require is_retard_ladder(setup, found.point, smoothed, shift, ladder)
  require skips_nothing(setup, found.point, smoothed, shift, ladder)
  require not targets_gap(setup, found.point, smoothed, shift)
  claim smoothing.is_shifted(smoothed, shift, is_rough, ladder)
}

// This is the proof of `retard_only_delays`.
proof fn tables_agree(setup: Setup, plain: Grid<Cell>, retarded: Grid<Cell>) {
  require has_right_cells(setup, plain) and delays_least(setup, plain)
  require has_right_cells(setup, retarded) and delays_least(setup, retarded)
  require overshoots_only_for_gap(setup, plain, 0)
  require every row, cells in plain {
    every column, cell in cells {
      identical(retarded[row][column].entry?.best, cell.entry?.best)
    }
  }

  claim only_delays(plain, retarded)

  no_retard_moves_nothing(setup, plain)
  smoothing_is_unique(setup, plain, retarded)
}

proof fn no_retard_moves_nothing(setup: Setup, cells: Grid<Cell>) {
  require has_right_cells(setup, cells) and delays_least(setup, cells)
  require overshoots_only_for_gap(setup, cells, 0)
  claim every row in 0..cells.size {
    every cell in cells[row] { cell.advance() == cell.smoothed() }
  }

  prove every row in 0..cells.size {
    every cell in cells[row] { not targets_gap(setup, cell.point, cell.smoothed(), 0) }
  }
}

proof fn smoothing_is_unique(setup: Setup, first: Grid<Cell>, second: Grid<Cell>) {
  require has_right_cells(setup, first) and delays_least(setup, first)
  require has_right_cells(setup, second) and delays_least(setup, second)
  claim every row, cells in first {
    every column, cell in cells {
      identical(cell.point, second[row][column].point)
        and cell.smoothed() == second[row][column].smoothed()
    }
  }

  prove every row, cells in first {
    every column, cell in cells { identical(cell.point, second[row][column].point) }
  }

  prove is_smoothed(setup, first, smoothed_of(second))
  prove is_smoothed(setup, second, smoothed_of(first))
}
