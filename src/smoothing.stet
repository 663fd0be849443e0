// Evens out a table by delaying the sparks that stand too far ahead of a neighbor's.
import json { Json }
import ./controller { Advance, Degrees }

pub type Jump = Degrees where 0 <= it <= 360

// How far apart two entries may be, at neighboring speeds and at neighboring loads.
pub data Smoothing { max_speed_jump_deg: Jump, max_load_jump_deg: Jump }

Smoothing is Json

// A table has a row for each load, and a column for each speed.
pub type Grid<T> = List<List<T>>

// The angles that one cell may take, from the latest to its best. A marked cell has none.
pub type Ladder = List<Advance>
  where every at in 0..it.size {
    every later in 0..at { it[later] < it[at] }
  }

// A spark in this cell would be ahead of a neighbor's entry by more than their axis's jump.
pub spec fn Smoothing.is_too_far_ahead(
  self,
  entries: Grid<Advance?>,
  row: Int,
  column: Int,
  advance: Advance,
) -> Bool {
  opaque
  any other_row, cells in entries {
    any other_column, entry in cells {
      entry is some(other) and match ((other_row - row).abs(), (other_column - column).abs()) {
        (0, 1) => advance - other > @max_speed_jump_deg
        (1, 0) => advance - other > @max_load_jump_deg
        else => false
      }
    }
  }
}

// Whether this cell's entry is too far ahead of a neighbor's.
pub fn Smoothing.is_rough(self, entries: Grid<Advance?>, row: Size, column: Size) -> Bool {
  entry_at(entries, row, column) is some(advance) and not @allows(entries, row, column, advance)
}

// Whether a spark in this cell would be no further ahead of any neighbor's than is allowed.
fn Smoothing.allows(
  self,
  entries: Grid<Advance?>,
  row: Size,
  column: Size,
  advance: Advance,
) -> Bool {
  claim result == not @is_too_far_ahead(entries, row, column, advance)

  is_within(advance, @max_speed_jump_deg, entry_at(entries, row, column - 1))
    and is_within(advance, @max_speed_jump_deg, entry_at(entries, row, column + 1))
    and is_within(advance, @max_load_jump_deg, entry_at(entries, row - 1, column))
    and is_within(advance, @max_load_jump_deg, entry_at(entries, row + 1, column))
}

// A marked cell delays no neighbor, just as the table's edge doesn't.
fn is_within(advance: Advance, jump: Jump, neighbor: Advance?) -> Bool {
  other = neighbor else return true
  advance <= other + jump
}

fn entry_at(entries: Grid<Advance?>, row: Int, column: Int) -> Advance? {
  cells = try entries.get(row)
  try cells.get(column)
}

// Starts each cell at its best angle, and moves cells down their ladders until none has to move.
// A later neighbor never allows more, so no cell moves back up, and the loop ends.
pub fn Smoothing.apply(self, ladders: Grid<Ladder>) -> Grid<Advance?> {
  claim is_picked_from(result, ladders)
  claim @is_settled(result, ladders)
  claim @delays_least(result, ladders)
  claim every row, cells in ladders {
    every column, ladder in cells {
      every advance: Advance {
        if result[row][column] is some(entry) and (any next in ladder { entry < next <= advance }) {
          @is_too_far_ahead(result, row, column, advance)
        }
      }
    }
  }

  var entries: Grid<Advance?> = ladders.map(cells => cells.map(ladder => ladder.last()))
  loop {
    invariant @delays_least(entries, ladders)

    next = @pass(ladders, entries)
    prove every other: Grid<Advance?> {
      if is_picked_from(other, ladders) and @is_settled(other, ladders) {
        is_no_earlier(other, next)
      }
    } by {
      pass_stays_ahead(self, ladders, other, entries, next)
    }

    if next == entries { return entries }
    entries = next
  }
}

// Each entry comes from its own cell's ladder, and only an empty ladder gives none.
pub spec fn is_picked_from(entries: Grid<Advance?>, ladders: Grid<Ladder>) -> Bool {
  entries.size == ladders.size and every row, cells in ladders {
    entries[row].size == cells.size and every column, ladder in cells {
      if entries[row][column] is some(advance) { ladder.has(advance) } else { ladder.is_empty() }
    }
  }
}

// An entry is only too far ahead of a neighbor if it has no later angle to take.
pub spec fn Smoothing.is_settled(self, entries: Grid<Advance?>, ladders: Grid<Ladder>) -> Bool {
  every row, cells in ladders {
    every column, ladder in cells {
      if entry_at(entries, row, column) is some(advance) {
        @allows(entries, row, column, advance) or ladder.first() == advance
      }
    }
  }
}

// No settled table has an earlier spark than this one, in any cell.
pub spec fn Smoothing.delays_least(self, entries: Grid<Advance?>, ladders: Grid<Ladder>) -> Bool {
  every other: Grid<Advance?> {
    if is_picked_from(other, ladders) and @is_settled(other, ladders) {
      is_no_earlier(other, entries)
    }
  }
}

pub spec fn is_no_earlier(other: Grid<Advance?>, entries: Grid<Advance?>) -> Bool {
  every row, cells in other {
    every column, entry in cells {
      if entry is some(advance) { is_within(advance, 0, entry_at(entries, row, column)) }
    }
  }
}

// Every cell reads the entries of the pass before, so the order of the cells doesn't matter.
fn Smoothing.pass(self, ladders: Grid<Ladder>, entries: Grid<Advance?>) -> Grid<Advance?> {
  List.filled_by(ladders.size, row => List.filled_by(ladders[row].size, column => {
    @pick(ladders[row][column], entries, row, column)
  }))
}

fn Smoothing.pick(
  self,
  ladder: Ladder,
  entries: Grid<Advance?>,
  row: Size,
  column: Size,
) -> Advance? {
  claim every advance in ladder {
    if @allows(entries, row, column, advance) or ladder.first() == advance {
      result is some(picked) and advance <= picked
    }
  }

  ladder.last_where(advance => @allows(entries, row, column, advance)) else ladder.first()
}

// A settled table that's no earlier than the entries is still no earlier after a pass.
proof fn pass_stays_ahead(
  smoothing: Smoothing,
  ladders: Grid<Ladder>,
  other: Grid<Advance?>,
  entries: Grid<Advance?>,
  next: Grid<Advance?>,
) {
  require is_picked_from(other, ladders), smoothing.is_settled(other, ladders)
  require is_picked_from(entries, ladders), is_no_earlier(other, entries)
  require every row, cells in ladders {
    every column, ladder in cells {
      every advance in ladder {
        if smoothing.allows(entries, row, column, advance) or ladder.first() == advance {
          is_within(advance, 0, entry_at(next, row, column))
        }
      }
    }
  }

  claim is_no_earlier(other, next)
}

// The ladder's top is the entry less the shift. If it isn't, or the entry was rough, the cell has
// just one angle to take, which is no later than that.
pub spec fn is_shifted(entry: Advance?, shift: Degrees, is_rough: Bool, ladder: Ladder) -> Bool {
  before = entry else return ladder.is_empty()
  ladder.last() is some(top)
    and top >= before - shift
    and (ladder.first() == top or (top == before - shift and not is_rough))
}

// A smoothed table that's shifted as a whole needs no more smoothing.
pub proof fn shift_stays_smooth(
  smoothing: Smoothing,
  entries: Grid<Advance?>,
  shift: Degrees,
  ladders: Grid<Ladder>,
  shifted: Grid<Advance?>,
) {
  require entries.size == ladders.size and every row, cells in ladders {
    entries[row].size == cells.size and every column, ladder in cells {
      is_shifted(entries[row][column], shift, smoothing.is_rough(entries, row, column), ladder)
    }
  }

  require is_picked_from(shifted, ladders), smoothing.delays_least(shifted, ladders)
  claim every row, cells in ladders {
    every column in 0..cells.size {
      if entries[row][column] is some(before) {
        shifted[row][column] is some(advance) and advance >= before - shift
      }
    }
  }

  tops: Grid<Advance?> = ladders.map(cells => cells.map(ladder => ladder.last()))
  prove is_picked_from(tops, ladders)
  prove smoothing.is_settled(tops, ladders)
  prove is_no_earlier(tops, shifted)
}
