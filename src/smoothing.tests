const by_two = Smoothing { max_speed_jump_deg: 2, max_load_jump_deg: 2 }

fn up_to(best: Int) -> Ladder { List.filled_by(best + 1, at => Advance(at)) }

test "one late cell delays the others, by each axis's own jump" {
  smoothing = Smoothing { max_speed_jump_deg: 3, max_load_jump_deg: 1 }
  ladders: Grid<Ladder> = [[up_to(20), up_to(20), up_to(2)], [up_to(7), up_to(20), up_to(20)]]
  expect smoothing.apply(ladders) == [[8, 5, 2], [7, 6, 3]]
}

test "a marked cell stays empty, and delays no neighbor" {
  expect by_two.apply([[up_to(20), [], up_to(2)]]) == [[20, none, 2]]
}

test "a cell skips the angles that it can't take, and may then delay the one that delayed it" {
  expect by_two.apply([[[1, 20], up_to(10)]]) == [[1, 3]]
}

test "a cell with nothing late enough keeps its latest angle" {
  expect by_two.apply([[[15, 20], up_to(10)]]) == [[15, 10]]
}

type SmallJump = Int where 0 <= it <= 2

// A model of the rule, for two rows of three cells in one list.
fn is_smooth(smoothing: Smoothing, ladders: [Ladder], entries: [Advance?]) -> Bool {
  for (a, b) in [(0, 1), (1, 2), (3, 4), (4, 5), (0, 3), (1, 4), (2, 5)] {
    (some(first), some(second)) = (entries[a], entries[b]) else continue
    jump = if b == a + 1 { smoothing.max_speed_jump_deg } else { smoothing.max_load_jump_deg }
    if first - second > jump and first != ladders[a][0] { return false }
    if second - first > jump and second != ladders[b][0] { return false }
  }

  true
}

fn all_tables(ladders: [Ladder]) -> List<List<Advance?>> {
  var tables: List<List<Advance?>> = [[]]
  for ladder in ladders {
    picks: List<Advance?> = if ladder.is_empty() {
      [none]
    } else {
      ladder.map(angle => some(angle))
    }

    tables = tables.flat_map(entries => picks.map(pick => entries + [pick]))
  }

  tables
}

test "of all the smooth tables, none has an earlier spark in any cell" (
  usable: [[Bool; 4]; 6],
  speed_jump: SmallJump,
  load_jump: SmallJump,
) {
  smoothing = Smoothing { max_speed_jump_deg: Jump(speed_jump), max_load_jump_deg: Jump(load_jump) }
  ladders: List<Ladder> = usable.map(flags => up_to(3).filter(angle => flags[angle.to_int(:down)]))
  smoothed = smoothing.apply([copy ladders[..3], copy ladders[3..]])
  entries = smoothed[0] + smoothed[1]

  smooth_tables = all_tables(ladders).filter(other => is_smooth(smoothing, ladders, other))
  expect smooth_tables.has(entries)
  for other in smooth_tables {
    for at in 0..6 {
      if (other[at], entries[at]) is (some(theirs), some(ours)) { expect theirs <= ours }
    }
  }
}
