// The plate starts at the first chair, so a habit that can point nowhere else is the eater's.
import ./puzzle { Puzzle, first_chair }
import ./seating { Cousin, Seating, begins_alike, chair_of, table_size }

// However the cousins who aren't shown on the plan may sit, this habit points at the first chair.
pub spec fn is_bound(puzzle: Puzzle, owner: Int) -> Bool {
  every seating: Seating {
    if every given in puzzle.seated { seating[given.chair] == given.cousin } {
      puzzle.habits[owner].target(seating, chair_of(seating, owner)) == first_chair
    }
  }
}

pub fn shows_the_eater(puzzle: Puzzle) -> Bool {
  claim result == any owner in 0..9 { is_bound(puzzle, owner) }

  for owner in 0..table_size {
    invariant every done in 0..owner { not is_bound(puzzle, done) }

    if find_way_out(puzzle, owner, [0; table_size], 0) is none { return true }
  }

  false
}

// A seating with the plan's names in which the habit points at another chair, among those whose
// first `filled` chairs are as in `start`.
fn find_way_out(
  puzzle: Puzzle,
  owner: Cousin,
  start: [Cousin; table_size],
  filled: Int,
) -> Seating? {
  require 0 <= filled <= table_size
  claim if result is some(seating) { is_way_out(puzzle, owner, seating) }
  claim result is not none or every other: Seating {
    if begins_alike(other, start, filled) { not is_way_out(puzzle, owner, other) }
  }

  if filled == table_size {
    seating = try Seating.of(start)
    return if is_way_out(puzzle, owner, seating) { seating } else { none }
  }

  for cousin in 0..table_size {
    invariant every other: Seating {
      if begins_alike(other, start, filled) and other[filled] < cousin {
        not is_way_out(puzzle, owner, other)
      }
    }

    if start[..filled].has(cousin) { continue }
    if puzzle.seated.any(given => (given.chair == filled) != (given.cousin == cousin)) { continue }
    var longer = start
    longer[filled] = cousin
    if find_way_out(puzzle, owner, longer, filled + 1) is some(seating) { return seating }
  }

  none
}

fn is_way_out(puzzle: Puzzle, owner: Cousin, seating: Seating) -> Bool {
  puzzle.seated.all(given => seating[given.chair] == given.cousin)
    and puzzle.pass_from(seating, chair_of(seating, owner)) != first_chair
}
