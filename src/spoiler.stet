// The plate starts at the first chair, so a habit that can point nowhere else is the eater's.
import ./puzzle { Puzzle, first_chair }
import ./seating { Seating, chair_of }

// However the cousins who aren't shown on the plan may sit, this habit points at the first chair.
pub spec fn is_bound(puzzle: Puzzle, owner: Int) -> Bool {
  every seating: Seating {
    if every given in puzzle.seated { seating[given.chair] == given.cousin } {
      puzzle.habits[owner].target(seating, chair_of(seating, owner)) == first_chair
    }
  }
}
