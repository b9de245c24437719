// Tries every seating, so that no puzzle has to be taken on the word of the code that made it.
import ./puzzle { Puzzle }
import ./seating { Cousin, Seating, begins_alike, table_size }

// A puzzle with its only answer. Sheets are drawn from nothing else.
pub type Verified { pub readonly puzzle: Puzzle, pub readonly answer: Seating }
  claim @puzzle.fits(@answer)
  claim every other: Seating {
    if @puzzle.fits(other) { other == @answer }
  }

// Returns none unless the answer fits and no other seating does.
pub fn verify(puzzle: Puzzle, answer: Seating) -> Verified? {
  claim if result is some(verified) { verified.puzzle == puzzle and verified.answer == answer }

  if not puzzle.fits(answer) or has_rival(puzzle, answer, answer, 0) { return none }
  Verified { puzzle, answer }
}

// Whether some seating but the answer fits, among those whose first `filled` chairs are as in
// `start`.
fn has_rival(puzzle: Puzzle, answer: Seating, start: [Cousin; table_size], filled: Int) -> Bool {
  require 0 <= filled <= table_size
  claim result or every other: Seating {
    if begins_alike(other, start, filled) and puzzle.fits(other) { other == answer }
  }

  if filled == table_size {
    seating = Seating.of(start) else return false
    return seating != answer and puzzle.fits(seating)
  }

  for cousin in 0..table_size {
    invariant every other: Seating {
      if begins_alike(other, start, filled) and other[filled] < cousin and puzzle.fits(other) {
        other == answer
      }
    }

    if start[..filled].has(cousin) { continue }
    var longer = start
    longer[filled] = cousin
    if has_rival(puzzle, answer, longer, filled + 1) { return true }
  }

  false
}
