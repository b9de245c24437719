import ./deduction { deduce, deductions_up_to }
import ./examples { dinner_habits }
import ./marks { eaten }

type Count = Int where 0 <= it <= 8

test "a draft's own seating fits it, however it's revised" (
  seed: u64,
  arrows: Count,
  names: Count,
) {
  var rng = random.new(seed)
  family = Family.draw(edit rng)
  var draft = Draft.draw(family, arrows, names, edit rng)
  for _ in 0..10 {
    puzzle = draft.puzzle()
    expect puzzle.fits(draft.seating) and puzzle.route(draft.seating) == draft.route
    expect Set.of(puzzle.arrows).size == arrows and Set.of(puzzle.seated).size == names
    expect puzzle.seated.all(given => given.chair != draft.route[last_turn])
    expect puzzle.arrows.map(arrow => arrow.from).is_sorted()  // Their order tells nothing.
    expect puzzle.seated.map(given => given.chair).is_sorted()
    draft = draft.revised(family, edit rng)
  }
}

// Most drafts have many answers, and this one is any of them, so a deduction that guessed between
// answers would be caught here.
test "no deduction strikes out the truth" (seed: u64, arrows: Count, names: Count) {
  var rng = random.new(seed)
  draft = Draft.draw(Family.draw(edit rng), arrows, names / 2, edit rng)
  marks = deduce(draft.puzzle(), deductions_up_to(:hard))
  for chair, cousin in draft.seating { expect marks.seats.is_open(cousin, chair) }
  for turn in 0..last_turn {
    expect marks.passes.is_open(draft.route[turn], draft.route[turn + 1])
  }

  expect marks.passes.is_open(draft.route[last_turn], eaten)
}

test "the order of the deductions doesn't change how far they get" (seed: u64, arrows: Count) {
  var rng = random.new(seed)
  puzzle = Draft.draw(Family.draw(edit rng), arrows, 2, edit rng).puzzle()
  var deductions = deductions_up_to(each(:easy, :medium, :hard))
  in_order = deduce(puzzle, deductions)
  rng.shuffle(edit deductions)
  expect deduce(puzzle, deductions) == in_order
}

test "a repeated habit, a missing kind and a kind over its quota each count as monotony" {
  var rng = random.new(1)
  var draft = Draft { ..Draft.draw(Family.draw(edit rng), 0, 0, edit rng), habits: dinner_habits }
  expect draft.monotony() == 0
  draft.habits[3] = :count(2, :left)
  expect draft.monotony() == 1
  draft.habits[0] = :to_chair(1)
  expect draft.monotony() == 3
}
