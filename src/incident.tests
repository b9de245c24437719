import ./puzzle { Puzzle }

fn is_solved_at(puzzle: Puzzle, grade: Grade) -> Bool {
  deduce(puzzle, deductions_up_to(grade)).is_solved()
}

test "each grade is solved by its own deductions, and by no easier ones" {
  grade = each(Grade.all)
  verified = generate(each(0, 1, u64.max_value()), grade).verified
  for other in Grade.all {
    expect is_solved_at(verified.puzzle, other) == (Int(other) >= Int(grade))
  }

  marks = deduce(verified.puzzle, deductions_up_to(grade))
  for chair, cousin in verified.answer { expect marks.sitter(chair) == cousin }
}

test "a puzzle has only a few clues, and the three habits that every family has" {
  incident = generate(7, each(Grade.all))
  puzzle = incident.verified.puzzle
  expect 3 <= puzzle.arrows.size <= 4 and puzzle.seated.size <= 2
  expect puzzle.habits.any(habit => habit is :count(_, _))
  expect puzzle.habits.any(habit => habit is :neighbor(_))
  expect puzzle.habits.any(habit => habit is :beside(_, _))
  for owner, habit in puzzle.habits {
    if habit is :beside(other, _) { expect incident.family.are_siblings(owner, other) }
  }
}

test "a seed repeats its puzzle, and another seed doesn't" {
  puzzle = generate(3, :easy).verified.puzzle
  expect generate(3, :easy).verified.puzzle == puzzle
  expect generate(4, :easy).verified.puzzle != puzzle
}

test "a seed's puzzles don't share their answer or their family" {
  incidents = Grade.all.map(grade => generate(3, grade))
  expect Set.of(incidents.map(incident => incident.verified.answer)).size == 3
  expect Set.of(incidents.map(incident => incident.family.people)).size == 3
}

test "medium 31 has nobody who passes to whoever sits in chair 1" {
  expect not generate(31, :medium).verified.puzzle.habits.has(:to_chair(0))
}

test "hard 22 has nobody who passes straight to a cousin who's shown in chair 1" {
  Puzzle { habits, seated, .. } = generate(22, :hard).verified.puzzle
  expect not seated.any(given => given.chair == 0 and habits.has(:to_cousin(given.cousin)))
}

test "easy 162 has nobody who passes to the right of a cousin who's shown in chair 2" {
  Puzzle { habits, seated, .. } = generate(162, :easy).verified.puzzle
  expect not seated.any(given => given.chair == 1 and habits.has(:beside(given.cousin, :right)))
}
