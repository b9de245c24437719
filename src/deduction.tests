import ./examples { dinner, dinner_habits, dinner_seating, marks_with, step_of }
import ./marks { eaten }

test "a run of arrows can't close, and the run from the first chair can't end early" {
  marks = marks_with([(0, 2), (1, 5), (5, 4)], [])
  expect not step_of(:no_loop(4), marks).struck.passes.is_open(4, 1)
  expect not step_of(:no_loop(2), marks).struck.passes.is_open(2, eaten)
}

test "a seated cousin's habit draws an arrow" {
  expect step_of(:follow_habit(0), marks_with([], [0])).struck.arrow_from(0) == 2
}

test "an arrow strikes out the cousins who couldn't have drawn it" {
  expect step_of(:match_arrow(1), marks_with([(1, 5)], [])).struck.seats.open_rows(1)
    == [2, 3, 7, 8]
}

test "a seated cousin's arrow seats the cousin that their habit names" {
  expect step_of(:read_back(4), marks_with([(4, 8)], [4])).struck.sitter(8) == 3
}

test "the easy deductions need a name or an arrow to start from" {
  deduction = each(deductions_up_to(:easy))
  expect deduction.apply(dinner_habits, marks_with([], [])) is none
}

test "a cross-check strikes out a sitter whose only pass is taken" {
  marks = step_of(:cross_check(0), marks_with([(7, 6)], [])).struck
  expect not marks.seats.is_open(6, 0)
}

test "a cousin isn't where the one who passes to them can't reach" {
  var marks = marks_with([(1, 5)], [4])
  marks.passes.strike(4, eaten)
  expect Deduction.read_back(4).apply(dinner_habits, marks) is none
  expect not step_of(:look_ahead(4), marks).struck.seats.is_open(3, 5)
}

test "two cousins with two chairs between them keep the others out, and the other way round" {
  var by_cousin = marks_with([], []), by_chair = marks_with([], [])
  for line in 2..table_size {
    for one in [3, 4] {
      by_cousin.seats.strike(one, line)
      by_chair.seats.strike(line, one)
    }
  }

  expect step_of(:two_cousins(3, 4), by_cousin).struck.seats.open_rows(0) == [3, 4]
  expect step_of(:two_chairs(3, 4), by_chair).struck.seats.open_columns(0) == [3, 4]
  expect Deduction.two_cousins(3, 3).apply(dinner_habits, by_cousin) is none
  expect Deduction.two_chairs(3, 3).apply(dinner_habits, by_chair) is none
}

test "either of two sitters would put the same cousin at the arrow's end or beside it" {
  var marks = marks_with([(3, 7)], [])
  expect Deduction.whoever_sits(3).apply(dinner_habits, marks) is none
  for cousin in [0, 1, 3, 4, 5, 6, 7] { marks.seats.strike(cousin, 3) }
  expect step_of(:whoever_sits(3), marks).struck.seats.open_columns(3) == [7, 8]
}

test "a cousin who sits at one of two arrows puts the one they name at the end of either" {
  var marks = marks_with([(4, 8), (1, 5)], [])
  for chair in [0, 2, 3, 5, 6, 7, 8] { marks.seats.strike(8, chair) }
  expect step_of(:wherever_sits(8), marks).struck.seats.open_columns(3) == [5, 8]
}

test "a hard step goes through three cases, but not four" {
  var by_chair = marks_with([(3, 7)], [])
  var by_cousin = marks_with([(4, 8), (1, 5), (8, 3), (5, 4)], [])
  for cousin in [0, 3, 5, 6, 7] { by_chair.seats.strike(cousin, 3) }
  for chair in [0, 2, 3, 6, 7] { by_cousin.seats.strike(8, chair) }
  expect Deduction.whoever_sits(3).apply(dinner_habits, by_chair) is none
  expect Deduction.wherever_sits(8).apply(dinner_habits, by_cousin) is none

  by_chair.seats.strike(1, 3)
  by_cousin.seats.strike(8, 5)
  expect by_chair.seats.open_rows(3).size == 3 and by_cousin.seats.open_columns(8).size == 3
  expect Deduction.whoever_sits(3).apply(dinner_habits, by_chair) is not none
  expect Deduction.wherever_sits(8).apply(dinner_habits, by_cousin) is not none
}

test "a puzzle with several answers has no grade" { expect grade_of(dinner([], [])) is none }

test "the grade is that of the hardest deduction needed" {
  named = [0, 1, 2, 3, 4, 5, 6]

  // The last two cousins can only be told apart by looking at a pass that isn't drawn.
  expect grade_of(dinner([], named)) == :medium
  expect grade_of(dinner([(4, 8)], named)) == :easy
  marks = deduce(dinner([], named), deductions_up_to(:medium))
  for chair, cousin in dinner_seating { expect marks.sitter(chair) == cousin }
}
