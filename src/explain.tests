import ./deduction { Deduction, Grade }
import ./examples { marks_with, some_family, step_of }
import ./incident { generate }

// The step's words, with each name cut to its initial.
fn said(deduction: Deduction, before: Marks) -> Text {
  family = some_family()
  var words = reasoning(step_of(deduction, before), family)
  for cousin in 0..table_size {
    words = words.replace(family.name(cousin), family.initial(cousin))
  }

  words
}

test "the easy deductions, in words" {
  expect said(:no_loop(5), marks_with([(1, 5)], []))
    == "Chair 6 can’t pass to 2, or someone would be missed."
  expect said(:no_loop(2), marks_with([(0, 2)], []))
    == "Chair 3 can’t eat it, or someone would be missed."
  expect said(:follow_habit(1), marks_with([], [1, 5, 7]))
    == "By habit, H in 2 passes to 6, or eats it."
  expect said(:match_arrow(1), marks_with([(1, 5)], []))
    == "Only C, D, H or J could pass from 2 to 6."
  expect said(:read_back(4), marks_with([(4, 8)], [4]))
    == "For J to pass from 5 to 9, D must be in 9."
  expect said(:read_back(2), marks_with([(2, 1)], [2]))
    == "For A to pass from 3 to 2, B can’t be in 2 and J can’t be in 4."
}

test "the medium deductions, in words" {
  expect said(:cross_check(0), marks_with([(7, 6)], []))
    == "Match habits to open passes: chair 1 holds A, B, C, D, E, F, H or J."

  var marks = marks_with([(1, 5)], [4])
  marks.passes.strike(4, eaten)
  expect said(:look_ahead(4), marks)
    == "J in 5 passes to 2, 3, 4, 7, 8 or 9, so D can’t be in 1 or 6."

  for line in [0, 1, 2, 3, 5, 6] {
    for one in [2, 3] { marks.seats.strike(one, line) }
  }

  expect said(:two_cousins(2, 3), marks)
    == "C and D have only chairs 8 and 9, so nobody else sits there."
}

test "the hard deductions, in words" {
  var by_chair = marks_with([(3, 7)], []), by_cousin = marks_with([(4, 8), (1, 5)], [])
  for cousin in [0, 1, 3, 4, 5, 6, 7] { by_chair.seats.strike(cousin, 3) }
  for chair in [0, 2, 3, 5, 6, 7, 8] { by_cousin.seats.strike(8, chair) }
  expect said(:whoever_sits(3), by_chair)
    == "Chair 4 holds C or J. Whichever habit applies, "
      + "D must be in 8 or 9, C can’t be in 8 and J can’t be in 9."
  expect said(:wherever_sits(8), by_cousin)
    == "J is in 2 or 5. From whichever chair, the habit means that D must be in 6 or 9."
}

test "a working writes in each missing name and pass exactly once" {
  incident = generate(each(0, 1), each(Grade.all))
  puzzle = incident.verified.puzzle
  written = incident.steps().flat_map(step => gains(step, incident.family))
  expect Set.of(written).size == written.size
  expect written.size == 2 * table_size - puzzle.arrows.size - puzzle.seated.size
  expect written.has("{chair_number(puzzle.route(incident.verified.answer)[8])} ate it")
}
