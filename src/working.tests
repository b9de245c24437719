import ./examples { dinner }
import ./incident { generate }

test "the steps lead from the sheet to the answer, and the hardest has the puzzle's grade" {
  grade = each(Grade.all)
  verified = generate(each(0, 1, 2), grade).verified
  steps = work_out(verified.puzzle, grade) else panic("it should be solved")
  var marks = Marks.given(verified.puzzle).settled()
  for step in steps {
    expect step.before == marks
    expect step.deduction.apply(verified.puzzle.habits, marks) == step.struck
    marks = step.struck.settled()
  }

  expect marks.is_solved()
  for chair, cousin in verified.answer { expect marks.sitter(chair) == cousin }
  expect steps.map(step => Int(step.deduction.grade())).max() == Int(grade)
}

test "steps that aren't needed are left out" {
  puzzle = generate(0, :hard).verified.puzzle
  expect (work_out(puzzle, :hard) else []).size < (solve_easiest_first(puzzle, :hard) else []).size
}

test "there's no working for a puzzle that takes a guess" {
  expect work_out(dinner([], []), :hard) is none
}
