// A short chain of deductions from the sheet to the answer, for a reader who's stuck.
import ./deduction { Deduction, Grade, deductions_up_to }
import ./marks { Marks }
import ./puzzle { Puzzle }

// `struck` is what the deduction itself leaves, before anything more is ringed.
pub data Step { deduction: Deduction, before: Marks, struck: Marks }

// Returns none if the deductions of this grade don't solve the puzzle.
pub fn work_out(puzzle: Puzzle, grade: Grade) -> List<Step>? {
  var steps = try solve_easiest_first(puzzle, grade)

  // Leave out each step that the rest can do without. Later ones may then have nothing to add.
  var at = steps.size
  while at > 0 {
    at -= 1
    var others = steps.map(step => step.deduction)
    _ = others.remove(at)
    if replay(puzzle, others) is some(shorter) { steps = shorter }
  }

  steps
}

fn solve_easiest_first(puzzle: Puzzle, grade: Grade) -> List<Step>? {
  deductions = deductions_up_to(grade)
  var marks = Marks.given(puzzle).settled(), steps = List<Step>()
  while not marks.is_solved() {
    step = try first_step(puzzle, marks, deductions)
    marks = step.struck.settled()
    steps.push(step)
  }

  steps
}

fn first_step(puzzle: Puzzle, before: Marks, deductions: [Deduction]) -> Step? {
  for deduction in deductions {
    if deduction.apply(puzzle.habits, before) is some(struck) {
      return Step { deduction, before, struck }
    }
  }

  none
}

// The steps that these deductions make in this order, if that solves the puzzle.
fn replay(puzzle: Puzzle, deductions: [Deduction]) -> List<Step>? {
  var marks = Marks.given(puzzle).settled(), steps = List<Step>()
  for deduction in deductions {
    struck = deduction.apply(puzzle.habits, marks) else continue
    steps.push(Step { deduction, before: marks, struck })
    marks = struck.settled()
  }

  if marks.is_solved() { steps } else { none }
}
