// A short chain of deductions from the sheet to the answer, for a reader who's stuck.
import ./deduction { Deduction, Grade, deductions_up_to }
import ./marks { Marks, solved_marks_are_the_answer }
import ./puzzle { Puzzle }
import ./seating { Seating }

// `struck` is what the deduction itself leaves, before anything more is ringed.
pub data Step { deduction: Deduction, before: Marks, struck: Marks }

// Returns none if the deductions of this grade don't solve the puzzle.
pub fn work_out(puzzle: Puzzle, grade: Grade) -> List<Step>? {
  claim if result is some(steps) { are_fair(steps, puzzle, grade) }
  claim if result is some(steps) and marks_after(steps, puzzle) returns end {
    every answer: Seating {
      if puzzle.fits(answer) { end.spell_out(answer, puzzle.route(answer)) }
    }
  }

  var steps = try solve_easiest_first(puzzle, grade)

  // Leave out each step that the rest can do without. Later ones may then have nothing to add.
  var at = steps.size
  while at > 0 {
    invariant are_fair(steps, puzzle, grade) and marks_after(steps, puzzle).is_solved()

    at -= 1
    var others = steps.map(step => step.deduction)
    _ = others.remove(at)
    if replay(puzzle, others) is some(shorter) { steps = shorter }
  }

  proof if marks_after(steps, puzzle) returns end {
    prove every answer: Seating {
      if puzzle.fits(answer) { end.spell_out(answer, puzzle.route(answer)) }
    } by {
      solved_marks_are_the_answer(end, puzzle, answer)
    }
  }

  steps
}

// No step strikes out anything true, or is harder than the grade.
spec fn are_fair(steps: [Step], puzzle: Puzzle, grade: Grade) -> Bool {
  every step in steps {
    step.struck.are_sound(puzzle) and step.deduction.is_within(grade)
  }
}

// The marks of a reader who has taken these steps. Only claims use this.
fn marks_after(steps: [Step], puzzle: Puzzle) -> Marks {
  (if steps.last() is some(last) { last.struck } else { Marks.given(puzzle) }).settled()
}

fn solve_easiest_first(puzzle: Puzzle, grade: Grade) -> List<Step>? {
  claim if result is some(steps) {
    are_fair(steps, puzzle, grade) and marks_after(steps, puzzle).is_solved()
  }

  deductions = deductions_up_to(grade)
  var marks = Marks.given(puzzle).settled(), steps = List<Step>()
  while not marks.is_solved() {
    invariant marks.are_sound(puzzle) and marks == marks_after(steps, puzzle)

    step = try first_step(puzzle, marks, deductions)
    marks = step.struck.settled()
    steps.push(step)
  }

  steps
}

fn first_step(puzzle: Puzzle, before: Marks, deductions: [Deduction]) -> Step? {
  claim if result is some(step) {
    deductions.has(step.deduction) and if before.are_sound(puzzle) { step.struck.are_sound(puzzle) }
  }

  for deduction in deductions {
    if deduction.apply(puzzle.habits, before) is some(struck) {
      return Step { deduction, before, struck }
    }
  }

  none
}

// The steps that these deductions make in this order, if that solves the puzzle.
fn replay(puzzle: Puzzle, deductions: [Deduction]) -> List<Step>? {
  claim if result is some(steps) {
    (every step in steps {
      step.struck.are_sound(puzzle) and deductions.has(step.deduction)
    }) and marks_after(steps, puzzle).is_solved()
  }

  var marks = Marks.given(puzzle).settled(), steps = List<Step>()
  for deduction in deductions {
    invariant marks.are_sound(puzzle) and marks == marks_after(steps, puzzle)

    struck = deduction.apply(puzzle.habits, marks) else continue
    steps.push(Step { deduction, before: marks, struck })
    marks = struck.settled()
  }

  if marks.is_solved() { steps } else { none }
}
