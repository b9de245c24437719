// Revises drafts until one can be solved by deductions of just the right grade.
import random { Rng }
import ./cousins { Cousins }
import ./deduction { Deduction, Grade, deduce, deductions_up_to, grade_of }
import ./draft { Draft }
import ./family { Family }
import ./marks { solved_marks_are_the_answer }
import ./spoiler { is_bound, shows_the_eater }
import ./uniqueness { Verified, verify }
import ./working { Step, work_out }

// All that a puzzle's sheets are drawn from.
pub type Incident {
  pub readonly seed: u64,
  pub readonly grade: Grade,
  pub readonly family: Family,
  pub readonly verified: Verified,
}
  claim grade_of(@verified.puzzle) == @grade

  // No habit, read with only the names on the plan, is bound to point at chair 1.
  claim every owner in 0..9 { not is_bound(@verified.puzzle, owner) }

  // Nobody has to guess: the grade's deductions leave the answer's cells, and no others.
  claim deduce(@verified.puzzle, deductions_up_to(@grade))
    .spell_out(@verified.answer, @verified.puzzle.route(@verified.answer))

  // The easier deductions get stuck well short of that. The figure is NOTES.md's.
  claim if @grade == :medium {
    deduce(@verified.puzzle, deductions_up_to(:easy)).doubt() >= 30
  }
  claim if @grade == :hard {
    deduce(@verified.puzzle, deductions_up_to(:medium)).doubt() >= 30
  }

table arrow_count(grade: Grade) -> Size {
  :easy   => 4
  :medium => 4
  :hard   => 3
}

table name_count(grade: Grade) -> Size {
  :easy   => 2
  :medium => 1
  :hard   => 1
}

// The easier deductions have to leave at least this many cells in doubt, so that the grade isn't
// earned by the last two cousins alone.
const min_doubt_left = 30

// A draft that hasn't come right after this many revisions seldom does, and a new one is quicker.
const max_revisions = 400

// The same seed and grade always give the same incident.
pub fn generate(seed: u64, grade: Grade) -> Incident {
  claim result.seed == seed and result.grade == grade

  var rng = random.stream(seed, Int(grade))
  family = Family.draw(edit rng)
  loop {
    draft = polish(family, grade, edit rng) else continue

    // Counting this among a draft's faults would change the puzzles of seeds that never had it.
    if shows_the_eater(draft.puzzle()) { continue }
    verified = verify(draft.puzzle(), draft.seating) else panic("a solved draft has one answer")
    if grade_of(verified.puzzle) != grade { panic("a polished draft has the wrong grade") }
    if deduce(verified.puzzle, deductions_below(grade)).doubt() < min_doubt_left {
      panic("the easier deductions nearly solve a polished draft")
    }

    spec marks = deduce(verified.puzzle, deductions_up_to(grade))
    proof solved_marks_are_the_answer(marks, verified.puzzle, verified.answer)
    return Incident { seed, grade, family, verified }
  }
}

// The same puzzle, with the user's cousins at the table if any were given.
pub fn Incident.attended_by(self, cousins: Cousins?) -> Incident {
  claim identical(result, Incident { ..self, family: result.family })
  claim result.family == if cousins is some(own) { @family.recast(own) } else { @family }

  own = cousins else return self
  Incident { ..self, family: @family.recast(own) }
}

// The worked solution.
pub fn Incident.steps(self) -> List<Step> {
  work_out(@verified.puzzle, @grade) else panic("a graded puzzle is solved at its grade")
}

// Draws a draft, and keeps each revision that's no worse, until there's nothing wrong with it.
fn polish(family: Family, grade: Grade, edit rng: Rng) -> Draft? {
  allowed = deductions_up_to(grade)
  easier = deductions_below(grade)
  var draft = Draft.draw(family, arrow_count(grade), name_count(grade), edit rng)
  var faults = count_faults(draft, allowed, easier)
  for _ in 0..max_revisions {
    revised = draft.revised(family, edit rng)
    if revised.monotony() > draft.monotony() { continue }
    revised_faults = count_faults(revised, allowed, easier)
    if revised.monotony() < draft.monotony() or revised_faults <= faults {
      draft = revised
      faults = revised_faults
    }

    if faults == 0 and draft.monotony() == 0 { return draft }
  }

  none
}

table deductions_below(grade: Grade) -> List<Deduction> {
  :easy   => []
  :medium => deductions_up_to(:easy)
  :hard   => deductions_up_to(:medium)
}

// The cells that the allowed deductions leave in doubt, plus those that the easier ones should
// have.
fn count_faults(draft: Draft, allowed: [Deduction], easier: [Deduction]) -> Int {
  puzzle = draft.puzzle()
  deduce(puzzle, allowed).doubt() + max(min_doubt_left - deduce(puzzle, easier).doubt(), 0)
}
