// Puts the steps of a worked solution into words.
import ./crossed_out { batches }
import ./deduction { Deduction, Grade, run_ending_at }
import ./family { Family, chair_number }
import ./grid { Line }
import ./marks { Marks, eaten }
import ./seating { Chair, table_size }
import ./wording { chairs, listed, names, options, pass_cell }
import ./working { Step }

pub fn stars(grade: Grade) -> Text { "*".repeat(Int(grade)) }

pub fn step_number(index: Int, deduction: Deduction) -> Text {
  "{stars(deduction.grade())}{index + 1}."
}

// What the step strikes out, and why.
pub fn reasoning(step: Step, family: Family) -> Text {
  Step { before, struck, .. } = step
  match step.deduction {
    :no_loop(chair) => {
      start = run_ending_at(before, chair)[0]
      act = if start == eaten { "eat it" } else { "pass to {chair_number(start)}" }
      "Chair {chair_number(chair)} can’t {act}, or someone would be missed."
    }
    :follow_habit(chair) => "By habit, {sitters_briefly(before, chair, family)} in {chair_number(chair)} {options(struck, chair)}."
    :match_arrow(chair) =>
      "Only {sitters_briefly(struck, chair, family)} could {arrow(before, chair)}."
    :read_back(chair) => "For {sitters_briefly(before, chair, family)} to {arrow(before, chair)}, {seat_news(step, family)}."
    :cross_check(chair) => {
      var left = List<Text>()
      if struck.seats != before.seats {
        left.push("holds {sitters_briefly(struck, chair, family)}")
      }

      if struck.passes != before.passes { left.push(options(struck, chair)) }
      "Match habits to open passes: chair {chair_number(chair)} {listed(left, "and")}."
    }
    :look_ahead(chair) => {
      sitter = "{sitters_briefly(before, chair, family)} in {chair_number(chair)}"
      "{sitter} {options(before, chair)}, so {seat_news(step, family)}."
    }
    :two_cousins(a, b) => {
      shared = chairs(before.seats.open_columns(a), "and")
      "{family.name(a)} and {family.name(b)} have only chairs {shared}, so nobody else sits there."
    }
    :two_chairs(a, b) => {
      sharers = cousins(before.seats.open_rows(a), "and", family)
      "Chairs {chairs([a, b], "and")} have only {sharers}, who therefore sit nowhere else."
    }
    :whoever_sits(chair) => {
      cases = "Chair {chair_number(chair)} holds {sitters_briefly(before, chair, family)}"
      "{cases}. Whichever habit applies, {seat_news(step, family)}."
    }
    :wherever_sits(cousin) => {
      cases = "{family.name(cousin)} is in {chairs(before.seats.open_columns(cousin), "or")}"
      "{cases}. From whichever chair, the habit means that {seat_news(step, family)}."
    }
  }
}

// The names and arrows that can be written in after the step.
pub fn gains(step: Step, family: Family) -> List<Text> {
  after = step.struck.settled()
  var found = List<Text>()
  for chair in 0..table_size {
    if step.before.sitter(chair) is none and after.sitter(chair) is some(cousin) {
      found.push("{family.name(cousin)} in {chair_number(chair)}")
    }
  }

  for chair in 0..table_size {
    if step.before.passes.only_column(chair) is none
        and after.passes.only_column(chair) is some(to) {
      found.push(if to == eaten { "{chair_number(chair)} ate it" } else { pass_cell(chair, to) })
    }
  }

  found
}

// The answer has little room, so it may use initials.
pub type Naming = briefly | in_full

// Describes the seats that the step strikes out.
pub fn seat_news(step: Step, family: Family, naming: Naming = :briefly) -> Text {
  left = step.struck.seats
  facts = batches(step.before.seats, left, :unless_implied).map(batch => match batch {
    :in_row(cousin, lost) => cousin_fact(family.name(cousin), left.open_columns(cousin), lost)
    :in_column(chair, lost) => chair_fact(chair, left.open_rows(chair), lost, family, naming)
  })

  listed(facts, "and")
}

fn cousin_fact(name: Str, left: [Line], lost: [Line]) -> Text {
  if left.size <= lost.size { return "{name} must be in {chairs(left, "or")}" }
  "{name} can’t be in {chairs(lost, "or")}"
}

fn chair_fact(chair: Chair, left: [Line], lost: [Line], family: Family, naming: Naming) -> Text {
  subject = "chair {chair_number(chair)}"
  if left.size <= lost.size {
    return "{subject} must hold {cousins(left, "or", family, naming)}"
  }

  "{subject} can’t hold {cousins(lost, "or", family, naming)}"
}

fn sitters_briefly(marks: Marks, chair: Chair, family: Family) -> Text {
  cousins(marks.seats.open_rows(chair), "or", family)
}

fn arrow(marks: Marks, from: Chair) -> Text {
  "pass from {chair_number(from)} to {chairs(marks.passes.open_columns(from), "or")}"
}

// Named briefly, three or more cousins go by their initials, where those are clear.
fn cousins(lines: [Line], conjunction: Str, family: Family, naming: Naming = :briefly) -> Text {
  if lines.size < 3 or naming == :in_full { return names(lines, conjunction, family) }
  listed(lines.map(one => "{family.short_name(one)}"), conjunction)
}
