// Argues a step of a worked solution in full. It's never given the answer or a later step.
import ./argument { force, weigh }
import ./crossed_out { batches, lost_columns }
import ./deduction { run_ending_at }
import ./explain { gains, seat_news }
import ./family { Family, chair_number }
import ./grid { lines_where }
import ./marks { Marks, eaten }
import ./open_cases { each_chair, each_sitter }
import ./prospects { Case }
import ./puzzle { Habits, first_chair }
import ./seating { Chair, Cousin }
import ./wording { chairs, listed, names, options, pass_cell, path }
import ./working { Step }

pub data Reasons {
  opening: Text,  // what's on the reader's grids
  cases: List<CaseLine> = [],
  conclusion: Text? = none,
}

pub data CaseLine { title: Text, habit: Text, argument: Text }

pub fn Reasons.new(step: Step, habits: Habits, family: Family) -> Reasons {
  before = step.before
  match step.deduction {
    :no_loop(chair) => missing_someone(before, chair)
    :follow_habit(chair) | :match_arrow(chair) | :cross_check(chair) => Reasons {
      opening: about_chair(before, chair, family),
      cases: each_sitter(chair, habits, before)
        .map(case => CaseLine(case, weigh(case, family), family)),
      conclusion: unmade_passes(step, chair),
    }
    :read_back(chair) | :look_ahead(chair) | :whoever_sits(chair) =>
      forcing(step, about_chair(before, chair, family), each_sitter(chair, habits, before), family)
    :wherever_sits(cousin) => forcing(
      step,
      about_cousin(before, cousin, family),
      each_chair(cousin, habits, before),
      family,
    )
    :two_cousins(a, b) => Reasons {
      opening: "{names([a, b], "and", family)} each have only chairs {chairs(before.seats.open_columns(a), "and")} left.",
      conclusion: "Whichever way round they sit, they fill both, so nobody else sits in either.",
    }
    :two_chairs(a, b) => Reasons {
      opening: "Chairs {chairs([a, b], "and")} each have only {names(before.seats.open_rows(a), "and", family)} left.",
      conclusion: "It takes both of them to fill the two chairs, so neither sits anywhere else.",
    }
  }
}

fn CaseLine.new(case: Case, argument: Str, family: Family) -> CaseLine {
  CaseLine {
    title: "{family.name(case.cousin)} in {chair_number(case.chair)}",
    habit: family.describe(case.cousin, case.habit),
    argument,
  }
}

fn forcing(step: Step, opening: Str, cases: [Case], family: Family) -> Reasons {
  Reasons {
    opening,
    cases: cases.map(case => CaseLine(case, force(case, step.struck.seats, family), family)),
    conclusion: if cases.size > 1 {
      "Whichever it is, {seat_news(step, family, :in_full)}."
    } else {
      none
    },
  }
}

fn about_chair(marks: Marks, chair: Chair, family: Family) -> Text {
  sitters = names(marks.seats.open_rows(chair), "or", family)
  "Chair {chair_number(chair)} holds {sitters}. {about_passes(marks, chair)}"
}

fn about_cousin(marks: Marks, cousin: Cousin, family: Family) -> Text {
  open = marks.seats.open_columns(cousin)
  passes = open.map(chair => about_passes(marks, chair)).join(" ")
  "{family.name(cousin)} is in {chairs(open, "or")}. {passes}"
}

fn about_passes(marks: Marks, chair: Chair) -> Text {
  "Chair {chair_number(chair)} {options(marks, chair)}."
}

fn unmade_passes(step: Step, chair: Chair) -> Text? {
  lost = lost_columns(step.before.passes, step.struck.passes, chair)
  if lost.is_empty() { return none }
  "That leaves no way for chair {chair_number(chair)} to pass to {chairs(lost, "or")}."
}

// The grid joins the eater to the first chair, so a run that has that chair in it is really two:
// the end of the route, and then its start.
fn missing_someone(marks: Marks, chair: Chair) -> Reasons {
  run = run_ending_at(marks, chair)
  missed = "and miss {chairs(lines_where(other => not run.has(other)), "and")}"
  if_passed = "If chair {chair_number(chair)} passed to {chair_number(run[0])}"
  split = run.find(first_chair) else return Reasons {
    opening: "The plate goes {path(run)}.",
    conclusion: "{if_passed}, it would close the loop {path(run + [run[0]])}, {missed}.",
  }

  (start, end) = (run[split..], run[..split])
  starts = "The route starts with {path(start)}"
  too_soon = "the route would end too soon, as {path(start + end)}, {missed}"
  if end.is_empty() {
    Reasons {
      opening: "{starts}.",
      conclusion: "If chair {chair_number(chair)} ate it, {too_soon}.",
    }
  } else {
    Reasons {
      opening: "{starts}, and ends with {path(end)}.",
      conclusion: "{if_passed}, {too_soon}.",
    }
  }
}

// Every cell that the step crosses out.
pub fn crossings(step: Step, family: Family) -> Text {
  passes = lines_where(_ => true).flat_map(from => {
    lost_columns(step.before.passes, step.struck.passes, from).map(to => pass_cell(from, to))
  })

  var groups = batches(step.before.seats, step.struck.seats, :every_cell).map(batch => match batch {
    :in_row(cousin, lost) => "{family.name(cousin)} in {chairs(lost, "and")}"
    :in_column(chair, lost) => "{names(lost, "and", family)} in {chair_number(chair)}"
  })

  if not passes.is_empty() { groups.push(listed(passes, "and")) }
  "{groups.join("; ")}."
}

// What can be ringed after the step.
pub fn settlement(step: Step, family: Family) -> Text {
  gained = gains(step, family)
  if gained.is_empty() { "Nothing yet." } else { "{gained.join(", ")}." }
}
