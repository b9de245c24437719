// Argues one case of a step: where a habit could send the plate, what it would force, or why it
// fails. As in a habit, no pronoun for its owner comes after another cousin's name.
import ./family { Family, Gender, Person, chair_number }
import ./grid { Grid, Line, RowOrColumn, lines_where }
import ./marks { eaten }
import ./prospects { Case }
import ./puzzle { first_chair }
import ./seating { chair_along, table_size }
import ./wording { chairs, listed, names, pass_cell }

// A longer list is given by what it leaves out.
const longest_list = 5

// Where the habit could send the plate, or why it fails. It doesn't say where that would seat
// anyone, which is for a later step to find.
pub fn weigh(case: Case, family: Family) -> Text {
  found = case.prospects()
  aims = lines_where(to => found.aims[to])
  Person { name, gender, .. } = family.people[case.cousin]
  if aims.is_empty() {
    return "{premise(case, family)} Both can’t be so, and {name} can’t sit there."
  }

  points = "{name}’s habit points at {some_chairs(aims, "", "any chair but ")}"
  words = "{points}{objections(case, aims, gender)}. {verdict(case, gender)}"

  // Who sits where is beside the point if the habit could still go either way by age.
  needs_premise = not named(case).is_empty() or compared(case).size > aims.size
  if needs_premise { "{premise(case, family)} {words}" } else { words }
}

// Why the plate can't go to some of these chairs. A known arrow speaks for itself.
fn objections(case: Case, aims: [Line], gender: Gender) -> Text {
  if case.marks.arrow_from(case.chair) is not none { return "" }
  others = aims.filter(to => to != case.chair)
  crossed = others.filter(to => to != first_chair and not case.marks.passes.is_open(case.chair, to))
  var found = List<Text>()
  if aims.has(case.chair) {
    found.push("{chair_number(case.chair)} is {gender.possessive} own chair")
  }

  if others.has(first_chair) { found.push("nobody passes to {chair_number(first_chair)}") }
  if not crossed.is_empty() {
    cells = listed(crossed.map(to => pass_cell(case.chair, to)), "and")
    found.push("{cells} {if crossed.size == 1 { "is" } else { "are" }} crossed out")
  }

  if found.is_empty() { "" } else { ", but {clauses(found)}" }
}

fn verdict(case: Case, gender: Gender) -> Text {
  found = case.prospects()
  so = "So {gender.subject}"
  if case.marks.arrow_from(case.chair) is some(to) {
    return "{so} {if found.is_possible() { "could" } else { "can’t" }} pass to {chair_number(to)}."
  }

  targets = lines_where(to => to != eaten and found.passes[to])
  if not targets.is_empty() {
    return "{so} could pass to {chairs(targets, "or")}{if found.passes[eaten] { ", or eat it" } else { "" }}."
  }

  if found.passes[eaten] { return "{so} could only eat it." }
  if case.marks.passes.is_open(case.chair, eaten) {
    return "Not even the eater’s may do that. {so} can’t sit there."
  }

  "Chair {chair_number(case.chair)} didn’t eat it. {so} can’t sit there."
}

// Why this case has no room for the seats that the step crosses out. `left` is what it leaves.
pub fn force(case: Case, left: Grid, family: Family) -> Text {
  lines = telling_lines(case, left)
  at_once = by_sitting_there(case, left, family)
  if lines.is_empty() { return at_once else panic("a step crosses something out") }
  found = case.prospects()
  if not found.is_possible() { return weigh(case, family) }

  var facts = List<Text>()
  for line in lines {
    facts.push_unique(match line {
      :row(cousin) => "{family.name(cousin)} {whereabouts(found.seats, cousin)}"
      :column(chair) => "{some_sitters(found.seats, chair, family)} in {chair_number(chair)}"
    })
  }

  forced = "{premise(case, family)} {need(case, family)} puts {clauses(facts)}."
  if at_once is some(words) { "{forced} {words}" } else { forced }
}

// What's ruled out before the habit is even read.
fn by_sitting_there(case: Case, left: Grid, family: Family) -> Text? {
  Case { cousin, chair, marks, .. } = case
  elsewhere =
    marks.seats.open_columns(cousin).filter(at => at != chair and not left.is_open(cousin, at))
  rivals =
    marks.seats.open_rows(chair).filter(who => who != cousin and not left.is_open(who, chair))
  var found = List<Text>()
  if not elsewhere.is_empty() { found.push("isn’t in {chairs(elsewhere, "or")}") }
  if not rivals.is_empty() {
    found.push("keeps {names(rivals, "and", family)} out of {chair_number(chair)}")
  }

  if found.is_empty() { return none }
  "Sitting in {chair_number(chair)}, {family.name(cousin)} {clauses(found)}."
}

// For each seat that it takes the habit to rule out, its row or its column: whichever the habit has
// something to say about.
fn telling_lines(case: Case, left: Grid) -> List<RowOrColumn> {
  var lines = List<RowOrColumn>()
  for cousin in 0..table_size {
    for chair in case.seats().open_columns(cousin) {
      if left.is_open(cousin, chair) { continue }
      is_by_row = if compared(case).is_empty() {
        named(case).has(cousin)
      } else {
        not compared(case).has(chair)
      }

      lines.push_unique(if is_by_row { :row(cousin) } else { :column(chair) })
    }
  }

  lines
}

// What the chair's open passes ask of the habit, as the subject of a sentence.
fn need(case: Case, family: Family) -> Text {
  open = case.marks.passes.open_columns(case.chair)
  if open.has(eaten) {
    if not case.prospects().aims[case.chair] { return "That" }
    Person { name, gender, .. } = family.people[case.cousin]
    return "{name}’s habit mustn’t point at {gender.possessive} own chair, which"
  }

  pass = "A pass to {chairs(open, "or")}"
  match case.habit {
    :neighbor(age) | :opposite(age) => {
      [chosen] = compared(case).filter(at => open.has(at)) else return "That"
      "{pass} needs the {age.name} of the two in {chair_number(chosen)}, which"
    }
    :first_of(_, _, _) => "{pass} needs one of them there and the other further round, which"
    :midway(a, b) => "{pass} needs them {pairs_of_chairs(case, a, b).join(", or ")}, which"
    :count(_, _) | :to_chair(_) | :to_cousin(_) | :beside(_, _) | :toward(_) => pass
  }
}

// Each way to seat the two that the habit allows.
fn pairs_of_chairs(case: Case, a: Line, b: Line) -> List<Text> {
  case.prospects().seats.open_columns(a).flat_map(a_at => {
    var narrowed = case
    narrowed.marks.seats.ring(a, a_at)
    narrowed.prospects().seats.open_columns(b).map(b_at => "in {chairs([a_at, b_at], "and")}")
  })
}

// What the reader's first grid says of the cousins or the chairs that the habit depends on.
fn premise(case: Case, family: Family) -> Text {
  seats = case.seats()
  facts = clauses(
    named(case).map(cousin => "{family.name(cousin)} is {whereabouts(seats, cousin)}")
      + compared(case)
        .map(chair => "chair {chair_number(chair)} holds {some_sitters(seats, chair, family)}")
  )
  if seats != case.marks.seats { return "Then {facts}." }

  // A name is printed as it was typed, even at the start of a sentence.
  if named(case).is_empty() { sentence(facts) } else { "{facts}." }
}

// The cousins that the habit names.
fn named(case: Case) -> List<Line> {
  match case.habit {
    :count(_, _) | :to_chair(_) | :neighbor(_) | :opposite(_) => []
    :to_cousin(a) | :beside(a, _) | :toward(a) => [a]
    :first_of(a, b, _) | :midway(a, b) => [a, b]
  }
}

// The chairs whose sitters the habit compares by age.
fn compared(case: Case) -> List<Line> {
  seats = match case.habit {
    :neighbor(_) => 1
    :opposite(_) => 4
    else => return []
  }

  lines_where(
    at => at == chair_along(case.chair, :left, seats)
      or at == chair_along(case.chair, :right, seats)
  )
}

fn whereabouts(seats: Grid, cousin: Line) -> Text {
  some_chairs(seats.open_columns(cousin), "in ", "anywhere but ")
}

fn some_chairs(these: [Line], lead: Str, lead_to_rest: Str) -> Text {
  rest = left_out(these) else return "{lead}{chairs(these, "or")}"
  "{lead_to_rest}{chairs(rest, "or")}"
}

fn some_sitters(seats: Grid, chair: Line, family: Family) -> Text {
  rest = left_out(seats.open_rows(chair)) else return names(seats.open_rows(chair), "or", family)
  "anyone but {names(rest, "or", family)}"
}

// The others, if it's easier to list those.
fn left_out(lines: [Line]) -> List<Line>? {
  if longest_list < lines.size < table_size {
    lines_where(line => not lines.has(line))
  } else {
    none
  }
}

// Clauses have lists of their own, so a comma parts even two.
fn clauses(parts: [Text]) -> Text {
  last = parts.size - 1
  if last == 0 { parts[0] } else { "{parts[..last].join(", ")}, and {parts[last]}" }
}

fn sentence(words: Str) -> Text { "{words[..1].upper_ascii()}{words[1..]}." }
