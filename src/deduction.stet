// The deductions that a person makes with a pencil, and how hard each one is. None of them tries
// an answer to see what happens: each looks at the marks once, and strikes cells out.
import ./grid { Grid, Line }
import ./marks { Marks }
import ./prospects { Case, Prospects }
import ./puzzle { Habits, Puzzle }
import ./seating { Chair, Cousin, Seating, chair_of, table_size }
import ./story { Story, story_of }

pub type Grade = easy | medium | hard

pub type Deduction =
  | no_loop(Chair)               // the run of arrows that ends here can't go back to its start
  | follow_habit(Chair)          // the sitter is known: where could they pass?
  | match_arrow(Chair)           // the arrow is known: whose habit could draw it?
  | read_back(Chair)             // both are known: where must the others sit?
  | cross_check(Chair)           // neither is known: which sitters and passes go together?
  | look_ahead(Chair)            // the sitter is known, and some passes are out: who sits where?
  | two_cousins(Cousin, Cousin)  // they have the same two chairs left, so nobody else has those
  | two_chairs(Chair, Chair)     // they have the same two sitters left, who sit nowhere else
  | whoever_sits(Chair)          // what holds for each of its few possible sitters?
  | wherever_sits(Cousin)        // what holds for each of their few possible chairs?

// The most cases that a person is asked to hold in mind at once.
const max_cases = 3

pub fn Deduction.grade(self) -> Grade {
  match self {
    :no_loop(_) | :follow_habit(_) | :match_arrow(_) | :read_back(_) => :easy
    :cross_check(_) | :look_ahead(_) | :two_cousins(_, _) | :two_chairs(_, _) => :medium
    :whoever_sits(_) | :wherever_sits(_) => :hard
  }
}

pub spec fn Deduction.is_within(self, limit: Grade) -> Bool { Int(@grade()) <= Int(limit) }

// Every deduction that a puzzle of this grade may need, the easiest first.
pub fn deductions_up_to(grade: Grade) -> List<Deduction> {
  claim every deduction in result { deduction.is_within(grade) }

  var all = List<Deduction>()
  for a in 0..table_size {
    all.extend([:no_loop(a), :follow_habit(a), :match_arrow(a), :read_back(a)])
    all.extend([:cross_check(a), :look_ahead(a), :whoever_sits(a), :wherever_sits(a)])
    for b in a + 1..table_size { all.extend([:two_cousins(a, b), :two_chairs(a, b)]) }
  }

  all.filter(each => Int(each.grade()) <= Int(grade)).sorted_by(each => Int(each.grade()))
}

// Returns the marks with more struck out, not yet settled, or none if this tells nothing new.
pub fn Deduction.apply(self, habits: Habits, marks: Marks) -> Marks? {
  claim if result is some(next) { keeps_the_truth(habits, marks, next) }

  // A hard step never asks for more than three cases. The figure is README.md's.
  claim if result is not none {
    match self {
      :whoever_sits(chair) =>
        range_list(0, 9).count(cousin => marks.seats.is_open(cousin, chair)) <= 3
      :wherever_sits(cousin) =>
        range_list(0, 9).count(chair => marks.seats.is_open(cousin, chair)) <= 3
      else => true
    }
  }

  var next = marks
  match self {
    :no_loop(chair) => {
      run = run_ending_at(marks, chair)
      if run.size < table_size { next.passes.strike(chair, run[0]) }
    }
    :follow_habit(chair) => {
      if marks.sitter(chair) is not none { match_up(habits, chair, edit next) }
    }
    :match_arrow(chair) => {
      if marks.arrow_from(chair) is not none { match_up(habits, chair, edit next) }
    }
    :cross_check(chair) => match_up(habits, chair, edit next)
    :read_back(chair) => {
      if marks.arrow_from(chair) is none or marks.sitter(chair) is none { return none }
      next.seats.restrict(seats_whoever_sits(habits, chair, marks))
    }
    :look_ahead(chair) => {
      if marks.sitter(chair) is none { return none }
      next.seats.restrict(seats_whoever_sits(habits, chair, marks))
    }
    :two_cousins(a, b) => next.seats = try reserve_for_cousins(marks.seats, a, b)
    :two_chairs(a, b) => next.seats = try reserve_for_chairs(marks.seats, a, b)
    :whoever_sits(chair) => {
      if marks.seats.open_rows(chair).size > max_cases { return none }
      next.seats.restrict(seats_whoever_sits(habits, chair, marks))
    }
    :wherever_sits(cousin) => {
      if marks.seats.open_columns(cousin).size > max_cases { return none }
      next.seats.restrict(seats_wherever_sits(habits, cousin, marks))
    }
  }

  if next == marks { none } else { next }
}

// Whatever could have happened before these strikes still could after them.
spec fn keeps_the_truth(habits: Habits, before: Marks, after: Marks) -> Bool {
  every story: Story {
    if story.follows(habits) and before.admit(story) { after.admit(story) }
  }
}

// The chairs joined by known arrows that lead to this one, in the order of the plate.
pub fn run_ending_at(marks: Marks, last: Chair) -> List<Chair> {
  claim result.size > 0
  claim every story: Story {
    if story.is_one_loop() and marks.admit(story) { story.spans(result[0], last, result.size) }
  }

  var run: List<Chair> = [last]
  while marks.passes.only_row(run[0]) is some(earlier) and not run.has(earlier) {
    run.insert(0, earlier)
  }

  run
}

// Strikes out each of a chair's sitters and passes that has nothing left to go with.
fn match_up(habits: Habits, chair: Chair, edit marks: Marks) {
  claim keeps_the_truth(habits, old marks, marks)

  var is_made = [false; table_size]
  sitters = marks.seats.open_rows(chair)
  for index, cousin in sitters {
    invariant keeps_the_truth(habits, old marks, marks)
    invariant every story: Story {
      if story.follows(habits)
          and (old marks).admit(story)
          and sitters[..index].has(story.seating[chair]) {
        is_made[story.exit(chair)]
      }
    }

    found = prospects_of(habits, cousin, chair, marks)
    if not found.is_possible() { marks.seats.strike(cousin, chair) }
    for to in 0..table_size { is_made[to] = is_made[to] or found.passes[to] }
  }

  for to in 0..table_size {
    invariant keeps_the_truth(habits, old marks, marks)

    if not is_made[to] { marks.passes.strike(chair, to) }
  }
}

fn seats_whoever_sits(habits: Habits, chair: Chair, marks: Marks) -> Grid {
  claim every story: Story {
    if story.follows(habits) and marks.admit(story) { result.admits(story.seating) }
  }

  var possible = Grid.all_struck()
  sitters = marks.seats.open_rows(chair)
  for index, cousin in sitters {
    invariant every story: Story {
      if story.follows(habits)
          and marks.admit(story)
          and sitters[..index].has(story.seating[chair]) {
        possible.admits(story.seating)
      }
    }

    possible.include(prospects_of(habits, cousin, chair, marks).seats)
  }

  possible
}

fn seats_wherever_sits(habits: Habits, cousin: Cousin, marks: Marks) -> Grid {
  claim every story: Story {
    if story.follows(habits) and marks.admit(story) { result.admits(story.seating) }
  }

  var possible = Grid.all_struck()
  chairs = marks.seats.open_columns(cousin)
  for index, chair in chairs {
    invariant every story: Story {
      if story.follows(habits)
          and marks.admit(story)
          and chairs[..index].has(chair_of(story.seating, cousin)) {
        possible.admits(story.seating)
      }
    }

    possible.include(prospects_of(habits, cousin, chair, marks).seats)
  }

  possible
}

// Restates the claim of `Case.prospects` for a story.
fn prospects_of(habits: Habits, cousin: Cousin, chair: Chair, marks: Marks) -> Prospects {
  claim every story: Story {
    if story.follows(habits) and marks.admit(story) and story.seating[chair] == cousin {
      result.passes[story.exit(chair)] and result.seats.admits(story.seating)
    }
  }

  Case { cousin, chair, habit: habits[cousin], marks }.prospects()
}

fn reserve_for_cousins(seats: Grid, a: Cousin, b: Cousin) -> Grid? {
  claim if result is some(left) {
    every seating: Seating {
      if seats.admits(seating) { left.admits(seating) }
    }
  }

  if a == b { return none }
  chairs = try shared_pair(seats.open_columns(a), seats.open_columns(b))
  prove every seating: Seating {
    if seats.admits(seating) {
      chairs.has(chair_of(seating, a)) and chairs.has(chair_of(seating, b))
    }
  }

  reserved(seats, [a, b], chairs)
}

fn reserve_for_chairs(seats: Grid, a: Chair, b: Chair) -> Grid? {
  claim if result is some(left) {
    every seating: Seating {
      if seats.admits(seating) { left.admits(seating) }
    }
  }

  if a == b { return none }
  cousins = try shared_pair(seats.open_rows(a), seats.open_rows(b))
  prove every seating: Seating {
    if seats.admits(seating) { cousins.has(seating[a]) and cousins.has(seating[b]) }
  }

  reserved(seats, cousins, [a, b])
}

fn shared_pair(a: [Line], b: [Line]) -> List<Line>? {
  if a.size == 2 and a == b { a } else { none }
}

// These cousins fill these chairs between them.
fn reserved(seats: Grid, cousins: [Line], chairs: [Line]) -> Grid {
  claim every seating: Seating {
    if seats.admits(seating)
        and every chair in 0..table_size { cousins.has(seating[chair]) == chairs.has(chair) } {
      result.admits(seating)
    }
  }

  var left = seats
  for cousin in 0..table_size {
    for chair in 0..table_size {
      if cousins.has(cousin) != chairs.has(chair) { left.strike(cousin, chair) }
    }
  }

  left
}

// The marks once these deductions have nothing more to tell. Their order doesn't change that.
pub fn deduce(puzzle: Puzzle, deductions: [Deduction]) -> Marks {
  claim result.are_sound(puzzle)

  var marks = Marks.given(puzzle).settled()
  loop {
    invariant marks.are_sound(puzzle)

    before = marks
    for deduction in deductions {
      if deduction.apply(puzzle.habits, marks) is some(next) { marks = next.settled() }
    }

    if marks == before or marks.is_solved() { return marks }
  }
}

// The grade of the hardest deduction that's needed, or none if the puzzle takes a guess.
pub fn grade_of(puzzle: Puzzle) -> Grade? {
  claim if result is some(grade) {
    every easier: Grade {
      if Int(easier) <= Int(grade) {
        deduce(puzzle, deductions_up_to(easier)).is_solved() == (easier == grade)
      }
    }
  }

  try Grade.all.first_where(grade => deduce(puzzle, deductions_up_to(grade)).is_solved())
}
