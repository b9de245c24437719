// All that a solver has written on the sheet so far.
import ./grid { Grid, nine_cells_are_the_rings }
import ./puzzle { Puzzle, Route, first_chair, last_turn }
import ./seating { Chair, Cousin, Seating, table_size }
import ./story { Story, story_of }

// Nobody passes to the first chair, so its column of the passes grid stands for eating the
// dumpling. The route then becomes one loop through all nine chairs.
pub const eaten: Chair = first_chair

pub data Marks {
  seats: Grid,   // a row for each cousin, and a column for each chair
  passes: Grid,  // a row for each chair that the plate leaves, and a column for where it goes
}

// Whether nothing that's true in the story has been struck out.
pub spec fn Marks.admit(self, story: Story) -> Bool {
  @seats.admits(story.seating) and @passes.admits(story.senders)
}

// The marks that the sheet is printed with.
pub fn Marks.given(puzzle: Puzzle) -> Marks {
  claim result.are_sound(puzzle)

  var marks = Marks { seats: Grid.blank(), passes: Grid.blank() }
  for chair in 0..table_size { marks.passes.strike(chair, chair) }
  for arrow in puzzle.arrows { marks.passes.ring(arrow.from, arrow.to) }
  for given in puzzle.seated { marks.seats.ring(given.cousin, given.chair) }
  marks
}

pub fn Marks.settled(self) -> Marks {
  claim every story: Story {
    if @admit(story) { result.admit(story) }
  }

  var marks = self
  marks.seats.settle()
  marks.passes.settle()
  marks
}

pub fn Marks.sitter(self, chair: Chair) -> Cousin? { @seats.only_row(chair) }

// Where the plate went from this chair, if it's known to have been passed on.
pub fn Marks.arrow_from(self, chair: Chair) -> Chair? {
  to = try @passes.only_column(chair)
  if to == eaten { none } else { to }
}

// How many cells of settled marks have yet to be struck out.
pub fn Marks.doubt(self) -> Int { @seats.open_count() + @passes.open_count() - 2 * table_size }

pub fn Marks.is_solved(self) -> Bool { @doubt() == 0 }

// Whether the cells that are left are this seating's and this route's, and no others.
pub spec fn Marks.spell_out(self, seating: Seating, route: Route) -> Bool {
  (every chair in 0..9 {
    every cousin in 0..9 { @seats.is_open(cousin, chair) == (cousin == seating[chair]) }
  })
    and (every turn in 0..8 {
      every to in 0..9 { @passes.is_open(route[turn], to) == (to == route[turn + 1]) }
    })
    and every to in 0..9 { @passes.is_open(route[8], to) == (to == eaten) }
}

// Whether nothing has been struck out that's true of a seating that fits.
pub spec fn Marks.are_sound(self, puzzle: Puzzle) -> Bool {
  every story: Story {
    if story.fits(puzzle) { @admit(story) }
  }
}

pub proof fn solved_marks_are_the_answer(marks: Marks, puzzle: Puzzle, answer: Seating) {
  require marks.are_sound(puzzle), puzzle.fits(answer)
  claim marks.doubt() >= 0
  claim if marks.is_solved() { marks.spell_out(answer, puzzle.route(answer)) }

  story = story_of(puzzle, answer)
  nine_cells_are_the_rings(marks.seats, story.seating)
  nine_cells_are_the_rings(marks.passes, story.senders)
}
