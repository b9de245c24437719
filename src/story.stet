// What really happened at a dinner, in the terms of the pencil grids. Only proofs use this: a
// deduction is sound if marks that admit a story still admit it afterward.
import ./grid { Rings }
import ./marks { eaten }
import ./puzzle { Habits, Puzzle, Route, last_turn }
import ./seating { Chair, Seating, chair_of, table_size }

pub data Story {
  seating: Seating,
  senders: Rings,  // the chair that passed to each chair, and for `eaten`, the one that ate
  turns: Rings,    // the turn at which each chair had the plate
}

// Where the plate went from this chair, or `eaten`.
pub spec fn Story.exit(self, from: Chair) -> Chair { chair_of(@senders, from) }

pub spec fn Story.is_one_loop(self) -> Bool {
  every to in 0..table_size { @turns[to] == (@turns[@senders[to]] + 1) % table_size }
}

// Whether the loop has this many chairs from `first` to `last`, counting both.
pub spec fn Story.spans(self, first: Chair, last: Chair, size: Int) -> Bool {
  (@turns[first] + size - 1) % table_size == @turns[last]
}

pub spec fn Story.follows(self, habits: Habits) -> Bool {
  @is_one_loop() and every to in 0..table_size { @is_by_habit(habits, @senders[to], to) }
}

pub spec fn Story.is_by_habit(self, habits: Habits, from: Chair, to: Chair) -> Bool {
  target = habits[@seating[from]].target(@seating, from)
  target != from and (to == target or to == eaten)
}

pub spec fn Story.fits(self, puzzle: Puzzle) -> Bool {
  @follows(puzzle.habits)
    and (every arrow in puzzle.arrows { @senders[arrow.to] == arrow.from })
    and every given in puzzle.seated { @seating[given.chair] == given.cousin }
}

// The story of a seating and of the route that the plate takes in it.
pub spec fn Story.tells(self, seating: Seating, route: Route) -> Bool {
  @seating == seating
    and (every turn in 0..last_turn { @senders[route[turn + 1]] == route[turn] })
    and @senders[eaten] == route[last_turn]
}

// Every seating that fits has a story, so what's proved of all stories holds for the answer.
pub spec fn story_of(puzzle: Puzzle, seating: Seating) -> Story {
  require puzzle.fits(seating)
  claim result.fits(puzzle) and result.tells(seating, puzzle.route(seating))

  route: Rings = puzzle.route(seating)
  turns = turns_of(route)
  story = Story { seating, senders: senders_of(route, turns), turns }
  prove story.tells(seating, route)
  prove every to in 0..table_size { turns[to] == (turns[story.senders[to]] + 1) % table_size }
  prove every to in 0..table_size { story.is_by_habit(puzzle.habits, story.senders[to], to) } by {
    cases turns[to]
  }

  prove every arrow in puzzle.arrows { story.senders[arrow.to] == arrow.from }
  story
}

spec fn turns_of(route: Rings) -> Rings {
  opaque

  claim every chair in 0..table_size { route[result[chair]] == chair }
  claim every turn in 0..table_size { result[route[turn]] == turn }

  for_each_chair(chair => chair_of(route, chair))
}

spec fn senders_of(route: Rings, turns: Rings) -> Rings {
  opaque

  claim every chair in 0..table_size {
    result[chair] == route[if turns[chair] == 0 { last_turn } else { turns[chair] - 1 }]
  }

  for_each_chair(chair => route[if turns[chair] == 0 { last_turn } else { turns[chair] - 1 }])
}

spec fn for_each_chair(item: fn(Chair) -> Chair) -> [Chair; table_size] {
  [item(0), item(1), item(2), item(3), item(4), item(5), item(6), item(7), item(8)]
}
