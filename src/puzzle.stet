// What a puzzle sheet says, and what it means for a seating to fit it.
import ./habit { Habit }
import ./seating { Chair, Cousin, Seating, table_size }

// The plate is first set down here, which stops the table from being turned.
pub const first_chair: Chair = 0

pub const last_turn = table_size - 1

// A pass that was really made, at some turn or other.
pub data Arrow { from: Chair, to: Chair }

pub data Placement { cousin: Cousin, chair: Chair }

// Each cousin's habit, eldest first.
pub type Habits = [Habit; table_size]
  where every cousin in 0..table_size { it[cousin].suits(cousin) }

pub data Puzzle { habits: Habits, arrows: List<Arrow>, seated: List<Placement> }

// The chair that holds the plate at each turn.
pub type Route = [Chair; table_size]

// Where the habit of whoever sits in this chair would send the plate.
pub fn Puzzle.pass_from(self, seating: Seating, chair: Chair) -> Chair {
  @habits[seating[chair]].target(seating, chair)
}

// Follows the habits for eight passes, whether or not they reach everyone.
pub fn Puzzle.route(self, seating: Seating) -> Route {
  claim result[0] == first_chair
  claim every turn in 0..last_turn { result[turn + 1] == @pass_from(seating, result[turn]) }

  var route: Route = [first_chair; table_size]
  for turn in 0..last_turn {
    invariant every done in 0..turn { route[done + 1] == @pass_from(seating, route[done]) }

    route[turn + 1] = @pass_from(seating, route[turn])
  }

  route
}

pub fn Puzzle.fits(self, seating: Seating) -> Bool {
  claim result == tells_the_story(self, seating, @route(seating))

  if not @seated.all(given => seating[given.chair] == given.cousin) { return false }
  route = @route(seating)
  never_returns(route)
    and route[..last_turn].has(@pass_from(seating, route[last_turn]))
    and @arrows.all(arrow => follows(route, arrow))
}

fn never_returns(route: Route) -> Bool {
  claim result == visits_each_chair_once(route)

  for turn in 0..table_size {
    invariant every a in 0..turn {
      every b in 0..a { route[a] != route[b] }
    }

    for earlier in 0..turn {
      if route[earlier] == route[turn] { return false }
    }
  }

  proof pigeonhole_in_range(route, chair => chair, 0, table_size)
  true
}

fn follows(route: Route, arrow: Arrow) -> Bool {
  claim result == is_a_pass(route, arrow)

  for turn in 0..last_turn {
    if route[turn] == arrow.from and route[turn + 1] == arrow.to { return true }
  }

  false
}

// What the sheet tells its reader, in the sheet's own terms.
spec fn tells_the_story(puzzle: Puzzle, seating: Seating, route: Route) -> Bool {
  visits_each_chair_once(route)
    and has_declined(route, puzzle.pass_from(seating, route[8]))
    and (every arrow in puzzle.arrows { is_a_pass(route, arrow) })
    and every given in puzzle.seated { seating[given.chair] == given.cousin }
}

spec fn visits_each_chair_once(route: Route) -> Bool {
  (every chair in 0..9 {
    any turn in 0..9 { route[turn] == chair }
  })
    and every a in 0..9 {
      every b in 0..a { route[a] != route[b] }
    }
}

spec fn has_declined(route: Route, chair: Chair) -> Bool {
  any turn in 0..8 { route[turn] == chair }
}

spec fn is_a_pass(route: Route, arrow: Arrow) -> Bool {
  any turn in 0..8 { route[turn] == arrow.from and route[turn + 1] == arrow.to }
}
