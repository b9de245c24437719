// A dinner that really could have happened, with a choice of clues. It may not be solvable yet.
import random { Rng }
import ./family { Family }
import ./habit { Age, Habit }
import ./puzzle { Arrow, Placement, Puzzle, Route, first_chair, last_turn }
import ./seating { Cousin, Seating, Side, table_size }

pub type Draft {
  pub readonly seating: Seating,
  route: Route,
  habits: [Habit; table_size],
  arrow_turns: List<Int>,
  named_turns: List<Int>,  // never the last, since the eater's name is the punch line
}

pub fn Draft.draw(family: Family, arrow_count: Size, name_count: Size, edit rng: Rng) -> Draft {
  var sitters: [Cousin; table_size] = [0, 1, 2, 3, 4, 5, 6, 7, 8]
  var route: Route = [first_chair, 1, 2, 3, 4, 5, 6, 7, 8]
  rng.shuffle(edit sitters)
  rng.shuffle(edit route[1..])
  var draft = Draft {
    seating: sitters,
    route,
    habits: [:to_chair(first_chair); table_size],
    arrow_turns: rng.sample(List.filled_by(last_turn, turn => turn), arrow_count),
    named_turns: rng.sample(List.filled_by(last_turn, turn => turn), name_count),
  }

  for turn in 0..table_size { draft.redraw_habit(turn, family, edit rng) }
  draft
}

// The clues are in order of chair, since the order of the turns would give the route away.
pub fn Draft.puzzle(self) -> Puzzle {
  arrows = @arrow_turns.map(turn => Arrow { from: @route[turn], to: @route[turn + 1] })
  named_chairs = @named_turns.map(turn => @route[turn]).sorted()
  Puzzle {
    habits: @habits,
    arrows: arrows.sorted_by(arrow => arrow.from),
    seated: named_chairs.map(chair => Placement { cousin: @seating[chair], chair }),
  }
}

// Changes one habit or moves one clue. The seating and the route stay true.
pub fn Draft.revised(self, family: Family, edit rng: Rng) -> Draft {
  var draft = self
  match rng.below(6) {
    0 => move_one(edit draft.arrow_turns, edit rng)
    1 => move_one(edit draft.named_turns, edit rng)
    else => draft.redraw_habit(rng.below(table_size), family, edit rng)
  }

  draft
}

fn move_one(edit turns: List<Int>, edit rng: Rng) {
  other = rng.below(last_turn)
  if not turns.is_empty() and not turns.has(other) { turns[rng.below(turns.size)] = other }
}

// Picks a kind first and then a habit of that kind, or the kinds with two names would swamp the
// rest.
fn Draft.redraw_habit(edit self, turn: Int, family: Family, edit rng: Rng) {
  from = @route[turn]
  to = if turn < last_turn { @route[turn + 1] } else { @route[rng.below(last_turn)] }
  owner = @seating[from]
  fitting = habits_for(owner, family).filter(habit => habit.target(@seating, from) == to)
  kind =
    rng.choice(Set.of(fitting.map(habit => habit_kind(habit))).keys()) else panic("a count fits")
  @habits[owner] =
    rng.choice(fitting.filter(habit => habit_kind(habit) == kind)) else panic("it's listed")
}

// Every habit that this cousin could have.
fn habits_for(owner: Cousin, family: Family) -> List<Habit> {
  var all = List<Habit>()
  for age in Age.all { all.extend([:neighbor(age), :opposite(age)]) }
  for side in Side.all {
    for seats in 1..=4 { all.push(:count(seats, side)) }
  }

  for a in 0..table_size {
    all.extend([:to_chair(a), :to_cousin(a), :toward(a)])
    if family.are_siblings(owner, a) { all.extend([:beside(a, :left), :beside(a, :right)]) }
    for b in a + 1..table_size {
      all.extend([:first_of(a, b, :left), :first_of(a, b, :right), :midway(a, b)])
    }
  }

  all.filter(habit => habit.suits(owner))
}

// How far the habits are from a lively mix. It's 0 when each kind is within its quota, and no two
// cousins have the same habit.
pub fn Draft.monotony(self) -> Int {
  var faults = 0
  for kind in HabitKind.all {
    count = @habits.count(habit => habit_kind(habit) == kind)
    faults += max(kind.fewest - count, 0) + max(count - kind.most, 0)
  }

  for cousin, habit in @habits {
    if @habits[..cousin].has(habit) { faults += 1 }
  }

  faults
}

table HabitKind | fewest: Int | most: Int {
  count         | 1           | 3
  to_chair      | 0           | 1
  to_cousin     | 0           | 1
  beside        | 1           | 2
  toward        | 0           | 1
  neighbor      | 1           | 2
  opposite      | 0           | 1
  first_of      | 0           | 1
  midway        | 0           | 1
}

table habit_kind(habit: Habit) -> HabitKind {
  :count(_, _)       => :count
  :to_chair(_)       => :to_chair
  :to_cousin(_)      => :to_cousin
  :beside(_, _)      => :beside
  :toward(_)         => :toward
  :neighbor(_)       => :neighbor
  :opposite(_)       => :opposite
  :first_of(_, _, _) => :first_of
  :midway(_, _)      => :midway
}
