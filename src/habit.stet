// The habits of refusal, and where each one sends the plate.
import ./seating { Chair, Cousin, Distance, Seating, Side, table_size }
import ./seating { chair_along, chair_midway, chair_of, seats_going, shorter_side }

pub type Age = younger | elder

pub type Habit =
  | count(Distance, Side)           // so many seats to that side
  | to_chair(Chair)                 // whoever sits in that chair
  | to_cousin(Cousin)               // that cousin, wherever they sit
  | beside(Cousin, Side)            // whoever sits next to that cousin, on that cousin's side
  | toward(Cousin)                  // one seat toward that cousin, the shorter way round
  | neighbor(Age)                   // the younger or the elder of the two neighbors
  | opposite(Age)                   // the same, of the two who sit four seats away
  | first_of(Cousin, Cousin, Side)  // whichever of the two comes first, going to that side
  | midway(Cousin, Cousin)          // whoever sits equally far from both

// A habit that named its owner, or one cousin twice, might have no reading or several.
pub fn Habit.suits(self, owner: Cousin) -> Bool {
  match self {
    :count(_, _) | :to_chair(_) | :neighbor(_) | :opposite(_) => true
    :to_cousin(a) | :beside(a, _) | :toward(a) => a != owner
    :first_of(a, b, _) | :midway(a, b) => a != b and a != owner and b != owner
  }
}

// The chair that the habit points at when its owner sits in `from`. That may be `from` itself, and
// then the seating doesn't fit.
pub fn Habit.target(self, seating: Seating, from: Chair) -> Chair {
  // Every habit reads only one way: its words are true of this chair, and of no other.
  claim if @suits(seating[from]) {
    every to in 0..table_size { reads_as(self, seating, from, to) == (to == result) }
  }

  match self {
    :count(seats, side) => chair_along(from, side, seats)
    :to_chair(chair) => chair
    :to_cousin(a) => chair_of(seating, a)
    :beside(a, side) => chair_along(chair_of(seating, a), side, 1)
    :toward(a) => chair_along(from, shorter_side(from, chair_of(seating, a)), 1)
    :neighbor(age) => chair_by_age(seating, from, 1, age)
    :opposite(age) => chair_by_age(seating, from, 4, age)
    :first_of(a, b, side) => nearer_chair(from, side, chair_of(seating, a), chair_of(seating, b))
    :midway(a, b) => chair_midway(chair_of(seating, a), chair_of(seating, b))
  }
}

pub fn Age.prefers(self, cousin: Cousin, other: Cousin) -> Bool {
  match self {
    :younger => cousin > other
    :elder => cousin < other
  }
}

pub fn chair_by_age(seating: Seating, from: Chair, seats: Distance, age: Age) -> Chair {
  left = chair_along(from, :left, seats)
  right = chair_along(from, :right, seats)
  if age.prefers(seating[left], seating[right]) { left } else { right }
}

pub fn nearer_chair(from: Chair, side: Side, a: Chair, b: Chair) -> Chair {
  if seats_going(side, from, a) < seats_going(side, from, b) { a } else { b }
}

// Whether the habit's words describe the chair `to`. This is written from the words, and shares
// nothing with `target`.
spec fn reads_as(habit: Habit, seating: Seating, from: Chair, to: Chair) -> Bool {
  match habit {
    :count(seats, side) => steps(from, to, side) == seats
    :to_chair(chair) => to == chair
    :to_cousin(a) => seating[to] == a
    :beside(a, side) => any at in 0..table_size { seating[at] == a and steps(at, to, side) == 1 }
    :toward(a) => apart(from, to) == 1
      and any at in 0..table_size { seating[at] == a and apart(to, at) < apart(from, at) }
    :neighbor(age) => wins_by_age(seating, from, to, 1, age)
    :opposite(age) => wins_by_age(seating, from, to, 4, age)
    :first_of(a, b, side) => (seating[to] == a or seating[to] == b) and every at in 0..table_size {
      if steps(from, at, side) < steps(from, to, side) { seating[at] != a and seating[at] != b }
    }
    :midway(a, b) => any x in 0..table_size {
      seating[x] == a
        and any y in 0..table_size { seating[y] == b and apart(to, x) == apart(to, y) }
    }
  }
}

spec fn wins_by_age(seating: Seating, from: Chair, to: Chair, seats: Int, age: Age) -> Bool {
  apart(from, to) == seats and every at in 0..table_size {
    if apart(from, at) == seats {
      if age == :younger { seating[to] >= seating[at] } else { seating[to] <= seating[at] }
    }
  }
}

spec fn steps(from: Int, to: Int, side: Side) -> Int {
  difference = if side == :left { to - from } else { from - to }
  if difference < 0 { difference + 9 } else { difference }
}

spec fn apart(a: Int, b: Int) -> Int { min(steps(a, b, :left), steps(a, b, :right)) }
