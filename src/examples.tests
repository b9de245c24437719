// A dinner that was worked out by hand, for several modules' tests.
import random
import ./cousins { Cousins }
import ./family { Family }
import ./marks { Marks }
import ./puzzle { Arrow, Habits, Placement, Puzzle }
import ./seating { Seating }

pub const dinner_seating: Seating = [4, 7, 0, 2, 8, 5, 1, 6, 3]

// The plate goes round the chairs 0, 2, 1, 5, 4, 8, 3, 7, 6.
pub const dinner_habits: Habits = [
  :neighbor(:younger),
  :count(1, :right),
  :beside(3, :right),
  :opposite(:elder),
  :count(2, :left),
  :toward(0),
  :to_chair(6),
  :first_of(5, 6, :left),
  :to_cousin(3),
]

// The dinner with these passes drawn, and with the names given for these chairs.
pub fn dinner(passes: [(Int, Int)], named_chairs: [Int]) -> Puzzle {
  Puzzle {
    habits: dinner_habits,
    arrows: passes.map(((from, to)) => Arrow { from, to }),
    seated: named_chairs.map(chair => Placement { cousin: dinner_seating[chair], chair }),
  }
}

pub fn marks_with(passes: [(Int, Int)], named_chairs: [Int]) -> Marks {
  Marks.given(dinner(passes, named_chairs)).settled()
}

// Nine cousins with these names, eldest first.
pub fn family_named(names: Str) -> Family {
  var rng = random.new(1)
  entries = List.filled_by(9, at => "{names.words().list()[at]}:she:{99 - at}")
  Family.draw(edit rng).recast(Cousins.read(entries.join(",")))
}
