// A dinner that was worked out by hand, for several modules' tests.
import random
import ./cousins { Cousins }
import ./deduction { Deduction }
import ./family { Family }
import ./marks { Marks }
import ./puzzle { Arrow, Habits, Placement, Puzzle }
import ./seating { Seating }
import ./working { Step }

pub const dinner_seating: Seating = [4, 7, 0, 2, 8, 5, 1, 6, 3]

// The plate goes round the chairs 0, 2, 1, 5, 4, 8, 3, 7, 6.
pub const dinner_habits: Habits = [
  :neighbor(:younger),
  :count(1, :right),
  :beside(3, :right),
  :opposite(:elder),
  :count(2, :left),
  :toward(0),
  :to_chair(6),
  :first_of(5, 6, :left),
  :to_cousin(3),
]

// The dinner with these passes drawn, and with the names given for these chairs.
pub fn dinner(passes: [(Int, Int)], named_chairs: [Int]) -> Puzzle {
  Puzzle {
    habits: dinner_habits,
    arrows: passes.map(((from, to)) => Arrow { from, to }),
    seated: named_chairs.map(chair => Placement { cousin: dinner_seating[chair], chair }),
  }
}

pub fn marks_with(passes: [(Int, Int)], named_chairs: [Int]) -> Marks {
  Marks.given(dinner(passes, named_chairs)).settled()
}

// The step that this deduction makes at the dinner.
pub fn step_of(deduction: Deduction, before: Marks) -> Step {
  struck = deduction.apply(dinner_habits, before) else panic("the deduction should tell something")
  Step { deduction, before, struck }
}

// The made-up cousins of hard 17, from Arlo to Jun.
pub fn some_family() -> Family {
  var rng = random.stream(17, 2)
  Family.draw(edit rng)
}

// Nine cousins with these names, eldest first.
pub fn family_named(names: Str) -> Family {
  entries = List.filled_by(9, at => "{names.words().list()[at]}:she:{99 - at}")
  some_family().recast(Cousins.read(entries.join(",")))
}
