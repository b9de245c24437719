import ./habit { Habit }
import ./puzzle { Placement }

// Cousin 0 has this habit, and the others' are harmless. Cousins 1 and 2 are shown in these chairs.
fn is_spoiled(habit: Habit, chairs: [Int]) -> Bool {
  var habits = [Habit.to_chair(4); table_size]
  habits[0] = habit
  seated = List.filled_by(chairs.size, at => Placement { cousin: at + 1, chair: chairs[at] })
  shows_the_eater(Puzzle { habits, arrows: [], seated })
}

test "a habit that names a chair, a cousin or a cousin's side" {
  chair = each(0..table_size)
  expect is_spoiled(:to_chair(chair), []) == (chair == 0)
  expect is_spoiled(:to_cousin(1), [chair]) == (chair == 0)
  expect is_spoiled(:beside(1, :right), [chair]) == (chair == 1)
  expect is_spoiled(:beside(1, :left), [chair]) == (chair == 8)
}

test "a habit that names two cousins who are both shown" {
  expect is_spoiled(:midway(1, 2), [2, 7]) and not is_spoiled(:midway(1, 2), [2, 6])
  expect is_spoiled(:first_of(1, 2, :left), [0, 1]) and is_spoiled(:first_of(1, 2, :right), [0, 8])

  // Its owner could sit between the two.
  expect not is_spoiled(:first_of(1, 2, :left), [0, 2])
}

test "a habit that only might point at the first chair is fair" {
  habit = each<Habit>(:to_cousin(2), :toward(1), :neighbor(:elder), :first_of(1, 2, :left))
  expect not is_spoiled(habit, [0])
}
