import ./examples { dinner, dinner_habits, dinner_seating }

fn with_habit(cousin: Cousin, habit: Habit) -> Puzzle {
  var habits: [Habit; table_size] = dinner_habits
  habits[cousin] = habit
  Puzzle { habits, arrows: [], seated: [] }
}

test "the plate follows the habits from the first chair" {
  expect dinner([], []).route(dinner_seating) == [0, 2, 1, 5, 4, 8, 3, 7, 6]
  expect dinner([(1, 5), (7, 6)], [3, 8]).fits(dinner_seating)
}

test "a seating doesn't fit if the plate comes back early" {
  expect not with_habit(8, :to_chair(2)).fits(dinner_seating)
}

test "the ninth cousin's habit may point at anyone else" {
  chair = each(0..table_size)
  expect with_habit(1, :to_chair(chair)).fits(dinner_seating) == (chair != 6)
}

test "an arrow has a direction, and the pass that the ninth cousin didn't make isn't one" {
  expect not dinner([(5, 1)], []).fits(dinner_seating)
  expect not dinner([(6, 5)], []).fits(dinner_seating)
}

test "a given name has to be in its chair" {
  misnamed = Puzzle { ..dinner([], []), seated: [Placement { cousin: 4, chair: 1 }] }
  expect not misnamed.fits(dinner_seating)
}
