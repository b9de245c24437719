import random
import ./examples { dinner, some_family }
import ./habit { Habit }

test "every habit fits on its two lines" (seed: u64, owner: Line, habit: Habit) {
  var rng = random.new(seed)
  family = Family.draw(edit rng)
  for each_habit in [habit, :first_of(3, 6, :right)] {
    expect habit_lines(family.describe(owner, each_habit), habit_size).size <= 2
  }
}

test "the grids are printed with a ring for each clue, and no others" {
  var canvas = Canvas(:blue)
  draw_schedule(edit canvas, dinner([(1, 5), (0, 2)], [3]), some_family())
  expect canvas.svg("").xml().count(`stroke="#b0401a"`) == 3
}

test "the route starts with a name only if the first chair's is given" {
  var canvas = Canvas(:blue)
  family = some_family()
  chair = each(0, 1)
  puzzle = dinner([], [chair])
  draw_route_spaces(edit canvas, puzzle, family)
  expect canvas.svg("").xml().contains(">{family.name(puzzle.seated[0].cousin)}<") == (chair == 0)
}
