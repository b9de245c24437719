// Cousin 0 is the eldest.
const sitters: Seating = [4, 7, 0, 2, 8, 5, 1, 6, 3]

test "counting to the left goes clockwise" {
  expect Habit.count(2, :left).target(sitters, 8) == 1
  expect Habit.count(3, :right).target(sitters, 1) == 7
}

test "a chair or a cousin is found from anywhere" {
  from = each(0..4)
  expect Habit.to_chair(6).target(sitters, from) == 6
  expect Habit.to_cousin(5).target(sitters, from) == 5
}

test "beside a cousin means on that cousin's own side" {
  expect Habit.beside(3, :left).target(sitters, 2) == 0
  expect Habit.beside(3, :right).target(sitters, 2) == 7
}

test "a habit can point at its owner" { expect Habit.beside(7, :left).target(sitters, 2) == 2 }

test "toward a cousin is the shorter way round" {
  expect Habit.toward(8).target(sitters, 0) == 1
  expect Habit.toward(5).target(sitters, 0) == 8
  expect Habit.toward(7).target(sitters, 0) == 1
}

test "ages decide between neighbors, and between the two opposite" {
  expect Habit.neighbor(:younger).target(sitters, 0) == 1
  expect Habit.neighbor(:elder).target(sitters, 0) == 8
  expect Habit.opposite(:younger).target(sitters, 0) == 4
  expect Habit.opposite(:elder).target(sitters, 0) == 5
}

test "the first of two depends on the direction" {
  expect Habit.first_of(0, 1, :left).target(sitters, 0) == 2
  expect Habit.first_of(0, 1, :right).target(sitters, 0) == 6
}

test "midway may be the long way round" {
  expect Habit.midway(7, 2).target(sitters, 0) == 2
  expect Habit.midway(7, 0).target(sitters, 0) == 6
}

test "a habit doesn't suit someone whom it names, or name anyone twice" {
  expect Habit.midway(1, 2).suits(0)
  expect not Habit.toward(3).suits(3)
  expect not Habit.midway(1, 1).suits(0)
}
