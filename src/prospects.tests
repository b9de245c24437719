import random
import ./examples { marks_with }
import ./grid { Line, lines_where }
import ./seating { Seating }

fn Prospects.open_passes(self) -> List<Line> { lines_where(to => @passes[to]) }

fn prospects_if(habit: Habit, cousin: Cousin, chair: Chair, marks: Marks) -> Prospects {
  Case { cousin, chair, habit, marks }.prospects()
}

test "a count has one pass, unless the cousin ate the dumpling" {
  expect prospects_if(:count(2, :left), 4, 0, marks_with([], [])).open_passes() == [2]
  expect prospects_if(:count(2, :left), 4, 3, marks_with([], [])).open_passes() == [eaten, 5]
}

test "a habit that can't draw the arrow is impossible there" {
  expect not prospects_if(:count(2, :left), 4, 1, marks_with([(1, 5)], [])).is_possible()
}

test "not even the eater's habit may point at its owner" {
  expect not prospects_if(:to_chair(3), 4, 3, marks_with([], [])).is_possible()
}

test "an arrow shows where the sister sits" {
  found = prospects_if(:beside(3, :right), 2, 3, marks_with([(3, 7)], []))
  expect found.seats.open_columns(3) == [8]
}

test "the eldest can't be the younger neighbor, nor the youngest the other one" {
  found = prospects_if(:neighbor(:younger), 4, 2, marks_with([(2, 1)], []))
  expect not found.seats.is_open(0, 1) and not found.seats.is_open(8, 3)
  expect found.seats.is_open(1, 1) and found.seats.is_open(7, 3)
}

test "with everyone seated, a habit points where it does in the rules" (habit: Habit, seed: u64) {
  var sitters: [Cousin; table_size] = [0, 1, 2, 3, 4, 5, 6, 7, 8], rng = random.new(seed)
  rng.shuffle(edit sitters)
  seating: Seating = sitters
  var marks = Marks { seats: Grid.blank(), passes: Grid.blank() }
  for chair, cousin in seating { marks.seats.ring(cousin, chair) }

  for chair, cousin in seating {
    if not habit.suits(cousin) { continue }
    target = habit.target(seating, chair)
    expected = lines_where(to => target != chair and (to == target or to == eaten))
    expect prospects_if(habit, cousin, chair, marks).open_passes() == expected
    expect lines_where(to => prospects_if(habit, cousin, chair, marks).aims[to]) == [target]
  }
}
