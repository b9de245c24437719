// Reads a habit against the pencil marks, when only part of the seating is known.
import ./grid { Grid }
import ./habit { Age, Habit, nearer_chair }
import ./marks { Marks, eaten }
import ./seating { Chair, Cousin, Distance, table_size }
import ./seating { chair_along, chair_midway, shorter_side }

// What could still be true if a certain cousin sat in a certain chair.
pub data Prospects {
  passes: [Bool; table_size],  // that chair's row of the passes grid
  seats: Grid,
}

pub fn Prospects.is_possible(self) -> Bool { @passes.has(true) }

// This looks at the one habit and the people it depends on, and follows nothing further.
pub fn prospects(habit: Habit, cousin: Cousin, chair: Chair, marks: Marks) -> Prospects {
  var found = Prospects { passes: [false; table_size], seats: Grid.all_struck() }
  may_eat = marks.passes.is_open(chair, eaten)
  for_each_way(habit, chair, with_ring(marks.seats, cousin, chair), (to, seats) => {
    if to == chair { return }
    may_pass = to != eaten and marks.passes.is_open(chair, to)
    if may_pass { found.passes[to] = true }
    if may_eat { found.passes[eaten] = true }
    if may_pass or may_eat { found.seats.include(seats) }
  })

  found
}

fn with_ring(seats: Grid, cousin: Cousin, chair: Chair) -> Grid {
  var ringed = seats
  ringed.ring(cousin, chair)
  ringed
}

// Visits each way to seat the people that the habit depends on, with the chair that it then points
// at and the grid with those people ringed.
fn for_each_way(habit: Habit, from: Chair, seats: Grid, visit: fn(Chair, Grid)) {
  match habit {
    :count(distance, side) => visit(chair_along(from, side, distance), seats)
    :to_chair(chair) => visit(chair, seats)
    :to_cousin(a) => for_each_chair(a, seats, visit)
    :beside(a, side) =>
      for_each_chair(a, seats, (at, placed) => { visit(chair_along(at, side, 1), placed) })
    :toward(a) => for_each_chair(a, seats, (at, placed) => {
      visit(chair_along(from, shorter_side(from, at), 1), placed)
    })
    :neighbor(age) => for_each_pair_by_age(from, 1, age, seats, visit)
    :opposite(age) => for_each_pair_by_age(from, 4, age, seats, visit)
    :first_of(a, b, side) => for_each_chair(a, seats, (a_at, a_placed) => {
      for_each_chair(
        b,
        a_placed,
        (b_at, placed) => visit(nearer_chair(from, side, a_at, b_at), placed),
      )
    })
    :midway(a, b) => for_each_chair(a, seats, (a_at, a_placed) => {
      for_each_chair(b, a_placed, (b_at, placed) => visit(chair_midway(a_at, b_at), placed))
    })
  }
}

fn for_each_chair(cousin: Cousin, seats: Grid, visit: fn(Chair, Grid)) {
  for chair in 0..table_size {
    if seats.is_open(cousin, chair) { visit(chair, with_ring(seats, cousin, chair)) }
  }
}

fn for_each_sitter(chair: Chair, seats: Grid, visit: fn(Cousin, Grid)) {
  for cousin in 0..table_size {
    if seats.is_open(cousin, chair) { visit(cousin, with_ring(seats, cousin, chair)) }
  }
}

fn for_each_pair_by_age(
  from: Chair,
  distance: Distance,
  age: Age,
  seats: Grid,
  visit: fn(Chair, Grid),
) {
  left = chair_along(from, :left, distance)
  right = chair_along(from, :right, distance)
  for_each_sitter(left, seats, (on_left, left_placed) => {
    for_each_sitter(right, left_placed, (on_right, placed) => {
      visit(if age.prefers(on_left, on_right) { left } else { right }, placed)
    })
  })
}
