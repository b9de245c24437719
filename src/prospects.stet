// Reads a habit against the pencil marks, when only part of the seating is known.
import ./grid { Grid }
import ./habit { Age, Habit, chair_by_age, nearer_chair }
import ./marks { Marks, eaten }
import ./seating { Chair, Cousin, Distance, Seating, table_size }
import ./seating { chair_along, chair_midway, chair_of, shorter_side }

// That a certain cousin sits in a certain chair.
pub data Case {
  cousin: Cousin,
  chair: Chair,
  habit: Habit,  // the cousin's
  marks: Marks,  // the reader's, in which the case isn't ringed yet
}

// The reader's first grid, with this case ringed.
pub fn Case.seats(self) -> Grid { with_ring(@marks.seats, @cousin, @chair) }

// What could still be true in a case.
pub data Prospects {
  aims: [Bool; table_size],    // where the habit could point, whether or not that pass is open
  passes: [Bool; table_size],  // that chair's row of the passes grid
  seats: Grid,
}

pub fn Prospects.is_possible(self) -> Bool { @passes.has(true) }

// This looks at the one habit and the people it depends on, and follows nothing further.
pub fn Case.prospects(self) -> Prospects {
  // No seating that's still open, and has the cousin in this chair, is overlooked.
  claim every seating: Seating {
    if @marks.seats.admits(seating) and seating[@chair] == @cousin {
      result.cover(seating, @habit.target(seating, @chair), @chair, @marks.passes)
    }
  }

  match @habit {
    :count(distance, side) => @pointing_at(chair_along(@chair, side, distance))
    :to_chair(to) => @pointing_at(to)
    :to_cousin(a) => @placing(a, at => at)
    :beside(a, side) => @placing(a, at => chair_along(at, side, 1))
    :toward(a) => @placing(a, at => chair_along(@chair, shorter_side(@chair, at), 1))
    :neighbor(age) => @filling_by_age(1, age)
    :opposite(age) => @filling_by_age(4, age)
    :first_of(a, b, side) =>
      @placing_both(a, b, (a_at, b_at) => nearer_chair(@chair, side, a_at, b_at))
    :midway(a, b) => @placing_both(a, b, (a_at, b_at) => chair_midway(a_at, b_at))
  }
}

// Whether these allow for a seating in which the habit in `from` points at `to`. That's owed for
// the pass and for eating, as far as each is still open.
pub spec fn Prospects.cover(self, seating: Seating, to: Chair, from: Chair, open: Grid) -> Bool {
  @aims[to]
    and if to != from {
      (if open.is_open(from, to) { @passes[to] and @seats.admits(seating) })
        and if open.is_open(from, eaten) { @passes[eaten] and @seats.admits(seating) }
    }
}

fn Prospects.impossible() -> Prospects {
  Prospects { aims: [false; table_size], passes: [false; table_size], seats: Grid.all_struck() }
}

// Adds one way to seat the people that the habit depends on, who are ringed in `seats`.
fn Prospects.add(edit self, case: Case, to: Chair, seats: Grid) {
  claim every seating: Seating {
    if seats.admits(seating) { case.is_covered(self, seating, to) }
  }

  claim every seating: Seating {
    every other: Chair {
      if case.is_covered(old self, seating, other) { case.is_covered(self, seating, other) }
    }
  }

  @aims[to] = true
  if to == case.chair { return }
  may_eat = case.marks.passes.is_open(case.chair, eaten)
  may_pass = to != eaten and case.marks.passes.is_open(case.chair, to)
  if may_pass { @passes[to] = true }
  if may_eat { @passes[eaten] = true }
  if may_pass or may_eat { @seats.include(seats) }
}

spec fn Case.is_covered(self, found: Prospects, seating: Seating, to: Chair) -> Bool {
  found.cover(seating, to, @chair, @marks.passes)
}

// This and the next three each try every way to seat the people that one kind of habit depends on.
fn Case.pointing_at(self, to: Chair) -> Prospects {
  var found = Prospects.impossible()
  found.add(self, to, @seats())
  found
}

fn Case.placing(self, a: Cousin, target: fn(Chair) -> Chair) -> Prospects {
  claim every seating: Seating {
    if @seats().admits(seating) { @is_covered(result, seating, target(chair_of(seating, a))) }
  }

  supposed = @seats()
  var found = Prospects.impossible()
  for at in 0..table_size {
    invariant every seating: Seating {
      if @seats().admits(seating) and chair_of(seating, a) < at {
        @is_covered(found, seating, target(chair_of(seating, a)))
      }
    }

    if supposed.is_open(a, at) { found.add(self, target(at), with_ring(supposed, a, at)) }
  }

  found
}

fn Case.placing_both(self, a: Cousin, b: Cousin, target: fn(Chair, Chair) -> Chair) -> Prospects {
  claim every seating: Seating {
    if @seats().admits(seating) {
      @is_covered(result, seating, target(chair_of(seating, a), chair_of(seating, b)))
    }
  }

  supposed = @seats()
  var found = Prospects.impossible()
  for a_at in 0..table_size {
    if not supposed.is_open(a, a_at) { continue }
    seats = with_ring(supposed, a, a_at)
    for b_at in 0..table_size {
      invariant every seating: Seating {
        if @seats().admits(seating)
            and (chair_of(seating, a) < a_at
              or (chair_of(seating, a) == a_at and chair_of(seating, b) < b_at)) {
          @is_covered(found, seating, target(chair_of(seating, a), chair_of(seating, b)))
        }
      }

      if seats.is_open(b, b_at) {
        found.add(self, target(a_at, b_at), with_ring(seats, b, b_at))
      }
    }
  }

  found
}

fn Case.filling_by_age(self, distance: Distance, age: Age) -> Prospects {
  claim every seating: Seating {
    if @seats().admits(seating) {
      @is_covered(result, seating, chair_by_age(seating, @chair, distance, age))
    }
  }

  left = chair_along(@chair, :left, distance)
  right = chair_along(@chair, :right, distance)
  supposed = @seats()
  var found = Prospects.impossible()
  for a in 0..table_size {
    if not supposed.is_open(a, left) { continue }
    seats = with_ring(supposed, a, left)
    for b in 0..table_size {
      invariant every seating: Seating {
        if @seats().admits(seating)
            and (seating[left] < a or (seating[left] == a and seating[right] < b)) {
          @is_covered(found, seating, chair_by_age(seating, @chair, distance, age))
        }
      }

      if not seats.is_open(b, right) { continue }
      found.add(self, if age.prefers(a, b) { left } else { right }, with_ring(seats, b, right))
    }
  }

  found
}

fn with_ring(seats: Grid, cousin: Cousin, chair: Chair) -> Grid {
  var ringed = seats
  ringed.ring(cousin, chair)
  ringed
}
