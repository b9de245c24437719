// The round table, and who sits where.

pub const table_size = 9

// Chairs run clockwise as seen from above. People see them numbered from 1.
pub type Chair = Int where 0 <= it < table_size

// Cousins are numbered in order of birth, so a lower number is an elder cousin.
pub type Cousin = Int where 0 <= it < table_size

// A number of seats, counted the shorter way round.
pub type Distance = Int where 1 <= it <= 4

// A side of someone who faces the table. Their left is clockwise.
pub type Side = left | right

// The cousin in each chair.
pub type Seating = [Cousin; table_size]
  where every a in 0..table_size {
    every b in 0..a { it[a] != it[b] }
  }

// Whether the first `filled` chairs have the same sitters in both.
pub spec fn begins_alike(a: [Cousin; table_size], b: [Cousin; table_size], filled: Int) -> Bool {
  every chair in 0..table_size {
    if chair < filled { a[chair] == b[chair] }
  }
}

pub fn chair_of(seating: Seating, cousin: Cousin) -> Chair {
  claim never panics
  claim seating[result] == cousin

  proof pigeonhole_in_range(seating, sitter => sitter, 0, table_size)
  prove any at in 0..table_size { seating[at] == cousin }
  seating.find(cousin) else panic("nine different cousins include every one")
}

pub fn chair_along(from: Chair, side: Side, seats: Distance) -> Chair {
  match side {
    :left => (from + seats) % table_size
    :right => (from + table_size - seats) % table_size
  }
}

// How many seats `to` is from `from`, going only toward one side.
pub fn seats_going(side: Side, from: Chair, to: Chair) -> Int {
  match side {
    :left => (to - from).floor_mod(table_size)
    :right => (from - to).floor_mod(table_size)
  }
}

// The table has an odd number of chairs, so the two ways round are never equally long.
pub fn shorter_side(from: Chair, to: Chair) -> Side {
  if seats_going(:left, from, to) <= 4 { :left } else { :right }
}

// The one chair that's as far from `a` as from `b`. Times 5 is division by 2, modulo 9.
pub fn chair_midway(a: Chair, b: Chair) -> Chair { (a + b) * 5 % table_size }

expect chair_along(8, :left, 2) == 1 and chair_along(0, :right, 4) == 5
expect shorter_side(0, 4) == :left and shorter_side(0, 5) == :right
expect chair_midway(0, 2) == 1 and chair_midway(0, 1) == 5
