test "a ring strikes out the rest of its row and its column" {
  var grid = Grid.blank()
  grid.ring(2, 7)
  expect grid.open_columns(2) == [7] and grid.open_rows(7) == [2]
  expect grid.only_column(2) == 7 and grid.only_row(7) == 2
  expect grid.only_column(3) is none and grid.only_row(3) is none
  expect grid.open_count() == 65
}

test "settling rings the last cell in a column, and then what follows from that" {
  var grid = Grid.blank()
  for row in 1..table_size { grid.strike(row, 4) }
  for column in 2..table_size { grid.strike(5, column) }
  for row in 1..table_size {
    if row != 5 { grid.strike(row, 1) }
  }

  grid.settle()
  expect grid.only_column(0) == 4 and grid.only_column(5) == 1
}

test "settling never strikes out a true cell" (shift: Line, strikes: List<(Line, Line)>) {
  var grid = Grid.blank()
  for (row, column) in strikes {
    if column != (row + shift) % table_size { grid.strike(row, column) }
  }

  grid.settle()
  for row in 0..table_size { expect grid.is_open(row, (row + shift) % table_size) }
}

test "grids combine cell by cell" {
  var a = Grid.blank(), b = Grid.blank(), either = Grid.all_struck()
  a.ring(0, 0)
  b.ring(0, 1)
  either.include(a)
  either.include(b)
  expect either.open_columns(0) == [0, 1]
  either.restrict(b)
  expect either == b
}
