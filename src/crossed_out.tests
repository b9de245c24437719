fn without(cells: [(Line, Line)]) -> Grid {
  var grid = Grid.blank()
  for (row, column) in cells { grid.strike(row, column) }
  grid
}

test "the fullest line comes first, and a row wins a tie" {
  after = without([(0, 4), (1, 4), (2, 4), (2, 7)])
  expect batches(Grid.blank(), after, each(Telling.all))
    == [:in_column(4, [0, 1, 2]), :in_row(2, [7])]
}

test "what a ring implies can go without saying" {
  var after = Grid.blank()
  after.ring(0, 0)
  others: List<Line> = [1, 2, 3, 4, 5, 6, 7, 8]
  expect batches(Grid.blank(), after, :every_cell) == [:in_row(0, others), :in_column(0, others)]
  expect batches(Grid.blank(), after, :unless_implied) == [:in_row(0, others)]
}

test "every cell that's crossed out is told just once" (cells: List<(Line, Line)>) {
  told = batches(Grid.blank(), without(cells), :every_cell).flat_map(batch => match batch {
    :in_row(row, columns) => columns.map(column => (row, column))
    :in_column(column, rows) => rows.map(row => (row, column))
  })

  expect told.sorted() == Set.of(cells).keys().sorted()
}
