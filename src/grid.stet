// A nine by nine pencil grid, in which each row and each column ends up with exactly one ring.
import ./seating { Seating, chair_of, table_size }

// The position of a row or a column.
pub type Line = Int where 0 <= it < table_size

pub type RowOrColumn = row(Line) | column(Line)

// A row has a bit for each cell that isn't struck out.
pub type Grid { rows: [u16; table_size] }

Grid is Equal

const whole_row: u16 = (1 << table_size) - 1

// One way to finish a grid: the row of each column's ring.
pub type Rings = Seating

// Whether the grid can still be finished this way.
pub spec fn Grid.admits(self, rings: Rings) -> Bool {
  every column in 0..table_size { @is_open(rings[column], column) }
}

// Whether the cells that are open are just those that pass the test.
spec fn Grid.is_open_where(self, test: fn(Line, Line) -> Bool) -> Bool {
  every row in 0..table_size {
    every column in 0..table_size { @is_open(row, column) == test(row, column) }
  }
}

fn bit(column: Line) -> u16 { u16(1) << column }

pub fn Grid.blank() -> Grid {
  claim result.is_open_where((_, _) => true)

  Grid { rows: [whole_row; table_size] }
}

pub fn Grid.all_struck() -> Grid { Grid { rows: [0; table_size] } }

pub fn Grid.is_open(self, row: Line, column: Line) -> Bool { (@rows[row] & bit(column)) != 0 }

pub fn Grid.open_count(self) -> Int { @rows.sum(row => row.count_ones()) }

// A grid that can be finished has nine cells open at least, and if that's all, it's finished.
pub proof fn nine_cells_are_the_rings(grid: Grid, rings: Rings) {
  require grid.admits(rings)
  claim grid.open_count() >= table_size
  claim if grid.open_count() == table_size {
    grid.is_open_where((row, column) => rings[column] == row)
  }

  prove every row in 0..table_size { grid.is_open(row, chair_of(rings, row)) }
  prove every row in 0..table_size { grid.rows[row].count_ones() >= 1 }

  if grid.open_count() == table_size {
    prove every row in 0..table_size { grid.rows[row].count_ones() == 1 }
  }
}

pub fn Grid.open_columns(self, row: Line) -> List<Line> {
  claim every column in 0..table_size { result.has(column) == @is_open(row, column) }
  claim result.size == range_list(0, table_size).count(column => @is_open(row, column))

  lines_where(at => @is_open(row, at))
}

pub fn Grid.open_rows(self, column: Line) -> List<Line> {
  claim every row in 0..table_size { result.has(row) == @is_open(row, column) }
  claim result.size == range_list(0, table_size).count(row => @is_open(row, column))

  lines_where(at => @is_open(at, column))
}

pub fn lines_where(test: fn(Line) -> Bool) -> List<Line> {
  var lines = List<Line>()
  for line in 0..table_size {
    if test(line) { lines.push(line) }
  }

  lines
}

// The row's one open cell, if it has only one.
pub fn Grid.only_column(self, row: Line) -> Line? {
  claim if result is some(only) {
    every column in 0..table_size { @is_open(row, column) == (column == only) }
  }

  if @rows[row].count_ones() == 1 { @rows[row].trailing_zeros() } else { none }
}

pub fn Grid.only_row(self, column: Line) -> Line? {
  claim if result is some(only) {
    every row in 0..table_size { @is_open(row, column) == (row == only) }
  }

  if @rows.count(row => (row & bit(column)) != 0) != 1 { return none }
  try @rows.find_where(row => (row & bit(column)) != 0)
}

pub fn Grid.strike(edit self, row: Line, column: Line) {
  claim @is_open_where((r, c) => (old self).is_open(r, c) and (r != row or c != column))

  @rows[row] &= ~bit(column)
}

// Strikes out the rest of the cell's row and column.
pub fn Grid.ring(edit self, row: Line, column: Line) {
  claim @is_open_where((r, c) => (old self).is_open(r, c) and (r == row) == (c == column))
  claim every rings: Rings {
    if (old self).admits(rings) and rings[column] == row { @admits(rings) }
  }

  for other in 0..table_size {
    @rows[other] &= if other == row { bit(column) } else { ~bit(column) }
  }
}

// Rings each cell that's the last one open in its row or its column, until there are no more.
pub fn Grid.settle(edit self) {
  claim every rings: Rings {
    if (old self).admits(rings) { @admits(rings) }
  }

  loop {
    before = @rows
    for line in 0..table_size {
      // Each row has its ring in some column, so its last open cell has to be that one.
      prove every rings: Rings { rings[chair_of(rings, line)] == line }

      if @only_column(line) is some(column) { @ring(line, column) }
      if @only_row(line) is some(row) { @ring(row, line) }
    }

    if @rows == before { return }
  }
}

// Opens every cell that's open in the other grid.
pub fn Grid.include(edit self, other: Grid) {
  claim @is_open_where((r, c) => (old self).is_open(r, c) or other.is_open(r, c))

  for row in 0..table_size { @rows[row] |= other.rows[row] }
}

// Strikes out every cell that's struck out in the other grid.
pub fn Grid.restrict(edit self, other: Grid) {
  claim @is_open_where((r, c) => (old self).is_open(r, c) and other.is_open(r, c))

  for row in 0..table_size { @rows[row] &= other.rows[row] }
}
