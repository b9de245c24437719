// A nine by nine pencil grid, in which each row and each column ends up with exactly one ring.
import ./seating { table_size }

// The position of a row or a column.
pub type Line = Int where 0 <= it < table_size

// A row has a bit for each cell that isn't struck out.
pub type Grid { rows: [u16; table_size] }

Grid is Equal

const whole_row: u16 = (1 << table_size) - 1

fn bit(column: Line) -> u16 { u16(1) << column }

pub fn Grid.blank() -> Grid { Grid { rows: [whole_row; table_size] } }

pub fn Grid.all_struck() -> Grid { Grid { rows: [0; table_size] } }

pub fn Grid.is_open(self, row: Line, column: Line) -> Bool { (@rows[row] & bit(column)) != 0 }

pub fn Grid.open_count(self) -> Int { @rows.sum(row => row.count_ones()) }

pub fn Grid.open_columns(self, row: Line) -> List<Line> { lines_where(at => @is_open(row, at)) }

pub fn Grid.open_rows(self, column: Line) -> List<Line> { lines_where(at => @is_open(at, column)) }

pub fn lines_where(test: fn(Line) -> Bool) -> List<Line> {
  var lines = List<Line>()
  for line in 0..table_size {
    if test(line) { lines.push(line) }
  }

  lines
}

// The row's one open cell, if it has only one.
pub fn Grid.only_column(self, row: Line) -> Line? {
  if @rows[row].count_ones() == 1 { @rows[row].trailing_zeros() } else { none }
}

pub fn Grid.only_row(self, column: Line) -> Line? {
  if @rows.count(row => (row & bit(column)) != 0) != 1 { return none }
  try @rows.find_where(row => (row & bit(column)) != 0)
}

pub fn Grid.strike(edit self, row: Line, column: Line) { @rows[row] &= ~bit(column) }

// Strikes out the rest of the cell's row and column.
pub fn Grid.ring(edit self, row: Line, column: Line) {
  for other in 0..table_size {
    @rows[other] &= if other == row { bit(column) } else { ~bit(column) }
  }
}

// Rings each cell that's the last one open in its row or its column, until there are no more.
pub fn Grid.settle(edit self) {
  loop {
    before = @rows
    for line in 0..table_size {
      if @only_column(line) is some(column) { @ring(line, column) }
      if @only_row(line) is some(row) { @ring(row, line) }
    }

    if @rows == before { return }
  }
}

// Opens every cell that's open in the other grid.
pub fn Grid.include(edit self, other: Grid) {
  for row in 0..table_size { @rows[row] |= other.rows[row] }
}

// Strikes out every cell that's struck out in the other grid.
pub fn Grid.restrict(edit self, other: Grid) {
  for row in 0..table_size { @rows[row] &= other.rows[row] }
}
