// Finds the cells that a step crossed out of either grid: those that are open before it, and not
// after.
import ./grid { Grid, Line, lines_where }

pub fn lost_columns(before: Grid, after: Grid, row: Line) -> List<Line> {
  before.open_columns(row).filter(column => not after.is_open(row, column))
}

fn lost_rows(before: Grid, after: Grid, column: Line) -> List<Line> {
  before.open_rows(column).filter(row => not after.is_open(row, column))
}

// Crossed-out cells that share a row or a column, and so can be told together.
pub type Batch = in_row(row: Line, columns: List<Line>) | in_column(column: Line, rows: List<Line>)

// Which of the cells a reader is told about.
pub type Telling =
  | every_cell
  | unless_implied  // not those that follow from ringing the one cell that an earlier batch leaves

// The crossed-out cells, a row or a column at a time, the fullest first. None is told twice.
pub fn batches(before: Grid, after: Grid, telling: Telling) -> List<Batch> {
  var told = before, found = List<Batch>()
  while fullest_batch(told, after) is some(batch) {
    match batch {
      :in_row(row, columns) => {
        for column in columns { told.strike(row, column) }
        if telling == :unless_implied and after.only_column(row) is some(only) {
          told.ring(row, only)
        }
      }
      :in_column(column, rows) => {
        for row in rows { told.strike(row, column) }
        if telling == :unless_implied and after.only_row(column) is some(only) {
          told.ring(only, column)
        }
      }
    }

    found.push(batch)
  }

  found
}

// A row wins a tie with a column.
fn fullest_batch(before: Grid, after: Grid) -> Batch? {
  lines = lines_where(_ => true)
  row = lines.max_by(at => lost_columns(before, after, at).size) else panic("there are nine")
  column = lines.max_by(at => lost_rows(before, after, at).size) else panic("there are nine")
  (columns, rows) = (lost_columns(before, after, row), lost_rows(before, after, column))
  if columns.is_empty() { return none }
  if columns.size >= rows.size { :in_row(row, columns) } else { :in_column(column, rows) }
}
