// The list of cousins and habits, with the two pencil grids beside it.
import ./canvas { Canvas, Point, Style, Tone, at }
import ./family { Family, chair_number }
import ./frame { draw_heading, left_edge, right_edge }
import ./grid { Grid, Line }
import ./lettering { estimated_width, habit_size, wrap }
import ./marks { Marks, eaten }
import ./puzzle { Puzzle, first_chair }
import ./seating { table_size }

const heading_baseline = 173.0
const top = 179.0
pub const row_height = 7.0
pub const cell_width = 4.7
const grid_width = cell_width * F64(table_size)

const name_style = Style { size: 3.3 }
const name_room = 17.9
const habit_left = 36.5
const habit_width = 69.0
const seats_left = 107.0
const passes_left = right_edge - grid_width

const caption = Style { size: 2.3, tone: :dim }

pub fn draw_schedule(edit canvas: Canvas, puzzle: Puzzle, family: Family) {
  draw_cousins(edit canvas, puzzle, family)
  marks = Marks.given(puzzle)
  draw_heading(edit canvas, at(seats_left, heading_baseline), grid_width, "SAT IN CHAIR")
  for chair in 0..table_size {
    draw_column(edit canvas, marks.seats, chair, x_of(seats_left, chair), "{chair_number(chair)}")
  }

  // The first chair's column stands for eating, so it's drawn last.
  draw_heading(edit canvas, at(passes_left, heading_baseline), grid_width, "FROM CHAIR TO CHAIR")
  canvas.label(at(passes_left - 3.0, top - 2.0), "from", caption)
  for chair in 0..table_size {
    number = "{chair_number(chair)}"
    bowl = at(passes_left - 2.8, y_of(chair) + row_height / 2.0)
    canvas.circle(bowl, 2.0, :plain)
    canvas.label(bowl, number, Style { size: 2.8 })
    x = x_of(passes_left, (chair + table_size - 1) % table_size)
    draw_column(edit canvas, marks.passes, chair, x, if chair == eaten { "ate" } else { number })
  }
}

fn x_of(grid_left: F64, column: Line) -> F64 { grid_left + cell_width * F64(column) }

fn y_of(row: Line) -> F64 { top + row_height * F64(row) }

fn draw_cousins(edit canvas: Canvas, puzzle: Puzzle, family: Family) {
  draw_heading(
    edit canvas,
    at(left_edge, heading_baseline),
    seats_left - left_edge - 2.0,
    "SCHEDULE OF COUSINS",
  )
  canvas.text(at(left_edge, top - 1.2), "eldest first", caption)
  canvas.text(at(habit_left - 2.5, top - 1.2), "age", Style { ..caption, anchor: :end })
  canvas.text(at(habit_left, top - 1.2), "habit of refusal", caption)
  for cousin, person in family.people {
    baseline = y_of(cousin) + 4.6
    canvas.line(at(left_edge, y_of(cousin)), at(seats_left, y_of(cousin)), :fine)
    canvas.text(at(left_edge, baseline), person.name, name_style.for_name(person.name, name_room))
    canvas.text(at(habit_left - 2.5, baseline), "{person.age}", Style { size: 2.8, anchor: :end })

    (lines, size) = fit_habit(family.describe(cousin, puzzle.habits[cousin]))
    first_baseline = baseline - if lines.size > 1 { 1.65 } else { 0.1 }
    for index, line in lines {
      canvas.text(at(habit_left, first_baseline + 3.0 * F64(index)), line, Style { size })
    }
  }

  bottom = top + row_height * F64(table_size)
  canvas.line(at(left_edge, bottom), at(seats_left, bottom), :fine)
}

// A row has room for two lines, so a habit with two wide names in it is lettered smaller.
fn fit_habit(words: Str) -> (List<Text>, F64) {
  var size = habit_size
  loop {
    lines = habit_lines(words, size)
    if lines.size <= 2 { return (lines, size) }
    size *= 0.98
  }
}

// A habit that needs two lines is broken near its middle, so that no word is left on its own.
fn habit_lines(words: Str, size: F64) -> List<Text> {
  length = estimated_width(words, :regular, size)
  if length <= habit_width { return [words] }
  wrap(words, :regular, size, min(habit_width, length / 2.0 + 12.0))
}

fn draw_column(edit canvas: Canvas, grid: Grid, column: Line, x: F64, title: Str) {
  canvas.label(at(x + cell_width / 2.0, top - 2.1), title, Style { size: 2.8 })
  for row in 0..table_size {
    is_ringed = grid.only_column(row) == column
    draw_cell(edit canvas, at(x, y_of(row)), is_ringed, is_crossed: not grid.is_open(row, column))
  }
}

pub fn draw_cell(edit canvas: Canvas, corner: Point, is_ringed: Bool, is_crossed: Bool) {
  middle = corner.moved(cell_width / 2.0, row_height / 2.0)
  canvas.box(corner, cell_width, row_height, :faint, :pale)
  if is_ringed { canvas.circle(middle, 1.5, :pass) }
  if is_crossed { draw_cross(edit canvas, middle) }
}

fn draw_cross(edit canvas: Canvas, middle: Point) {
  for angle in [45.0, 135.0] {
    canvas.line(middle.polar(angle, -1.3), middle.polar(angle, 1.3), :faint)
  }
}

// A row of spaces for the route, a turn to each.
pub fn draw_route_spaces(edit canvas: Canvas, puzzle: Puzzle, family: Family) {
  width = 17.2
  pitch = (right_edge - left_edge - width) / 8.0
  draw_heading(edit canvas, at(left_edge, 248.5), right_edge - left_edge, "ROUTE OF THE PLATE")
  for turn in 0..table_size {
    corner = at(left_edge + pitch * F64(turn), 255.0)
    tone: Tone = if turn == 8 { :accent } else { :dim }
    canvas.text(
      corner.moved(0.0, -1.2),
      if turn == 8 { "9th: ate it" } else { ordinal(turn) },
      Style { ..caption, tone },
    )
    canvas.box(corner, width, 14.0, :plain, :pale)
    canvas.line(corner.moved(0.0, 8.5), corner.moved(width, 8.5), :faint)
    canvas.text(corner.moved(1.2, 12.1), "chair", Style { ..caption, tone: :faint })
    if turn > 0 {
      canvas.arrowhead(corner.moved(-0.8, 7.0), 90.0, 2.4, :accent)
    }
  }

  written = Style { size: 3.2, tone: :pencil, face: :bold }
  canvas.label(at(left_edge + 11.0, 266.2), "{chair_number(first_chair)}", written)
  if puzzle.seated.first_where(given => given.chair == first_chair) is some(given) {
    name = family.name(given.cousin)
    canvas.label(at(left_edge + width / 2.0, 259.3), name, written.for_name(name, width - 1.6))
  }
}

pub table ordinal(turn: Int) -> Text {
  0    => "1st"
  1    => "2nd"
  2    => "3rd"
  else => "{turn + 1}th"
}
