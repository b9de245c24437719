// The page that begins every book, for someone who has never seen the grids.
import markup
import ./canvas { Canvas, Paper, Point, Style, arc, at }
import ./explain { stars }
import ./family { chair_number }
import ./frame { Field, draw_heading, left_edge, right_edge }
import ./kind { Kind }
import ./schedule { cell_width, draw_cell, row_height }
import ./seating { table_size }

const preface = """
  Each puzzle has two grids: one for who sat where, and one for where the plate went. Cross out
  what can’t be so, and ring what’s left. Each grid tells you a little more of the other, and you
  never have to guess. Bring a pencil.
  """

const body = Style { size: 2.8 }
const lesson_width = 58.0

const marks_lesson = [
  "The first grid has a row for each cousin, and a column for each chair. A ring means yes, and a cross means no. A cell is open until it’s crossed out. In both grids, every row and every column ends up with just one ring.",
  "So when a row or a column has one cell left, ring it, and cross out the rest of its row and column. Do this after every step. Above, only chair 2 is left for Kit, so nobody else sits there.",
]

const passes_lesson = [
  "Its rows are chairs, not cousins, although they’re level with the names. Row 2 is whoever sits in chair 2. The ring above says that chair 2 passed to chair 5, written 2→5. Draw each such arrow on the plan.",
  "The plate starts at chair 1, so nobody passes there, and it has no column. The last column, ate, is for the chair where the plate stopped, whichever other chair the habit there pointed at.",
]

const left_lesson = [
  "Left and right are each cousin’s own, and everyone faces the table. Turn the page until a chair is nearest to you, as if you sat in it. The next number up is on your left.",
  "That’s so for every chair. Seen from above, then, left is clockwise: from 1 to 2, and on round from 9 to 1. Right is counterclockwise.",
]

const examples_key = "In the examples, Kit passes two seats to her left, Lou passes straight to "
  + "Mei, and Nell passes to whoever sits in chair 2."

table method(kind: Kind) -> Str {
  :no_loop       => "Known passes join up into runs. No run may close into a loop, or lead from chair 1 to the eater with a chair left out."
  :follow_habit  => "You know who sits in a chair. Cross out the passes that their habit can’t make."
  :match_arrow   => "You know where a chair passes. Cross out the sitters whose habits can’t do that."
  :read_back     => "You know a chair’s sitter and its pass. See where the others must sit for the habit to send the plate there."
  :cross_check   => "Take a chair’s open sitters and open passes. Cross out each sitter who fits no pass, and each pass that fits no sitter."
  :look_ahead    => "You know a chair’s sitter, and some of its passes are out. See where the others must sit for the habit to fit one that’s left."
  :two_cousins   => "Two cousins have only the same two chairs left. Nobody else sits in those."
  :two_chairs    => "Two chairs have only the same two sitters left. Those two sit nowhere else."
  :whoever_sits  => "A chair has two or three sitters left. See what each one’s habit would force, and cross out what none of them allows."
  :wherever_sits => "A cousin has two or three chairs left. See what the habit would force from each, and cross out what none of them allows."
}

table example(kind: Kind) -> Str {
  :no_loop       => "With 4→7 and 7→2 known, 2→4 would close a loop. With 1→5 known, it’s too soon for chair 5 to eat it. Cross out 2→4 and 5→ate."
  :follow_habit  => "Kit is in 3, and two seats to her left is 5. In row 3 of the second grid, cross out all but 5 and ate."
  :match_arrow   => "Chair 2 passes to 6. From there, Kit would pass to 4. Cross out Kit in 2."
  :read_back     => "Lou is in 4, and passes to 8. He always passes to Mei, so Mei is in 8."
  :cross_check   => "Chair 5 holds Kit or Nell. Kit would pass to 7, and Nell to 2. In row 5 of the second grid, cross out all but 2, 7 and ate."
  :look_ahead    => "Lou is in 4, and row 4 of the second grid has only 6 and 8 open. So Mei is in 6 or 8."
  :two_cousins   => "Kit is in 2 or 7, and so is Lou. Cross out everyone else in 2 and 7."
  :two_chairs    => "Chair 3 holds Mei or Nell, and so does chair 9. Cross out Mei and Nell in every other chair."
  :whoever_sits  => "Chair 4 passes to 8, and holds Lou or Mei. Lou there puts Mei in 8. Otherwise Mei is in 4. Cross out Mei in every chair but 4 and 8."
  :wherever_sits => "Lou is in 2 or 4, and 2→6 and 4→8 are known. In 2 he puts Mei in 6, and in 4 he puts her in 8. Cross out Mei in every chair but 6 and 8."
}

pub fn draw(paper: Paper) -> Html {
  var canvas = Canvas(paper)
  frame.draw_book_frame(edit canvas, "THE LAST DUMPLING: METHOD OF WORKING", preface, [
    Field { caption: "STANDARD SHEET", value: "METHOD", remark: "Read before dinner." },
    Field { caption: "GRADE", value: "ALL", remark: "No experience of cousins is assumed." },
    Field {
      caption: "APPLIES TO",
      value: "EVERY DRAWING",
      remark: "Kit and the rest are another family.",
    },
  ])

  draw_last_cell(edit canvas, draw_lesson(edit canvas, 0, "RINGS AND CROSSES", marks_lesson))
  draw_pass(edit canvas, draw_lesson(edit canvas, 1, "THE SECOND GRID", passes_lesson))
  draw_left(edit canvas, draw_lesson(edit canvas, 2, "WHY LEFT IS CLOCKWISE", left_lesson))
  draw_kinds(edit canvas)
  canvas.svg("{frame.title}: how to solve the puzzles")
}

// Returns the corner of the space that it leaves for a picture.
fn draw_lesson(edit canvas: Canvas, column: Int, heading: Str, paragraphs: [Str]) -> Point {
  x = left_edge + (lesson_width + 6.0) * F64(column)
  draw_heading(edit canvas, at(x, 40.0), lesson_width, heading)
  var position = at(x, 84.0)
  for words in paragraphs {
    position = canvas.paragraph(position, lesson_width, words, body).moved(0.0, 1.5)
  }

  at(x, 44.0)
}

fn draw_last_cell(edit canvas: Canvas, corner: Point) {
  grid = corner.moved(9.0, 9.0)
  for row, name in ["Kit", "Lou", "Mei"] {
    canvas.text(grid.moved(-9.0, row_height * F64(row) + 4.6), name, Style {
      size: 3.3,
      face: :bold,
    })
  }

  draw_grid(edit canvas, grid, "1 2 3", ["x.x", "...", "..."])
  canvas.arrowhead(grid.moved(22.0, row_height * 1.5), 90.0, 3.0, :accent)
  draw_grid(edit canvas, grid.moved(27.0, 0.0), "1 2 3", ["xox", ".x.", ".x."])
}

fn draw_pass(edit canvas: Canvas, corner: Point) {
  grid = corner.moved(8.0, 9.0)
  canvas.label(grid.moved(-3.6, -2.1), "from", Style { ..body, tone: :dim })
  for chair in 0..3 {
    bowl = grid.moved(-2.8, row_height * (F64(chair) + 0.5))
    canvas.circle(bowl, 2.0, :plain)
    canvas.label(bowl, "{chair_number(chair)}", body)
  }

  draw_grid(edit canvas, grid, "2 3 4 5 6 7 8 9 ate", ["...x....x", "xxxoxxxxx", ".x.x....."])
}

// In a row, o is a ring and x is a cross.
fn draw_grid(edit canvas: Canvas, corner: Point, titles: Str, rows: [Str]) {
  for column, title in titles.words().list() {
    top = corner.moved(cell_width * F64(column), 0.0)
    canvas.label(top.moved(cell_width / 2.0, -2.1), title, body)
    for row, marks in rows {
      cell = top.moved(0.0, row_height * F64(row))
      draw_cell(
        edit canvas,
        cell,
        is_ringed: marks[column] == 'o',
        is_crossed: marks[column] == 'x',
      )
    }
  }
}

fn draw_left(edit canvas: Canvas, corner: Point) {
  center = corner.moved(19.0, 17.5)
  canvas.circle(center, 15.0, :heavy, :pale)
  for chair in 0..table_size {
    angle = 360.0 * F64(chair) / F64(table_size)
    canvas.circle(center.polar(angle, 11.8), 2.3, :pencil, :ground)
    canvas.label(center.polar(angle, 11.8), "{chair_number(chair)}", Style { ..body, face: :bold })
  }

  tip = center.polar(100.0, 17.5)
  canvas.path("M{center.polar(20.0, 17.5)} {arc(17.5, tip)}", :plain)
  canvas.arrowhead(tip, 186.0, 2.4, :ink)
  canvas.text(center.moved(18.0, -9.0), "TO THE LEFT", body)
}

fn draw_kinds(edit canvas: Canvas) {
  draw_heading(edit canvas, at(left_edge, 127.0), right_edge - left_edge, "SCHEDULE OF DEDUCTIONS")
  canvas.text(at(left_edge, 132.8), examples_key, Style { ..body, tone: :dim, face: :italic })
  for row, kind in Kind.all {
    top = 135.5 + 13.6 * F64(row)
    start = at(left_edge, top + 4.3)
    canvas.line(at(left_edge, top), at(right_edge, top), :fine)
    canvas.text(start, kind.title, Style { size: 3.0, face: :bold })
    canvas.text(start.moved(0.0, 4.0), "{stars(kind.grade)}{kind.grade.name}", Style {
      ..body,
      tone: :accent,
    })

    _ = canvas.paragraph(start.moved(47.0, 0.0), 63.0, method(kind), body)
    _ = canvas.paragraph(start.moved(114.0, 0.0), 72.0, example(kind), Style {
      ..body,
      face: :italic,
    })
  }
}

test "every kind of deduction is taught, under a name of its own" {
  expect draw(each(Paper.all)).xml().count(">{each(Kind.all).title}<") == 1
}
