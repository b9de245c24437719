// What every sheet has: a border, a heading and a title block.
import ./canvas { Canvas, Point, Style, at }
import ./deduction { Grade }
import ./lettering { habit_size }

pub const title = "No, You Have It"

// The drawing keeps between these.
pub const left_edge = 12.0
pub const right_edge = 198.0
pub const title_block_top = 273.0

pub table Sheet | number: Int | name_in_block: Str | subtitle: Str {
  puzzle        | 1           | "PUZZLE"           | "THE LAST DUMPLING: GENERAL ARRANGEMENT"
  answer        | 2           | "ANSWER"           | "THE LAST DUMPLING: AS EATEN"
}

table hardest_deduction(grade: Grade) -> Str {
  :easy   => "Always work from a known name or a known arrow."
  :medium => "You’ll have to weigh habits against the passes still open."
  :hard   => "You’ll need what holds in each of two or three cases."
}

// One box of the title block.
pub data Field { caption: Text, value: Text, remark: Text }

pub fn draw_frame(edit canvas: Canvas, sheet: Sheet, seed: u64, grade: Grade, preface: Str) {
  draw_head(edit canvas, sheet.subtitle, preface)
  fields = [
    Field {
      caption: "SHEET {sheet.number} OF 2",
      value: sheet.name_in_block,
      remark: "Drawn after dinner.",
    },
    grade_field(grade, hardest_deduction(grade)),
    number_field(seed),
  ]
  draw_title_block(edit canvas, fields, caption_size: 2.1, remark_size: 2.4)
}

// For the pages that only a book has. Nothing on them is smaller than the habits.
pub fn draw_book_frame(edit canvas: Canvas, subtitle: Str, preface: Str, fields: [Field; 3]) {
  draw_head(edit canvas, subtitle, preface)
  draw_title_block(edit canvas, fields, caption_size: habit_size, remark_size: habit_size)
}

pub fn grade_field(grade: Grade, remark: Str) -> Field {
  Field { caption: "GRADE", value: grade.name.upper_ascii(), remark }
}

pub fn number_field(seed: u64) -> Field {
  Field { caption: "DRAWING NO.", value: "{seed}", remark: "One of a series. It keeps happening." }
}

fn draw_head(edit canvas: Canvas, subtitle: Str, preface: Str) {
  draw_border(edit canvas)
  canvas.text(at(left_edge, 22.5), title.upper_ascii(), Style { size: 10.0, face: :bold })
  canvas.text(at(left_edge + 0.5, 28.6), subtitle, Style { size: 3.1, tone: :dim })
  _ = canvas.paragraph(at(112.0, 16.8), 86.0, preface, Style { size: 3.0 })
  canvas.line(at(8.0, 33.0), at(202.0, 33.0), :plain)
}

fn draw_border(edit canvas: Canvas) {
  canvas.box(at(8.0, 8.0), 194.0, 281.0, :heavy)
  canvas.box(at(6.5, 6.5), 197.0, 284.0, :fine)
}

fn draw_title_block(edit canvas: Canvas, fields: [Field; 3], caption_size: F64, remark_size: F64) {
  checker = Field { caption: "CHECKED BY", value: "AUNTIE", remark: "Twice." }
  remark_style = Style { size: remark_size, tone: :dim, face: :italic }
  canvas.line(at(8.0, title_block_top), at(202.0, title_block_top), :heavy)
  for (x, field) in [(8.0, fields[0]), (46.0, fields[1]), (116.0, fields[2]), (172.0, checker)] {
    corner = at(x, title_block_top)
    canvas.line(corner, corner.moved(0.0, 16.0), :plain)
    canvas.text(corner.moved(4.0, 4.0), field.caption, Style { size: caption_size, tone: :dim })
    canvas.text(corner.moved(4.0, 9.4), field.value, Style { size: 4.3, face: :bold })
    canvas.text(corner.moved(4.0, 13.4), field.remark, remark_style)
  }
}

pub fn draw_heading(edit canvas: Canvas, position: Point, width: F64, words: Str) {
  canvas.text(position, words, Style { size: 3.0, face: :bold })
  canvas.line(position.moved(0.0, 1.4), position.moved(width, 1.4), :plain)
}
