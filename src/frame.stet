// What every sheet has: a border, a heading and a title block.
import ./canvas { Canvas, Point, Style, at }
import ./deduction { Grade }

pub const title = "No, You Have It"

// The drawing keeps between these.
pub const left_edge = 12.0
pub const right_edge = 198.0
pub const title_block_top = 273.0

pub table Sheet | number: Int | name_in_block: Str | subtitle: Str {
  puzzle        | 1           | "PUZZLE"           | "THE LAST DUMPLING: GENERAL ARRANGEMENT"
  answer        | 2           | "ANSWER"           | "THE LAST DUMPLING: AS EATEN"
}

table hardest_deduction(grade: Grade) -> Str {
  :easy   => "Always work from a known name or a known arrow."
  :medium => "You’ll have to weigh habits against the passes still open."
  :hard   => "You’ll need what holds in each of two or three cases."
}

pub fn draw_frame(edit canvas: Canvas, sheet: Sheet, seed: u64, grade: Grade, preface: Str) {
  draw_border(edit canvas)
  canvas.text(at(left_edge, 22.5), title.upper_ascii(), Style { size: 10.0, face: :bold })
  canvas.text(at(left_edge + 0.5, 28.6), sheet.subtitle, Style { size: 3.1, tone: :dim })
  _ = canvas.paragraph(at(112.0, 16.8), 86.0, preface, Style { size: 3.0 })
  canvas.line(at(8.0, 33.0), at(202.0, 33.0), :plain)

  canvas.line(at(8.0, title_block_top), at(202.0, title_block_top), :heavy)
  draw_field(
    edit canvas,
    8.0,
    "SHEET {sheet.number} OF 2",
    sheet.name_in_block,
    "Drawn after dinner.",
  )
  draw_field(edit canvas, 46.0, "GRADE", grade.name.upper_ascii(), hardest_deduction(grade))
  draw_field(edit canvas, 116.0, "DRAWING NO.", "{seed}", "One of a series. It keeps happening.")
  draw_field(edit canvas, 172.0, "CHECKED BY", "AUNTIE", "Twice.")
}

fn draw_border(edit canvas: Canvas) {
  canvas.box(at(8.0, 8.0), 194.0, 281.0, :heavy)
  canvas.box(at(6.5, 6.5), 197.0, 284.0, :fine)
}

fn draw_field(edit canvas: Canvas, x: F64, caption: Str, value: Str, remark: Str) {
  corner = at(x, title_block_top)
  canvas.line(corner, corner.moved(0.0, 16.0), :plain)
  canvas.text(corner.moved(4.0, 4.0), caption, Style { size: 2.1, tone: :dim })
  canvas.text(corner.moved(4.0, 9.4), value, Style { size: 4.3, face: :bold })
  canvas.text(corner.moved(4.0, 13.4), remark, Style { size: 2.4, tone: :dim, face: :italic })
}

pub fn draw_heading(edit canvas: Canvas, position: Point, width: F64, words: Str) {
  canvas.text(position, words, Style { size: 3.0, face: :bold })
  canvas.line(position.moved(0.0, 1.4), position.moved(width, 1.4), :plain)
}
