// A puzzle's hints, which follow the worked solution on its answer.
import markup
import ./canvas { Canvas, Paper, Point, Style, at }
import ./deduction { Deduction }
import ./explain { step_number }
import ./family { Family }
import ./frame { Field, draw_heading, left_edge, right_edge, title_block_top }
import ./incident { Incident }
import ./kind { kind_of }
import ./nudge { question, where_to_look }
import ./working { work_out }

const nudges_preface = """
  Cover this page, and read down until a line helps. Each names a deduction from the front of the
  book, and where to try it once the steps above are done. A medium step has one star, and a hard
  step has two.
  """

table Part | subtitle: Str                             | preface: Str   | remark: Str {
  nudges   | "THE LAST DUMPLING: POINTS OF INSPECTION" | nudges_preface | "The draftsman is only pointing."
}

const full_width = right_edge - left_edge
const bottom = title_block_top - 3.0
const number_width = 9.0
const title_style = Style { size: 3.1, face: :bold }

pub fn draw(incident: Incident, paper: Paper) -> List<Html> {
  Incident { grade, family, verified, .. } = incident
  steps = work_out(verified.puzzle, grade) else panic("a graded puzzle is solved at its grade")
  deductions = steps.map(step => step.deduction)
  [
    draw_page(
      incident,
      paper,
      :nudges,
      1,
      1,
      (edit canvas) => draw_nudges(edit canvas, deductions, family),
    ),
  ]
}

fn draw_page(
  incident: Incident,
  paper: Paper,
  part: Part,
  number: Int,
  count: Int,
  fill: fn(edit Canvas),
) -> Html {
  var canvas = Canvas(paper)
  frame.draw_book_frame(edit canvas, part.subtitle, part.preface, [
    Field {
      caption: "HINTS {number} OF {count}",
      value: part.name.upper_ascii(),
      remark: "Issued on request.",
    },
    frame.grade_field(incident.grade, part.remark),
    frame.number_field(incident.seed),
  ])

  fill(edit canvas)
  canvas.svg("{frame.title}: {part.name} for {incident.grade.name} puzzle {incident.seed}")
}

// A step's number and stars, its kind and where to look.
fn draw_nudge(edit canvas: Canvas, start: Point, index: Int, deduction: Deduction, family: Family) {
  regular = Style { ..title_style, face: :regular }
  number_style = Style { ..regular, tone: :dim, anchor: :end }
  canvas.text(start.moved(number_width - 1.6, 0.0), step_number(index, deduction), number_style)
  canvas.text(start.moved(number_width, 0.0), kind_of(deduction).title, title_style)
  canvas.text(start.moved(number_width + 47.0, 0.0), where_to_look(deduction, family), regular)
}

const nudges_top = 42.0

// Each step crosses out a cell, and a sheet starts with 83 at most to cross out. So two columns
// hold any working, though one nearly always does.
const nudges_in_column = 42

fn draw_nudges(edit canvas: Canvas, deductions: [Deduction], family: Family) {
  draw_heading(edit canvas, at(left_edge, 40.0), full_width, "WHAT TO TRY, AND WHERE")
  is_one_column = deductions.size <= nudges_in_column
  width = if is_one_column { full_width } else { full_width / 2.0 }
  pitch = min(10.0, (bottom - nudges_top) / F64(min(deductions.size, nudges_in_column)))
  for index, deduction in deductions {
    x = left_edge + width * F64(index / nudges_in_column)
    corner = at(x, nudges_top + pitch * F64(index % nudges_in_column))
    start = corner.moved(0.0, pitch / 2.0 + 1.1)
    draw_nudge(edit canvas, start, index, deduction, family)
    canvas.line(corner.moved(0.0, pitch), corner.moved(width, pitch), :fine)
    if is_one_column {
      style = Style { ..title_style, tone: :dim, face: :italic }
      canvas.text(start.moved(100.0, 0.0), question(kind_of(deduction)), style)
    }
  }
}
