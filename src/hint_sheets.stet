// A puzzle's hints, which follow the worked solution on its answer.
import markup
import ./canvas { Canvas, Paper, Point, Style, at }
import ./deduction { Deduction }
import ./explain { step_number }
import ./family { Family }
import ./frame { Field, draw_heading, left_edge, right_edge, title_block_top }
import ./incident { Incident }
import ./kind { kind_of }
import ./lettering { estimated_width, exact_bold_width, habit_size }
import ./nudge { question, where_to_look }
import ./puzzle { Habits }
import ./reasons { Reasons, crossings, settlement }
import ./working { Step }

const nudges_preface = """
  Cover this page, and read down until a line helps. Each names a deduction from the front of the
  book, and where to try it once the steps above are done. A medium step has one star, and a hard
  step has two.
  """

const reasons_preface = """
  Read only the step that you need. Each starts from the grids as the steps before it leave them.
  An arrow is a pass from chair to chair. After crossing out, ring any cell that’s the last in its
  row or column.
  """

table Part | subtitle: Str                                | preface: Str    | remark: Str {
  nudges   | "THE LAST DUMPLING: POINTS OF INSPECTION"    | nudges_preface  | "The draftsman is only pointing."
  reasons  | "THE LAST DUMPLING: SUPPORTING CALCULATIONS" | reasons_preface | "All cases were heard, out of politeness."
}

const full_width = right_edge - left_edge
const bottom = title_block_top - 3.0
const number_width = 9.0
const title_style = Style { size: 3.1, face: :bold }

pub fn draw(incident: Incident, steps: [Step], paper: Paper) -> List<Html> {
  Incident { grade, family, verified, .. } = incident
  deductions = steps.map(step => step.deduction)
  reasons = paginate(
    List.filled_by(steps.size, index => Entry(index, steps[index], verified.puzzle.habits, family))
  )

  count = 1 + reasons.size
  List.filled_by(count, index => {
    part: Part = if index == 0 { :nudges } else { :reasons }
    var canvas = Canvas(paper)
    draw_frame(edit canvas, incident, part, "HINTS {index + 1} OF {count}")
    match part {
      :nudges => draw_nudges(edit canvas, deductions, family)
      :reasons => draw_reasons(edit canvas, reasons[index - 1], family)
    }

    canvas.svg("{frame.title}: {part.name} for {grade.name} puzzle {incident.seed}")
  })
}

fn draw_frame(edit canvas: Canvas, incident: Incident, part: Part, caption: Str) {
  frame.draw_book_frame(edit canvas, part.subtitle, part.preface, [
    Field { caption, value: part.name.upper_ascii(), remark: "Issued on request." },
    frame.grade_field(incident.grade, part.remark),
    frame.number_field(incident.seed),
  ])
}

// These are measured from a nudge's start.
const place_left = number_width + 47.0
const question_left = 100.0

// Only "Pair two cousins" has a place that can be too wide, and that title ends before this.
const place_leftmost = number_width + 27.0

// A step's number and stars, its kind and where to look, all within `width`.
fn draw_nudge(
  edit canvas: Canvas,
  start: Point,
  width: F64,
  index: Int,
  deduction: Deduction,
  family: Family,
) {
  regular = Style { ..title_style, face: :regular }
  number_style = Style { ..regular, tone: :dim, anchor: :end }
  canvas.text(start.moved(number_width - 1.6, 0.0), step_number(index, deduction), number_style)
  canvas.text(start.moved(number_width, 0.0), kind_of(deduction).title, title_style)

  place = where_to_look(deduction, family)
  size = min(regular.size, (width - place_leftmost) / estimated_width(place, :regular, 1.0))
  left = min(place_left, width - estimated_width(place, :regular, size))
  canvas.text(start.moved(left, 0.0), place, Style { ..regular, size })
}

const nudges_top = 42.0

// Each step crosses out a cell, and a sheet starts with 83 at most to cross out. So two columns
// hold any working, though one nearly always does.
const nudges_in_column = 42

fn draw_nudges(edit canvas: Canvas, deductions: [Deduction], family: Family) {
  draw_heading(edit canvas, at(left_edge, 40.0), full_width, "WHAT TO TRY, AND WHERE")
  is_one_column = deductions.size <= nudges_in_column
  width = if is_one_column { full_width } else { full_width / 2.0 }
  pitch = min(10.0, (bottom - nudges_top) / F64(min(deductions.size, nudges_in_column)))
  for index, deduction in deductions {
    x = left_edge + width * F64(index / nudges_in_column)
    corner = at(x, nudges_top + pitch * F64(index % nudges_in_column))
    start = corner.moved(0.0, pitch / 2.0 + 1.1)
    draw_nudge(edit canvas, start, min(width, question_left) - 2.0, index, deduction, family)
    canvas.line(corner.moved(0.0, pitch), corner.moved(width, pitch), :fine)
    if is_one_column {
      style = Style { ..title_style, tone: :dim, face: :italic }
      canvas.text(start.moved(question_left, 0.0), question(kind_of(deduction)), style)
    }
  }
}

const reasons_top = 35.0
const title_height = 7.2
const row_gap = 1.1
const entry_gap = 1.2

const label_left = left_edge + number_width
const habit_width = 55.0

const body = Style { size: 2.8 }
const habit_style = Style { size: habit_size, tone: :dim, face: :italic }

// The labels' column is widened for a family with a wide name.
fn words_left(family: Family) -> F64 {
  labels = family.people.map(person => exact_bold_width("{person.name} in 9", body.size))
  label_left + max(21.0, (labels.max() else panic("there are nine")) + 2.0)
}

fn argument_left(family: Family) -> F64 { words_left(family) + habit_width + 2.0 }

// A row of a step, broken into lines. A case has its habit between its label and its words.
data Row { label: Text, habit: List<Text> = [], words: List<Text>, style: Style = body }

fn Row.new(label: Str, words: Str, family: Family, style: Style = body) -> Row {
  Row { label, words: style.wrap(words, right_edge - words_left(family)), style }
}

fn Row.height(self) -> F64 {
  body.line_height() * F64(max(@habit.size, @words.size)) + row_gap
}

// The reasons for one step.
data Entry { index: Int, deduction: Deduction, rows: List<Row> }

fn Entry.new(index: Int, step: Step, habits: Habits, family: Family) -> Entry {
  reasons = Reasons(step, habits, family)
  var rows: List<Row> = [Row("So far", reasons.opening, family)]
  for case in reasons.cases {
    rows.push(Row {
      label: case.title,
      habit: habit_style.wrap(case.habit, habit_width),
      words: body.wrap(case.argument, right_edge - argument_left(family)),
    })
  }

  if reasons.conclusion is some(words) { rows.push(Row("Finding", words, family)) }
  rows.push(Row("Cross out", crossings(step, family), family))
  rows.push(Row("That settles", settlement(step, family), family, Style {
    ..body,
    tone: :accent,
    face: :bold,
  }))

  Entry { index, deduction: step.deduction, rows }
}

fn Entry.height(self) -> F64 { title_height + @rows.sum(row => row.height()) + entry_gap }

// Fills each page with whole steps. One step has nine cases at most, which take half a page.
fn paginate(entries: [Entry]) -> List<List<Entry>> {
  var pages = List<List<Entry>>()
  for entry in entries {
    if edit pages.last() is some(page)
        and page.sum(above => above.height()) + entry.height() <= bottom - reasons_top {
      page.push(entry)
    } else {
      pages.push([entry])
    }
  }

  pages
}

fn draw_reasons(edit canvas: Canvas, entries: [Entry], family: Family) {
  var top = reasons_top
  for entry in entries {
    draw_nudge(
      edit canvas,
      at(left_edge, top + 5.0),
      full_width,
      entry.index,
      entry.deduction,
      family,
    )
    top += title_height
    for row in entry.rows {
      baseline = top + body.size
      (label_style, left) = if row.habit.is_empty() {
        (Style { ..body, tone: :dim }, words_left(family))
      } else {
        (Style { ..body, face: :bold }, argument_left(family))
      }

      canvas.text(at(label_left, baseline), row.label, label_style)
      _ = canvas.lines(at(words_left(family), baseline), row.habit, habit_style)
      _ = canvas.lines(at(left, baseline), row.words, row.style)
      top += row.height()
    }

    top += entry_gap
    canvas.line(at(left_edge, top), at(right_edge, top), :fine)
  }
}
