// The sheet that's solved. It's never given the answer, so it can't show it.
import markup
import ./canvas { Canvas, Paper, Style, at }
import ./deduction { Grade }
import ./family { Family }
import ./frame
import ./margin
import ./plan
import ./puzzle { Puzzle }
import ./schedule
import ./section

const preface = """
  The last dumpling has been offered all round the table. Each of the nine cousins has one habit
  of refusal, and kept to it. From the habits and the few facts on the plan, recover where everyone
  sat, which way the plate went, and who finally ate it.
  """

const rules = [
  "The plate was set down at chair 1, and passed on by habit. It reached everyone exactly once.",
  "The ninth cousin’s habit would have sent it to someone who had already declined, so the ninth cousin ate it.",
  "Nobody’s habit pointed at their own chair, not even the ninth cousin’s.",
  "Everyone faces the table, so left is clockwise: from 1 to 2, and from 9 to 1. A neighbor is one seat away.",
  "The arrows are some of the passes that were made, in no particular order.",
  "Exactly one seating fits. Do not guess.",
]

pub fn draw(puzzle: Puzzle, family: Family, seed: u64, grade: Grade, paper: Paper) -> Html {
  var canvas = Canvas(paper)
  frame.draw_frame(edit canvas, :puzzle, seed, grade, preface)
  section.draw_section(edit canvas, :puzzle, seed)
  margin.draw_notes(edit canvas, :puzzle, seed, family)
  plan.draw_table(edit canvas)
  plan.draw_measured_arrows(edit canvas, puzzle.arrows)
  for given in puzzle.seated {
    plan.write_name(edit canvas, given.chair, family.name(given.cousin))
  }

  draw_rules(edit canvas)
  schedule.draw_schedule(edit canvas, puzzle, family)
  schedule.draw_route_spaces(edit canvas, puzzle, family)
  canvas.svg("{frame.title}: {grade.name} puzzle {seed}")
}

fn draw_rules(edit canvas: Canvas) {
  style = Style { size: 2.65 }
  frame.draw_heading(edit canvas, at(140.0, 108.0), 58.0, "GENERAL NOTES")
  var position = at(144.0, 113.6)
  for index, rule in rules {
    canvas.text(position.moved(-4.0, 0.0), "{index + 1}.", style)
    position = canvas.paragraph(position, 55.0, rule, style).moved(0.0, 0.9)
  }
}
