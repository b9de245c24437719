// The sheet with the seating, the route and a way to reach them.
import markup
import ./canvas { Canvas, Paper, Style, at }
import ./explain { gains, reasoning, step_number }
import ./family { Family, chair_number }
import ./frame { draw_heading, left_edge, right_edge, title_block_top }
import ./incident { Incident }
import ./lettering { estimated_width, wrap }
import ./margin
import ./plan
import ./puzzle { Route, last_turn }
import ./schedule { ordinal }
import ./seating { Chair }
import ./section
import ./working { Step }

pub fn draw(incident: Incident, steps: [Step], paper: Paper) -> Html {
  Incident { seed, grade, family, verified } = incident
  route = verified.puzzle.route(verified.answer)
  refused = verified.puzzle.pass_from(verified.answer, route[last_turn])

  var canvas = Canvas(paper)
  frame.draw_frame(edit canvas, :answer, seed, grade, verdict(incident, route[last_turn], refused))
  section.draw_section(edit canvas, :answer, seed)
  margin.draw_notes(edit canvas, :answer, seed, family)
  plan.draw_table(edit canvas)
  plan.draw_route(edit canvas, route, refused)
  for chair, cousin in verified.answer { plan.write_name(edit canvas, chair, family.name(cousin)) }
  draw_route_list(edit canvas, incident, route)
  draw_working(edit canvas, steps, family)
  canvas.svg("{frame.title}: answer to {grade.name} puzzle {seed}")
}

fn verdict(incident: Incident, eater_chair: Chair, refused: Chair) -> Text {
  eater = incident.family.people[incident.verified.answer[eater_chair]]
  other = incident.family.name(incident.verified.answer[refused])
  """
    {eater.name} ate it, in chair {chair_number(eater_chair)}. Habit would have sent it to {other},
    as the dotted line shows, but {other} had already declined. {eater.name} wishes it recorded that
    this left {eater.gender.object} no choice.
    """
}

fn draw_route_list(edit canvas: Canvas, incident: Incident, route: Route) {
  draw_heading(edit canvas, at(140.0, 108.0), 58.0, "ROUTE OF THE PLATE")
  for turn, chair in route {
    start = at(140.0, 114.2 + 5.6 * F64(turn))
    style = Style { size: 3.0, tone: if turn == last_turn { :accent } else { :ink } }
    name = incident.family.name(incident.verified.answer[chair])
    canvas.text(start, ordinal(turn), style)
    canvas.text(start.moved(8.0, 0.0), name, style.for_name(name, room: 18.0))
    canvas.text(start.moved(27.0, 0.0), "chair {chair_number(chair)}", style)
    canvas.text(
      start.moved(58.0, 0.0),
      if turn == last_turn { "ate it" } else { "declined" },
      Style { ..style, anchor: :end, face: :italic },
    )
    canvas.line(start.moved(0.0, 1.7), start.moved(58.0, 1.7), :fine)
  }
}

const working_top = 184.0
const working_height = title_block_top - 2.0 - working_top
const column_pitch = 95.0
const step_width = 84.0

const working_key = "After each step, ring any cell that’s the last in its row or column. "
  + "What that settles is in bold. A medium step has one star, and a hard step has two."

// A step's words, broken into lines. The gains are set to the right, from the line `gains_line` on.
data Entry { reasoning: List<Text>, gains: List<Text>, gains_line: Int }

fn Entry.new(step: Step, family: Family, size: F64) -> Entry {
  reasons = wrap(reasoning(step, family), :regular, size, step_width)
  gained = gains(step, family).join(", ")
  last = reasons.size - 1
  gains_start = estimated_width(reasons[last], :regular, size) + 2.0
  is_beside = gains_start + estimated_width(gained, :bold, size) <= step_width
  Entry {
    reasoning: reasons,
    gains: wrap(gained, :bold, size, step_width),
    gains_line: if is_beside { last } else { last + 1 },
  }
}

fn Entry.height(self, style: Style) -> F64 {
  style.line_height() * (F64(max(@reasoning.size, @gains_line + @gains.size)) + 0.35)
}

// The height of two columns, of which the second begins with the entry at `split`.
fn columns_height(entries: [Entry], split: Int, style: Style) -> F64 {
  first = entries[..split].sum(entry => entry.height(style))
  max(first, entries[split..].sum(entry => entry.height(style)))
}

data Layout { style: Style, entries: List<Entry>, split: Int }

// Uses the largest lettering at which all the steps fit.
fn lay_out(steps: [Step], family: Family) -> Layout {
  var style = Style { size: 3.1 }
  loop {
    entries = steps.map(step => Entry(step, family, style.size))
    heights = List.filled_by(steps.size + 1, split => columns_height(entries, split, style))
    split = heights.find_min_by(height => height) else panic("there's at least one split")
    if heights[split] <= working_height { return Layout { style, entries, split } }
    style.size *= 0.97
  }
}

fn draw_working(edit canvas: Canvas, steps: [Step], family: Family) {
  draw_heading(edit canvas, at(left_edge, 173.0), right_edge - left_edge, "ONE WAY TO WORK IT OUT")
  canvas.text(at(left_edge, 178.2), working_key, Style { size: 2.4, tone: :dim, face: :italic })
  Layout { style, entries, split } = lay_out(steps, family)
  var position = at(left_edge + 6.5, working_top)
  for index, entry in entries {
    if index == split { position = at(position.x + column_pitch, working_top) }
    number = step_number(index, steps[index].deduction)
    canvas.text(position.moved(-1.4, 0.0), number, Style { ..style, tone: :dim, anchor: :end })

    gains_end = position.moved(step_width, style.line_height() * F64(entry.gains_line))
    _ = canvas.lines(position, entry.reasoning, style)
    _ = canvas.lines(gains_end, entry.gains, Style {
      ..style,
      tone: :accent,
      face: :bold,
      anchor: :end,
    })

    position.y += entry.height(style)
  }
}
