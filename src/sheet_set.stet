// The sheets of one puzzle. A single run and a book both get theirs from here, so they match.
import markup
import ./answer_sheet
import ./canvas { Paper }
import ./contents { Drawing }
import ./cousins { Cousins }
import ./hint_sheets
import ./incident { Incident, generate }
import ./puzzle_sheet
import ./working { Step }

// The answer and the hints are drawn from the same steps.
pub type SheetSet { incident: Incident, steps: List<Step>, paper: Paper }

pub fn SheetSet.new(drawing: Drawing, cousins: Cousins?, paper: Paper) -> SheetSet {
  incident = generate(drawing.seed, drawing.grade).attended_by(cousins)
  steps = incident.steps()
  SheetSet { incident, steps, paper }
}

// This sheet gets neither the incident nor its steps, since both hold the answer.
pub fn SheetSet.puzzle(self) -> Html {
  Incident { seed, grade, family, verified } = @incident
  puzzle_sheet.draw(verified.puzzle, family, seed, grade, @paper)
}

pub fn SheetSet.answer(self) -> Html { answer_sheet.draw(@incident, @steps, @paper) }

pub fn SheetSet.hints(self) -> List<Html> { hint_sheets.draw(@incident, @steps, @paper) }
