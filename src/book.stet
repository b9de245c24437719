// Several puzzles, bound for printing.
import markup
import ./answer_sheet
import ./binding { html_file }
import ./canvas { Paper }
import ./contents { Drawing }
import ./cousins { Cousins }
import ./frame { title }
import ./hint_sheets
import ./incident { generate }
import ./puzzle_sheet
import ./teaching_sheet

// Each is the text of a file.
pub data Book { puzzles: Text, hints: Text, answers: Text }

pub fn Book.draw(drawings: [Drawing], cousins: Cousins?, paper: Paper) -> Book {
  var puzzles = List<Html>(), hints = List<Html>(), answers = List<Html>()
  puzzles.push(teaching_sheet.draw(paper))
  for drawing in drawings {
    made = generate(drawing.seed, drawing.grade).attended_by(cousins)
    puzzles.push(puzzle_sheet.draw(made.verified.puzzle, made.family, made.seed, made.grade, paper))
    hints += hint_sheets.draw(made, paper)
    answers.push(answer_sheet.draw(made, paper))
  }

  name = "book {drawings[0].seed}"
  Book {
    puzzles: html_file("{title}: {name}", puzzles),
    hints: html_file("{title}: hints for {name}", hints),
    answers: html_file("{title}: answers to {name}", answers),
  }
}
