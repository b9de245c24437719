// Several puzzles, bound for printing.
import markup
import ./binding { html_file }
import ./canvas { Paper }
import ./contents { Drawing }
import ./cousins { Cousins }
import ./frame { title }
import ./sheet_set { SheetSet }
import ./teaching_sheet

// Each is the text of a file.
pub data Book { puzzles: Text, hints: Text, answers: Text }

pub fn Book.draw(drawings: [Drawing], cousins: Cousins?, paper: Paper) -> Book {
  var puzzles = List<Html>(), hints = List<Html>(), answers = List<Html>()
  puzzles.push(teaching_sheet.draw(paper))
  for drawing in drawings {
    sheets = SheetSet(drawing, cousins, paper)
    puzzles.push(sheets.puzzle())
    hints += sheets.hints()
    answers.push(sheets.answer())
  }

  name = "book {drawings[0].seed}"
  Book {
    puzzles: html_file("{title}: {name}", puzzles),
    hints: html_file("{title}: hints for {name}", hints),
    answers: html_file("{title}: answers to {name}", answers),
  }
}
