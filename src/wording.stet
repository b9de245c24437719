// How the answer and the hints spell chairs, cousins and passes, alone or in lists.
import ./family { Family, chair_number }
import ./grid { Line }
import ./marks { Marks, eaten }
import ./seating { Chair }

pub fn listed(items: [Text], conjunction: Str) -> Text {
  last = items.size - 1
  if last == 0 { items[0] } else { "{items[..last].join(", ")} {conjunction} {items[last]}" }
}

pub fn chairs(lines: [Line], conjunction: Str) -> Text {
  listed(lines.map(chair => "{chair_number(chair)}"), conjunction)
}

pub fn names(lines: [Line], conjunction: Str, family: Family) -> Text {
  listed(lines.map(one => "{family.name(one)}"), conjunction)
}

// The plate's way through these chairs.
pub fn path(run: [Chair]) -> Text { run.map(chair => "{chair_number(chair)}").join("→") }

// A cell of the passes grid.
pub fn pass_cell(from: Line, to: Line) -> Text {
  if to == eaten { "{chair_number(from)}→ate" } else { path([from, to]) }
}

// What's still open to a chair, to follow the subject of a sentence.
pub fn options(marks: Marks, from: Chair) -> Text {
  targets = marks.passes.open_columns(from).filter(to => to != eaten)
  if targets.is_empty() { return "eats it" }
  or_eats = if marks.passes.is_open(from, eaten) { ", or eats it" } else { "" }
  "passes to {chairs(targets, "or")}{or_eats}"
}

expect chairs([3], "or") == "4" and chairs([0, 3, 8], "or") == "1, 4 or 9"
expect path([1, 4, 0]) == "2→5→1"
expect pass_cell(1, 4) == "2→5" and pass_cell(1, eaten) == "2→ate"
