import ./examples { dinner_habits, marks_with }

test "there's a case for each open cell of a column or a row" {
  marks = marks_with([], [0, 1, 2, 3, 4, 5])
  expect each_sitter(6, dinner_habits, marks).map(case => case.cousin) == [1, 3, 6]
  expect each_chair(3, dinner_habits, marks).map(case => case.chair) == [6, 7, 8]
}

test "a case is read with its cousin in its chair" {
  case = each_sitter(6, dinner_habits, marks_with([], [0, 1, 2, 3, 4, 5]))[0]
  expect case.seats().open_columns(3) == [7, 8]
  expect case.prospects().aims.find(true) == 5
}
