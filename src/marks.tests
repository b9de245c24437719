import ./examples { dinner }

test "the sheet starts with its arrows and names ringed" {
  marks = Marks.given(dinner([(1, 5)], [3])).settled()
  expect marks.sitter(3) == 2 and marks.sitter(4) is none
  expect marks.arrow_from(1) == 5 and marks.arrow_from(2) is none
  expect not marks.is_solved()
}

test "nobody passes to their own chair, and the first chair doesn't eat" {
  marks = Marks.given(dinner([], []))
  expect marks.passes.open_columns(3) == [eaten, 1, 2, 4, 5, 6, 7, 8]
  expect not marks.passes.is_open(first_chair, eaten)
}

test "eight names and eight arrows leave the last chair and the eater" {
  passes = [(0, 2), (2, 1), (1, 5), (5, 4), (4, 8), (8, 3), (3, 7), (7, 6)]
  marks = Marks.given(dinner(passes, [0, 1, 2, 3, 4, 5, 6, 7])).settled()
  expect marks.is_solved() and marks.sitter(8) == 3
  expect marks.passes.only_row(eaten) == 6 and marks.arrow_from(6) is none
}
