fn numbered(plan: Str, first: u64) -> List<Text>? {
  contents = Contents.read(plan) else panic("the plan should be read")
  (try contents.drawings(first)).map(drawing => "{drawing.grade.name} {drawing.seed}")
}

test "puzzles are numbered in the plan's order, and a grade may recur" {
  expect numbered("easy:2,hard:1,easy:1", 40) == ["easy 40", "easy 41", "hard 42", "easy 43"]
}

test "the last drawing number may be the largest seed, and no more" {
  expect numbered("easy:2", u64.max_value() - 1)
    == ["easy 18446744073709551614", "easy 18446744073709551615"]
  expect numbered("easy:2,hard:1", u64.max_value() - 1) is none
}

test "each count is at least 1, and the total at most 50" {
  first = each(0, 1, 25, 26, 49, 50)
  second = each(0, 1, 25)
  expect Contents.read("easy:{first},hard:{second}")?.grades.size
    == if first > 0 and second > 0 and first + second <= 50 { first + second } else { none }
}

test "a malformed plan is refused" {
  shapes = ["", ",", "easy", "easy:", ":1", "easy:1,", ",easy:1", "easy:1:1", "easy:1, hard:1"]
  words = ["Easy:1", "fiendish:1", "easy:+1", "easy:-1", "easy:1.0", "easy:two"]
  huge = ["easy:1,hard:9223372036854775807", "easy:18446744073709551617"]
  for plan in shapes { expect Contents.read(plan) is none }
  for plan in words { expect Contents.read(plan) is none }
  for plan in huge { expect Contents.read(plan) is none }
}

test "a plan is read back from its text" {
  contents = Contents.read("medium:2,easy:1") else panic("the plan should be read")
  expect Contents.read("{contents}") == contents
}
