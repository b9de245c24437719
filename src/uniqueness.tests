import ./examples { dinner, dinner_seating }

test "a puzzle with one answer is verified" {
  expect verify(dinner([(0, 2), (1, 5), (5, 4), (8, 3), (7, 6)], [1, 4]), dinner_seating)
    is not none
}

test "a puzzle that says too little is refused" {
  expect verify(dinner([], []), dinner_seating) is none
}

test "a wrong answer is refused" {
  expect verify(dinner([], [0, 1, 2, 3, 4, 5, 6]), [4, 7, 0, 2, 8, 5, 1, 3, 6]) is none
}

test "a puzzle that nothing fits is refused" {
  expect verify(dinner([(0, 2), (0, 3)], []), dinner_seating) is none
}
