import ./cousins { Cousins }
import ./examples { dinner_habits, marks_with, some_family }
import ./marks { Marks }

fn supposing(cousin: Line, chair: Line, marks: Marks) -> Case {
  Case { cousin, chair, habit: dinner_habits[cousin], marks }
}

fn weighed(cousin: Line, chair: Line, marks: Marks) -> Text {
  weigh(supposing(cousin, chair, marks), some_family())
}

// All that the case forces.
fn forced(cousin: Line, chair: Line, marks: Marks) -> Text {
  case = supposing(cousin, chair, marks)
  force(case, case.prospects().seats, some_family())
}

test "a habit is weighed against an arrow" {
  marks = marks_with([(1, 5)], [0])
  expect weighed(6, 1, marks) == "Gideon’s habit points at 7. So he can’t pass to 6."
  expect weighed(8, 1, marks)
    == "Then Dara is anywhere but 1 or 2. Jun’s habit points at any chair but 1 or 2. So he could pass to 6."
}

test "with no arrow, it says why each pass fails" {
  expect weighed(6, 0, marks_with([(7, 6)], []))
    == "Gideon’s habit points at 7, but 1→7 is crossed out. Chair 1 didn’t eat it. So he can’t sit there."
  expect weighed(1, 1, marks_with([], []))
    == "Boris’s habit points at 1, but nobody passes to 1. So he could only eat it."
  expect weighed(6, 6, marks_with([], []))
    == "Gideon’s habit points at 7, but 7 is his own chair. Not even the eater’s may do that. So he can’t sit there."
}

test "a case can leave two cousins with one chair" {
  var marks = marks_with([], [])
  for chair in 2..table_size {
    for cousin in [5, 6] { marks.seats.strike(cousin, chair) }
  }

  expect weighed(7, 0, marks)
    == "Then Fergus is in 2, and Gideon is in 2. Both can’t be so, and Hamid can’t sit there."
}

test "a pass forces the seats that the habit depends on" {
  expect forced(8, 4, marks_with([(4, 8)], [4]))
    == "Dara is anywhere but 5. A pass to 9 puts Dara in 9."
  expect forced(0, 2, marks_with([(2, 1)], [2]))
    == "Chair 2 holds anyone but Arlo, and chair 4 holds anyone but Arlo. "
      + "A pass to 2 needs the younger of the two in 2, "
      + "which puts anyone but Arlo or Boris in 2, and anyone but Arlo or Jun in 4."
}

test "a case says no more than the step needs" {
  marks = marks_with([(4, 8)], [])
  var left = copy marks.seats
  left.strike(8, 0)
  expect force(supposing(8, 4, marks), left, some_family()) == "Sitting in 5, Jun isn’t in 1."

  left.strike(0, 4)
  expect force(supposing(8, 4, marks), left, some_family())
    == "Sitting in 5, Jun isn’t in 1, and keeps Arlo out of 5."
}

test "a sentence that begins with a name has it as typed" {
  (first, other) = each(("Émile", "Åsa"), ("bell", "chair"))
  list = "Al:he:9,Bo:he:8,Cy:he:7,{other}:she:6,Ed:he:5,Fi:she:4,Gil:he:3,Hal:he:2,{first}:he:1"
  family = some_family().recast(Cousins.read(list))
  expect weigh(supposing(8, 4, marks_with([(4, 8)], [4])), family)
    == "{other} is anywhere but 5. {first}’s habit points at any chair but 5. So he could pass to 9."
}
