import ./examples { marks_with }
import ./incident { generate }

fn Reasons.words(self) -> List<Text> {
  [@opening] + @cases.map(case => "{case.title}: {case.argument}") + [@conclusion else ""]
}

test "step 4 of hard 17 tries each sitter of chair 7" {
  incident = generate(17, :hard)
  steps = incident.steps()
  expect Reasons(steps[3], incident.verified.puzzle.habits, incident.family).words() == [
    "Chair 7 holds Boris, Gideon or Jun. Chair 7 passes to 9.",
    "Boris in 7: Then Arlo is anywhere but 3, 7 or 8, and Emil is anywhere but 3 or 7. "
      + "A pass to 9 needs one of them there and the other further round, which puts Arlo in 9.",
    "Gideon in 7: Sitting in 7, Gideon isn’t in 9.",
    "Jun in 7: Then Gideon is anywhere but 3, 7 or 8. A pass to 9 puts Gideon in 1.",
    "Whichever it is, Gideon can’t be in 9.",
  ]

  expect crossings(steps[3], incident.family) == "Gideon in 9."
  expect settlement(steps[3], incident.family) == "Nothing yet."
  expect settlement(steps[4], incident.family) == "Boris in 5, Emil in 8."
}

test "a run that would close is given in full" {
  expect missing_someone(marks_with([(1, 5), (5, 4)], []), 4).words() == [
    "The plate goes 2→6→5.",
    "If chair 5 passed to 2, it would close the loop 2→6→5→2, and miss 1, 3, 4, 7, 8 and 9.",
  ]
}

test "the run from the first chair can't end too soon, by eating or by reaching the eater" {
  var marks = marks_with([(0, 2), (7, 6)], [])
  expect missing_someone(marks, 2).words() == [
    "The route starts with 1→3.",
    "If chair 3 ate it, the route would end too soon, as 1→3, and miss 2, 4, 5, 6, 7, 8 and 9.",
  ]

  marks.passes.ring(6, eaten)
  expect missing_someone(marks, 2).words() == [
    "The route starts with 1→3, and ends with 8→7.",
    "If chair 3 passed to 8, the route would end too soon, as 1→3→8→7, and miss 2, 4, 5, 6 and 9.",
  ]
}
