import ./deduction { Grade }
import ./incident { generate }

test "the answer names the eater, and has every step in lettering that can be read" {
  incident = generate(each(0, 1), each(Grade.all))
  Incident { family, verified, .. } = incident
  eater = verified.answer[verified.puzzle.route(verified.answer)[8]]
  steps = incident.steps()
  sheet = draw(incident, steps, :blue).xml()
  expect sheet.contains(">{family.name(eater)} ate it, in chair")
  expect sheet.contains("{steps.size}.</text>")
  expect lay_out(steps, family).style.size >= 2.4
}

test "a working of twice the usual length still fits" {
  incident = generate(0, :hard)
  layout = lay_out(incident.steps() + incident.steps(), incident.family)
  expect columns_height(layout.entries, layout.split, layout.style) <= working_height
  expect layout.style.size >= 2.0
}
