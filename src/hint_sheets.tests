import ./deduction { Grade }
import ./drawn { lettering, pieces }
import ./examples { family_named }
import ./incident { generate }
import ./marks { Marks }

// The lettering of each page.
fn hard_17() -> List<List<Text>> {
  incident = generate(17, :hard)
  draw(incident, incident.steps(), :blue).map(page => lettering(page.xml()))
}

test "step 4 of hard 17 is nudged toward the sitters of chair 7" {
  words = hard_17()[0].join("|")
  expect words.contains("|**4.|Try each possible sitter|chair 7|What holds whoever sits there?|5.|")
}

test "every page bears the grade and the drawing number" {
  for page in hard_17() { expect page.has("HARD") and page.has("17") }
}

test "one page holds a nudge for every cell that there is to cross out" {
  incident = generate(0, each(Grade.all))
  expect Marks.given(incident.verified.puzzle).doubt() <= 83

  var canvas = Canvas(:blue), places = Set<Text>()
  draw_nudges(edit canvas, List.filled(83, Deduction.cross_check(0)), incident.family)
  for piece in pieces(canvas.svg("").xml()) {
    if not piece.words.starts_with("Match habits") { continue }
    expect piece.x < right_edge - 80.0 and piece.y < bottom
    places.add("{piece.x},{piece.y}")
  }

  expect places.size == 83
}

test "the reasons begin a new page, and each page has only whole steps" {
  incident = generate(0, each(Grade.all))
  steps = incident.steps()
  pages = draw(incident, steps, :white).map(page => lettering(page.xml()))
  expect pages[0].has("NUDGES") and not pages[0].has("Cross out")

  var total = 0
  for page in pages[1..] {
    begun = page.count(words => words == "So far")
    expect page.has("REASONS") and begun > 0
    expect page.count(words => words == "That settles") == begun
    total += begun
  }

  expect steps.size == total
}

test "the two widest names fit a nudge, in one column or two, at the habits' size or more" {
  (count, next_left) = each((1, left_edge + 100.0), (43, left_edge + 93.0))
  place = "ÆÆÆÆÆÆÆÆÆ and æÆÆÆÆÆÆÆW"
  family = family_named("{place.replace(" and", "")} Cy Di Ed Fi Gil Hal Jo")
  var canvas = Canvas(:blue)
  draw_nudges(edit canvas, List.filled(count, Deduction.two_cousins(0, 1)), family)
  piece = pieces(canvas.svg("").xml()).filter(one => one.words == place)[0]
  (left, size) = (piece.x, piece.size)
  expect left
    > left_edge + number_width + exact_bold_width("Pair two cousins", title_style.size) + 1.0
  expect left + estimated_width(place, :regular, size) < next_left - 1.0 and size >= habit_size
}
