import ./examples { family_named }

fn notes_on_puzzles() -> List<Text> { puzzle_notes.map(note => "{note}") + ["{spare_note}"] }

fn all_notes() -> List<Text> { notes_on_puzzles() + answer_notes.map(note => "{note}") }

test "every note fits in every corner" {
  for note in all_notes() {
    for corner in Corner.all { expect style.wrap(note, corner.width).size <= 4 }
  }
}

test "no note on a puzzle has a cousin's name, a figure or a direction" (seed: u64) {
  var rng = random.new(seed)
  family = Family.draw(edit rng)
  for note in notes_on_puzzles() {
    expect not note.bytes.any(byte => byte.is_digit())
    for person in family.people { expect not note.contains(person.name) }
    for word in ["left", "right", "clockwise", "neighbor", "beside", "opposite", "elder", "young"] {
      expect not note.lower_ascii().contains(word)
    }
  }
}

fn notes_for(seed: u64, eldest: Str) -> Text {
  var canvas = Canvas(:blue)
  draw_notes(edit canvas, :puzzle, seed, family_named("{eldest} Bo Cy Di Ed Fi Gil Hal Jo"))
  canvas.svg("").xml()
}

test "no note says that there's no cousin I when there is one, and the other notes stay" {
  eldest = each("Isla", "ian", "Íde")
  var swaps = 0
  for seed in 0..40 {
    (usual, ours) = (notes_for(u64(seed), "Ada"), notes_for(u64(seed), eldest))
    expect not ours.contains("no cousin I") and not usual.contains("resemblance")
    if not usual.contains("no cousin I") { expect ours == usual }
    if ours.contains("resemblance") { swaps += 1 }
  }

  expect swaps > 0
}
