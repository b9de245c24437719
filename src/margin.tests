import ./family { Family }
import ./lettering { wrap }

fn all_notes() -> List<Text> {
  puzzle_notes.map(note => "{note}") + answer_notes.map(note => "{note}")
}

test "every note fits in every corner" {
  for note in all_notes() {
    for corner in Corner.all { expect wrap(note, style.size, corner.width).size <= 4 }
  }
}

test "no note on a puzzle has a cousin's name, a figure or a direction" (seed: u64) {
  var rng = random.new(seed)
  family = Family.draw(edit rng)
  for note in puzzle_notes {
    expect not note.bytes.any(byte => byte.is_digit())
    for person in family.people { expect not note.contains(person.name) }
    for word in ["left", "right", "clockwise", "neighbor", "beside", "opposite", "elder", "young"] {
      expect not note.lower_ascii().contains(word)
    }
  }
}
