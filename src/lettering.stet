// Measures and wraps text. An SVG can't wrap its own, so the sheets ask for typefaces that share
// Helvetica's widths.

pub const typefaces = "Helvetica, Arial, 'Liberation Sans', sans-serif"

// The size of the habits on a puzzle sheet.
pub const habit_size = 2.65

// In millimeters, for letters of this size. It errs on the wide side.
pub fn text_width(text: Str, size: F64) -> F64 {
  var thousandths = 0
  for letter in text.chars { thousandths += letter_width(letter) }
  F64(thousandths) / 1000.0 * size
}

fn letter_width(letter: Char) -> Int {
  match letter {
    'i' | 'j' | 'l' | '’' => 240
    ' ' | '.' | ',' | ':' | ';' | 'f' | 't' | 'I' => 280
    'r' | '(' | ')' | '-' => 340
    'c' | 'k' | 's' | 'v' | 'x' | 'y' | 'z' | 'J' => 510
    'm' | 'M' | 'W' | '→' => 950
    'w' | 'A'..='Z' => 740
    else => 570
  }
}

// Breaks at spaces. A word that's wider than `width` gets a line to itself.
pub fn wrap(text: Str, size: F64, width: F64) -> List<Text> {
  var lines = List<Text>()
  for word in text.words() {
    if edit lines.last() is some(line) and text_width("{line} {word}", size) <= width {
      line.add(" {word}")
    } else {
      lines.push(word)
    }
  }

  lines
}

expect wrap("no you have it", 10.0, 35.0) == ["no you", "have it"]
expect wrap("", 10.0, 35.0).is_empty()

test "wrapping loses no word, and only a single word is too wide" (words: List<u16>, width: u8) {
  text = words.map(word => "{word}").join(" ")
  lines = wrap(text, 3.0, F64(width))
  expect lines.join(" ") == text
  for line in lines {
    expect text_width(line, 3.0) <= F64(width) or not line.has(' ')
  }
}
