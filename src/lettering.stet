// Measures and wraps text. An SVG can't wrap its own, so the sheets ask for typefaces that share
// Helvetica's widths.

pub const typefaces = "Helvetica, Arial, 'Liberation Sans', sans-serif"

// The size of the habits on a puzzle sheet.
pub const habit_size = 2.65

// In millimeters, for letters of this size. It errs on the wide side.
pub fn text_width(text: Str, size: F64) -> F64 {
  var thousandths = 0, has_round = false
  for letter in text.chars {
    thousandths += letter_width(letter)

    // These three are a little wider than they're counted. The rest of a word makes up for one, but
    // not for several. To count them all in full would move the lines of sheets already printed.
    is_round = letter is 'G' | 'O' | 'Q'
    if is_round and has_round { thousandths += 80 }
    has_round = is_round or (has_round and letter != ' ')
  }

  F64(thousandths) / 1000.0 * size
}

fn letter_width(letter: Char) -> Int {
  match letter {
    'i' | 'j' | 'l' | '’' => 240
    ' ' | '.' | ',' | ':' | ';' | 'f' | 't' | 'I' | 'Ì'..='Ï' | 'ì'..='ï' => 280
    'r' | '(' | ')' | '-' => 340
    'c' | 'k' | 's' | 'v' | 'x' | 'y' | 'z' | 'J' => 510
    'm' | 'M' | 'W' | '→' => 950
    'Æ' | 'æ' => 1000
    'Ò'..='Ø' => 780
    'w' | 'A'..='Z' | 'À'..='Þ' => 740
    'ß' | 'ø' => 620
    else => 570
  }
}

// In millimeters, for a name in bold. It's exact, so that a name isn't made smaller than it need
// be.
pub fn bold_width(text: Str, size: F64) -> F64 {
  F64(text.char_list().sum(letter => bold_letter_width(letter))) / 1000.0 * size
}

fn bold_letter_width(letter: Char) -> Int {
  match letter {
    ' ' | 'I' | 'i' | 'j' | 'l' | 'Ì'..='Ï' | 'ì'..='ï' => 278
    'f' | 't' => 333
    'r' => 389
    'z' => 500
    'J' | 'a' | 'c' | 'e' | 'k' | 's' | 'v' | 'x' | 'y' => 556
    '0'..='9' | 'à'..='å' | 'ç'..='ë' | 'ý' | 'ÿ' => 556
    'E' | 'P' | 'S' | 'V' | 'X' | 'Y' | 'È'..='Ë' | 'Ý' | 'Þ' => 667
    'A'..='D' | 'H' | 'K' | 'N' | 'R' | 'U' | 'À'..='Å' | 'Ç' | 'Ð' | 'Ñ' | 'Ù'..='Ü' => 722
    'G' | 'O' | 'Q' | 'w' | 'Ò'..='Ø' => 778
    'M' => 833
    'm' | 'æ' => 889
    'W' => 944
    'Æ' => 1000
    else => 611
  }
}

// Breaks at spaces. A word that's wider than `width` gets a line to itself.
pub fn wrap(text: Str, size: F64, width: F64) -> List<Text> {
  var lines = List<Text>()
  for word in text.words() {
    if edit lines.last() is some(line) and text_width("{line} {word}", size) <= width {
      line.add(" {word}")
    } else {
      lines.push(word)
    }
  }

  lines
}

// Helvetica's O is 0.778 of its size wide, and these accented letters come to 4.223.
expect text_width("OOOOOOOOO", 1.0) >= 9.0 * 0.778 and text_width("ÆØÉßæí", 1.0) >= 4.223
expect bold_width("Desmond", 1.0) == 4.556

expect wrap("no you have it", 10.0, 35.0) == ["no you", "have it"]
expect wrap("", 10.0, 35.0).is_empty()

test "wrapping loses no word, and only a single word is too wide" (words: List<u16>, width: u8) {
  text = words.map(word => "{word}").join(" ")
  lines = wrap(text, 3.0, F64(width))
  expect lines.join(" ") == text
  for line in lines {
    expect text_width(line, 3.0) <= F64(width) or not line.has(' ')
  }
}
