// Measures and wraps text. An SVG can't wrap its own, so the sheets ask for typefaces that share
// Helvetica's widths. Sizes and widths are in millimeters.
//
// Use `exact_bold_width` for a name in bold, and `estimated_width` for any other text. The pages
// are laid out by these figures, so a change to any of them moves lines.

pub const typefaces = "Helvetica, Arial, 'Liberation Sans', sans-serif"

// The size of the habits on a puzzle sheet.
pub const habit_size = 2.65

pub type Face = regular | bold | italic

// For running text. It errs on the wide side, so that a line stays inside its column.
pub fn estimated_width(text: Str, face: Face, size: F64) -> F64 {
  var thousandths = 0
  for letter in text.chars { thousandths += estimated_letter_width(letter) }
  for word in text.split(' ') { thousandths += round_capitals_allowance(word) }
  F64(thousandths) / 1000.0 * (size * widening(face))
}

// Bold text is up to a tenth wider than regular. The exact widths won't do for it, since they have
// no arrow and no punctuation.
table widening(face: Face) -> F64 {
  :regular or :italic => 1.0
  :bold               => 1.1
}

// G, O and Q are 778 wide, and are estimated at 740 like other capitals. The rest of a word makes
// up for one of them, but not for several, so each further one adds enough for two.
fn round_capitals_allowance(word: Str) -> Int {
  80 * max(word.bytes.count(letter => letter is 'G' | 'O' | 'Q') - 1, 0)
}

// In thousandths of the size, for the regular face.
fn estimated_letter_width(letter: Char) -> Int {
  match letter {
    'i' | 'j' | 'l' | '’' => 240
    ' ' | '.' | ',' | ':' | ';' | 'f' | 't' | 'I' | 'Ì'..='Ï' | 'ì'..='ï' => 280
    'r' | '(' | ')' | '-' => 340
    'c' | 'k' | 's' | 'v' | 'x' | 'y' | 'z' | 'J' => 510
    'm' | 'M' | 'W' | '→' => 950
    'Æ' | 'æ' => 1000
    'Ò'..='Ø' => 780
    'w' | 'A'..='Z' | 'À'..='Þ' => 740
    'ß' | 'ø' => 620
    else => 570
  }
}

// For letters, figures and spaces only. An estimate would make a name smaller than it need be.
pub fn exact_bold_width(text: Str, size: F64) -> F64 {
  F64(text.char_list().sum(letter => bold_letter_width(letter))) / 1000.0 * size
}

// In thousandths of the size.
fn bold_letter_width(letter: Char) -> Int {
  match letter {
    ' ' | 'I' | 'i' | 'j' | 'l' | 'Ì'..='Ï' | 'ì'..='ï' => 278
    'f' | 't' => 333
    'r' => 389
    'z' => 500
    'J' | 'a' | 'c' | 'e' | 'k' | 's' | 'v' | 'x' | 'y' => 556
    '0'..='9' | 'à'..='å' | 'ç'..='ë' | 'ý' | 'ÿ' => 556
    'E' | 'P' | 'S' | 'V' | 'X' | 'Y' | 'È'..='Ë' | 'Ý' | 'Þ' => 667
    'A'..='D' | 'H' | 'K' | 'N' | 'R' | 'U' | 'À'..='Å' | 'Ç' | 'Ð' | 'Ñ' | 'Ù'..='Ü' => 722
    'G' | 'O' | 'Q' | 'w' | 'Ò'..='Ø' => 778
    'M' => 833
    'm' | 'æ' => 889
    'W' => 944
    'Æ' => 1000
    else => 611
  }
}

// How far the middle of a capital or a figure is above the baseline.
pub fn half_capital_height(size: F64) -> F64 { size * 0.36 }

// Breaks at spaces. A word that's wider than `width` gets a line to itself.
pub fn wrap(text: Str, face: Face, size: F64, width: F64) -> List<Text> {
  var lines = List<Text>()
  for word in text.words() {
    if edit lines.last() is some(line) and estimated_width("{line} {word}", face, size) <= width {
      line.add(" {word}")
    } else {
      lines.push(word)
    }
  }

  lines
}

// Helvetica's O is 0.778 of its size wide, and these accented letters come to 4.223.
expect estimated_width("OOOOOOOOO", :regular, 1.0) >= 9.0 * 0.778
expect estimated_width("ÆØÉßæí", :regular, 1.0) >= 4.223
expect exact_bold_width("Desmond", 1.0) == 4.556

expect estimated_width("GO", :regular, 1.0) == 1.56 and estimated_width("G O", :italic, 1.0) == 1.76
expect estimated_width("Desmond in 9", :bold, 1.0) >= exact_bold_width("Desmond in 9", 1.0)

expect wrap("no you have it", :regular, 10.0, 35.0) == ["no you", "have it"]
expect wrap("", :regular, 10.0, 35.0).is_empty()

test "wrapping loses no word, and only a single word is too wide" (words: List<u16>, width: u8) {
  face = each(Face.all)
  text = words.map(word => "{word}").join(" ")
  lines = wrap(text, face, 3.0, F64(width))
  expect lines.join(" ") == text
  for line in lines {
    expect estimated_width(line, face, 3.0) <= F64(width) or not line.has(' ')
  }
}
