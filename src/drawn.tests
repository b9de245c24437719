// Reads the lettering back out of SVG, for several modules' tests.

// One line of lettering. `x` and `y` are where it's anchored, on its baseline.
pub data Piece { words: Text, x: F64, y: F64, size: F64, anchor: Text }

// In the order in which they're drawn.
pub fn pieces(svg: Str) -> List<Piece> {
  svg.lines().filter(line => line.ends_with("</text>")).map(line => Piece {
    words: between(line, ">", "</text>"),
    x: number(between(line, "translate(", ",")),
    y: number(between(line, ",", ")")),
    size: number(between(line, `font-size="`, `"`)),
    anchor: between(line, `text-anchor="`, `"`),
  })
}

// The words of each piece.
pub fn lettering(svg: Str) -> List<Text> { pieces(svg).map(piece => piece.words) }

fn between(line: Str, start: Str, end: Str) -> Text {
  rest = line.cut_text(start).1 else panic("every piece has each part")
  rest.cut_text(end).0
}

fn number(digits: Str) -> F64 { digits.to_float() else panic("it's a number") }
