// A drawing board that makes an A4 SVG. Lengths are in millimeters, and angles are in degrees
// clockwise from the top.
import markup
import ./lettering { Face, exact_bold_width, half_capital_height, typefaces }

pub data Point { x: F64, y: F64 }

pub fn at(x: F64, y: F64) -> Point { Point { x, y } }

pub fn Point.moved(self, x: F64, y: F64) -> Point { at(@x + x, @y + y) }

pub fn Point.polar(self, angle: F64, distance: F64) -> Point {
  @moved(distance * angle.to_radians().sin(), -distance * angle.to_radians().cos())
}

pub fn Point.distance(self, to: Point) -> F64 { (to.x - @x).hypot(to.y - @y) }

pub fn Point.bearing(self, to: Point) -> F64 { (to.x - @x).atan2(@y - to.y).to_degrees() }

// As it's written in a path.
pub Point is Shown {
  fn text(self) -> Text { "{short(@x)},{short(@y)}" }
}

fn short(number: F64) -> Text { "{(number * 100.0).round() / 100.0}" }

pub table Paper | ground: Str | ink: Str  | dim: Str  | accent: Str {
  blue          | "#17457f"   | "#f2f7fd" | "#a9c6ea" | "#ffe39a"
  white         | "#ffffff"   | "#173f75" | "#4f73a3" | "#b0401a"
}

// A pencil doesn't show on blue, so the spaces to write in are `pale`. The three tones after it
// are for drawing on those.
pub type Tone = clear | ground | ink | dim | accent | hatched | pale | pencil | faint | red

pub table Pen | tone: Tone | width: F64 | dashes: Str {
  no_line     | :clear     | 0.0        | "none"
  heavy       | :ink       | 0.55       | "none"
  plain       | :ink       | 0.3        | "none"
  fine        | :dim       | 0.15       | "none"
  hidden      | :dim       | 0.25       | "1.2 1"
  center      | :dim       | 0.15       | "5 1.2 0.6 1.2"
  pencil      | :pencil    | 0.3        | "none"
  faint       | :faint     | 0.15       | "none"
  pass        | :red       | 0.5        | "none"
  unmade_pass | :pencil    | 0.35       | "0.5 1.1"
}

pub type Anchor = start | middle | end

pub data Style {
  size: F64,
  tone: Tone = :ink,
  anchor: Anchor = :start,
  face: Face = :regular,
  turn: F64 = 0.0,
}

pub fn Style.line_height(self) -> F64 { @size * 1.25 }

pub fn Style.wrap(self, words: Str, width: F64) -> List<Text> {
  lettering.wrap(words, @face, @size, width)
}

// The style in bold, made smaller if the name would be wider than `room`.
pub fn Style.for_name(self, name: Str, room: F64) -> Style {
  Style { ..self, face: :bold, size: min(@size, room / exact_bold_width(name, 1.0)) }
}

pub type Canvas { paper: Paper, parts: List<Html> = [] }

pub fn Canvas.new(paper: Paper) -> Canvas { Canvas { paper } }

fn Canvas.color(self, tone: Tone) -> Str {
  match tone {
    :clear => "none"
    :ground => @paper.ground
    :ink => @paper.ink
    :dim => @paper.dim
    :accent => @paper.accent
    :hatched => "url(#hatching)"
    :pale => "#edf3fb"
    :pencil => "#14365f"
    :faint => "#7f9cc4"
    :red => "#b0401a"
  }
}

pub fn Canvas.path(edit self, outline: Str, pen: Pen, fill: Tone = :clear) {
  @parts.push("""
    <path d="{outline}" fill="{@color(fill)}" stroke="{@color(pen.tone)}" stroke-width="{pen.width}" stroke-dasharray="{pen.dashes}"/>

    """)
}

pub fn Canvas.line(edit self, from: Point, to: Point, pen: Pen) { @path("M{from} L{to}", pen) }

pub fn Canvas.box(
  edit self,
  corner: Point,
  width: F64,
  height: F64,
  pen: Pen,
  fill: Tone = :clear,
) {
  @path("M{corner} h{short(width)} v{short(height)} h{short(-width)} Z", pen, fill)
}

pub fn Canvas.circle(edit self, center: Point, radius: F64, pen: Pen, fill: Tone = :clear) {
  top = center.moved(0.0, -radius)
  @path("M{top} {arc(radius, center.moved(0.0, radius))} {arc(radius, top)} Z", pen, fill)
}

// The part of a path that curves clockwise to a point, through half a circle at most.
pub fn arc(radius: F64, to: Point) -> Text { "A{short(radius)},{short(radius)} 0 0 1 {to}" }

pub fn Canvas.arrowhead(edit self, tip: Point, bearing: F64, length: F64, tone: Tone) {
  @path(
    "M{tip} L{tip.polar(bearing + 163.0, length)} L{tip.polar(bearing - 163.0, length)} Z",
    :no_line,
    tone,
  )
}

// `position` is on the baseline.
pub fn Canvas.text(edit self, position: Point, words: Str, style: Style) {
  weight = if style.face == :bold { "bold" } else { "normal" }
  slant = if style.face == :italic { "italic" } else { "normal" }
  place = "translate({position}) rotate({short(style.turn)})"
  @parts.push("""
    <text transform="{place}" font-size="{short(style.size)}" font-weight="{weight}" font-style="{slant}" text-anchor="{style.anchor.name}" fill="{@color(style.tone)}">{words}</text>

    """)
}

// Centers capitals and digits on a point.
pub fn Canvas.label(edit self, center: Point, words: Str, style: Style) {
  @text(center.polar(style.turn + 180.0, half_capital_height(style.size)), words, Style {
    ..style,
    anchor: :middle,
  })
}

// Returns the baseline of the line that would come next.
pub fn Canvas.lines(edit self, start: Point, lines: [Text], style: Style) -> Point {
  var position = start
  for line in lines {
    @text(position, line, style)
    position.y += style.line_height()
  }

  position
}

pub fn Canvas.paragraph(edit self, start: Point, width: F64, words: Str, style: Style) -> Point {
  @lines(start, style.wrap(words, width), style)
}

pub fn Canvas.svg(self, title: Str) -> Html {
  """
    <svg xmlns="http://www.w3.org/2000/svg" width="210mm" height="297mm" viewBox="0 0 210 297" font-family="{typefaces}" stroke-linejoin="round" stroke-linecap="round" text-rendering="geometricPrecision">
    <title>{title}</title>
    <pattern id="hatching" width="0.9" height="0.9" patternUnits="userSpaceOnUse" patternTransform="rotate(45)"><rect width="0.18" height="0.9" fill="{@paper.dim}"/></pattern>
    <rect width="210" height="297" fill="{@paper.ground}"/>
    {@parts}</svg>

    """
}
