// The section through the dumpling. It has no bearing on the puzzle.
import random
import ./canvas { Canvas, Point, Style, at }
import ./frame { Sheet }

// The middle of the dumpling's underside.
const base = Point { x: 165.0, y: 87.0 }

const fillings = [
  "pork and chive",
  "shrimp and ginger",
  "lamb and cumin",
  "cabbage and mushroom",
  "potato and onion",
  "pork and fennel",
  "egg and leek",
  "pumpkin and pepper",
]

// Its sizes are in millimeters, and it's drawn at its full size.
type Dumpling { filling: Text, pleats: Int, width: Int, height: Int, grain: u64 }

fn Dumpling.new(seed: u64) -> Dumpling {
  var rng = random.new(seed)
  Dumpling {
    filling: fillings[rng.below(fillings.size)],
    pleats: rng.between(14, 22),
    width: rng.between(35, 42),
    height: rng.between(26, 31),
    grain: rng.next(),
  }
}

// The answer shows only where the dumpling was.
pub fn draw_section(edit canvas: Canvas, sheet: Sheet, seed: u64) {
  dumpling = Dumpling(seed)
  draw_plate(edit canvas)
  remark = match sheet {
    :puzzle => {
      draw_cut(edit canvas, dumpling)
      "1:1, {dumpling.pleats} pleats, {dumpling.filling}, as offered"
    }
    :answer => {
      canvas.path(dumpling.wrapper(), :hidden)
      draw_vinegar(edit canvas, dumpling)
      "1:1, {dumpling.filling}, formerly"
    }
  }

  draw_key_plan(edit canvas, dumpling, sheet)
  draw_dimensions(edit canvas, dumpling)
  canvas.line(dumpling.point(0.0, 1.0).moved(0.0, -2.5), base.moved(0.0, 4.0), :center)
  canvas.text(at(140.0, 99.0), "SECTION A–A", Style { size: 3.0, face: :bold })
  canvas.text(at(140.0, 102.3), remark, Style { size: 2.3, tone: :dim })
}

// `across` runs from -1 to 1, and `up` from 0 to 1.
fn Dumpling.point(self, across: F64, up: F64) -> Point {
  base.moved(across * F64(@width) / 2.0, -up * F64(@height))
}

// A closed outline that's the same on both sides. `half` is its right side from the bottom up: a
// point, and then three for each curve.
fn Dumpling.outline(self, half: [(F64, F64)]) -> Text {
  right = half.map(((across, up)) => "{@point(across, up)}")
  left = half.reversed().map(((across, up)) => "{@point(-across, up)}")
  "M{right[0]} C{right[1..].join(" ")} L{left[0]} C{left[1..].join(" ")} Z"
}

fn Dumpling.wrapper(self) -> Text {
  @outline([
    (0.55, 0.0),
    (0.88, 0.0),
    (1.0, 0.1),
    (1.0, 0.27),
    (1.0, 0.58),
    (0.42, 0.7),
    (0.2, 0.84),
    (0.14, 0.89),
    (0.3, 0.95),
    (0.22, 0.99),
    (0.16, 1.02),
    (0.08, 0.99),
    (0.0, 0.94),
  ])
}

fn Dumpling.cavity(self) -> Text {
  @outline([
    (0.55, 0.07),
    (0.8, 0.07),
    (0.9, 0.13),
    (0.9, 0.27),
    (0.9, 0.53),
    (0.35, 0.62),
    (0.0, 0.78),
  ])
}

fn draw_plate(edit canvas: Canvas) {
  rim = base.moved(-25.0, -3.0)
  canvas.path(
    "M{rim} q4,3 10,3 h30 q6,0 10,-3 v1 q-4,3.2 -10,3.2 v1 h-2 v-1 h-26 v1 h-2 v-1 q-6,0 -10,-3.2 Z",
    :plain,
    :dim,
  )
}

fn draw_cut(edit canvas: Canvas, dumpling: Dumpling) {
  canvas.path(dumpling.wrapper(), :heavy, :hatched)
  canvas.path(dumpling.cavity(), :plain, :ground)
  draw_filling(edit canvas, dumpling)
  for side in [-1.0, 1.0] {
    canvas.line(dumpling.point(0.74 * side, 0.2), dumpling.point(0.86 * side, 0.2), :fine)
    canvas.line(dumpling.point(0.74 * side, 0.16), dumpling.point(0.81 * side, 0.16), :fine)
    canvas.path("M{dumpling.point(0.14 * side, 1.08)} q-1.6,-2 0,-4 t0,-4", :fine)
  }

  draw_leader(edit canvas, dumpling.point(-0.5, 0.66), at(148.0, 61.0), "wrapper")
  draw_leader(edit canvas, dumpling.point(-0.79, 0.16), at(141.5, 67.0), "broth")
}

// The filling is drawn the way that concrete is: as stones and sand.
fn draw_filling(edit canvas: Canvas, dumpling: Dumpling) {
  var rng = random.new(dumpling.grain), placed = List<Point>()
  canvas.path(dumpling.outline([(0.3, 0.07), (0.85, 0.07), (0.85, 0.58), (0.0, 0.58)]), :plain)
  for _ in 0..600 {
    across = rng.float() * 2.0 - 1.0
    up = rng.float() * 2.0 - 1.0
    spot = dumpling.point(0.6 * across, 0.31 + 0.21 * up)
    if across.hypot(up) > 1.0 or placed.any(other => other.distance(spot) < 1.8) { continue }
    placed.push(spot)
    turn = rng.float() * 120.0
    match rng.below(3) {
      0 => canvas.path(
        "M{spot.polar(turn, 0.8)} L{spot.polar(turn + 130.0, 0.8)} L{spot.polar(turn + 230.0, 0.8)} Z",
        :fine,
      )
      1 => canvas.circle(spot, 0.55, :fine)
      else => canvas.circle(spot, 0.2, :no_line, :ink)
    }
  }
}

fn draw_vinegar(edit canvas: Canvas, dumpling: Dumpling) {
  canvas.path("M{dumpling.point(-0.45, 0.0)} q2.5,-1.6 5,0 Z", :plain, :accent)
  draw_leader(edit canvas, dumpling.point(-0.33, 0.03), at(145.0, 64.0), "vinegar")
}

fn draw_leader(edit canvas: Canvas, from: Point, to: Point, words: Str) {
  canvas.circle(from, 0.35, :no_line, :ink)
  canvas.line(from, to, :fine)
  canvas.label(to.moved(0.0, -1.7), words, Style { size: 2.4, face: :italic })
}

// The dumpling from above, with the line of the cut.
fn draw_key_plan(edit canvas: Canvas, dumpling: Dumpling, sheet: Sheet) {
  middle = at(185.5, 45.0)
  canvas.circle(middle, 7.5, :plain)
  canvas.circle(middle, 5.6, if sheet == :puzzle { :plain } else { :hidden })
  if sheet == :puzzle {
    for pleat in 0..dumpling.pleats {
      angle = 360.0 * F64(pleat) / F64(dumpling.pleats)
      canvas.path(
        "M{middle.polar(angle, 1.0)} Q{middle.polar(angle, 3.2)} {middle.polar(angle + 28.0, 4.9)}",
        :fine,
      )
    }
  }

  canvas.line(middle.moved(-10.5, 0.0), middle.moved(10.5, 0.0), :center)
  for side in [-10.5, 10.5] {
    canvas.line(middle.moved(side, 0.0), middle.moved(side, -2.0), :plain)
    canvas.arrowhead(middle.moved(side, -3.6), 0.0, 2.0, :ink)
    canvas.label(middle.moved(side, -5.4), "A", Style { size: 2.6, face: :bold })
  }
}

fn draw_dimensions(edit canvas: Canvas, dumpling: Dumpling) {
  left = dumpling.point(-1.0, 0.0).moved(0.0, 7.0)
  right = dumpling.point(1.0, 0.0).moved(0.0, 7.0)
  for end in [left, right] {
    canvas.line(end.moved(0.0, -5.5), end.moved(0.0, 1.0), :fine)
  }

  draw_dimension(edit canvas, left, right, dumpling.width)

  bottom = base.moved(30.0, 0.0)
  top = dumpling.point(0.0, 1.0).moved(30.0, 0.0)
  canvas.line(bottom.moved(-4.5, 0.0), bottom.moved(1.0, 0.0), :fine)
  canvas.line(top.moved(-24.0, 0.0), top.moved(1.0, 0.0), :fine)
  draw_dimension(edit canvas, bottom, top, dumpling.height)
}

fn draw_dimension(edit canvas: Canvas, from: Point, to: Point, length: Int) {
  bearing = from.bearing(to)
  turn = bearing - 90.0
  canvas.line(from, to, :fine)
  canvas.arrowhead(to, bearing, 1.8, :dim)
  canvas.arrowhead(from, bearing + 180.0, 1.8, :dim)
  middle = from.polar(bearing, from.distance(to) / 2.0)
  canvas.label(middle.polar(turn, 1.5), "{length}", Style { size: 2.4, turn })
}

test "both sheets show the same dumpling, before and after" (seed: u64) {
  var before = Canvas(:blue), after = Canvas(:blue)
  dumpling = Dumpling(seed)
  draw_section(edit before, :puzzle, seed)
  draw_section(edit after, :answer, seed)
  expect before.svg("").xml().contains("{dumpling.filling}, as offered")
  expect after.svg("").xml().contains("{dumpling.filling}, formerly")
  expect after.svg("").xml().contains(dumpling.wrapper())
    and not after.svg("").xml().contains(dumpling.cavity())
}
