// The table as seen from above, with its chairs and the passes across it.
import ./canvas { Canvas, Point, Style, arc, at }
import ./family { chair_number }
import ./puzzle { Arrow, Route, first_chair, last_turn }
import ./seating { Chair, seats_going, shorter_side, table_size }

pub const scale = 20

const center = Point { x: 74.0, y: 103.0 }
const table_radius = 38.0
const bowl_circle = 32.5
const bowl_radius = 3.3
const seat_circle = 48.5
const seat_radius = 8.6

fn angle_of(chair: Chair) -> F64 { 360.0 * F64(chair) / F64(table_size) }

fn bowl(chair: Chair) -> Point { center.polar(angle_of(chair), bowl_circle) }

fn seat(chair: Chair) -> Point { center.polar(angle_of(chair), seat_circle) }

pub fn draw_table(edit canvas: Canvas) {
  canvas.circle(center, table_radius, :heavy, :pale)
  canvas.circle(center, table_radius - 0.8, :faint)
  for angle in [0.0, 90.0] {
    canvas.line(center.polar(angle, -1.5), center.polar(angle, 1.5), :faint)
  }

  for chair in 0..table_size { draw_chair(edit canvas, chair) }
  draw_start(edit canvas)
  draw_left_marker(edit canvas)
  canvas.text(at(12.0, 161.0), "PLAN", Style { size: 3.4, face: :bold })
  canvas.text(at(12.0, 164.6), "1:{scale}, in millimeters", Style { size: 2.3, tone: :dim })
}

fn draw_chair(edit canvas: Canvas, chair: Chair) {
  middle = seat(chair)
  outward = angle_of(chair)
  back = seat_radius + 2.0
  canvas.circle(middle, seat_radius, :plain, :pale)
  canvas.path(
    "M{middle.polar(outward - 72.0, back)} {arc(back, middle.polar(outward + 72.0, back))}",
    :heavy,
  )
  for spindle in -2..=2 {
    angle = outward + 32.0 * F64(spindle)
    canvas.line(middle.polar(angle, seat_radius), middle.polar(angle, back), :plain)
  }

  canvas.circle(bowl(chair), bowl_radius, :pencil, :ground)
  canvas.label(bowl(chair), "{chair_number(chair)}", Style { size: 3.8, face: :bold })
}

fn draw_start(edit canvas: Canvas) {
  place = bowl(first_chair)
  elbow = at(55.0, 49.0)
  tip = place.polar(place.bearing(elbow), bowl_radius + 0.9)
  canvas.circle(place, bowl_radius + 0.7, :pencil)
  canvas.path("M{elbow.moved(-33.0, 0.0)} L{elbow} L{tip}", :fine)
  canvas.arrowhead(tip, elbow.bearing(place), 1.8, :pencil)
  canvas.text(elbow.moved(-33.0, -1.0), "PLATE FIRST SET DOWN", Style { size: 2.6 })
}

fn draw_left_marker(edit canvas: Canvas) {
  radius = 62.0
  tip = center.polar(38.0, radius)
  canvas.path("M{center.polar(16.0, radius)} {arc(radius, tip)}", :plain)
  canvas.arrowhead(tip, 127.0, 2.4, :ink)
  canvas.label(center.polar(26.0, radius + 2.2), "TO THE LEFT", Style { size: 2.6, turn: 26.0 })
}

pub fn write_name(edit canvas: Canvas, chair: Chair, name: Str) {
  canvas.label(seat(chair), name, Style { size: 3.4, tone: :pencil, face: :bold })
}

// Each arrow is measured twice: in seats, and from bowl to bowl.
pub fn draw_measured_arrows(edit canvas: Canvas, arrows: [Arrow]) {
  spots = label_spots(arrows, 5.0)
  for index, arrow in arrows {
    side = shorter_side(arrow.from, arrow.to)
    seats = "{seats_going(side, arrow.from, arrow.to)} {side.name.upper_ascii()}"
    length = (bowl(arrow.from).distance(bowl(arrow.to)) * F64(scale)).to_fixed(0)

    // The lettering lies along the arrow, and is never upside down.
    bearing = bowl(arrow.from).bearing(bowl(arrow.to))
    turn = if bearing < 0.0 { bearing + 90.0 } else { bearing - 90.0 }
    draw_arrow(edit canvas, arrow)
    canvas.label(spots[index].polar(turn, 2.1), seats, Style {
      size: 2.4,
      tone: :red,
      face: :bold,
      turn,
    })

    canvas.label(spots[index].polar(turn, -1.8), length, Style { size: 2.0, tone: :pencil, turn })
  }
}

// Draws every pass with its number, and the one to `refused` that the ninth cousin didn't make.
pub fn draw_route(edit canvas: Canvas, route: Route, refused: Chair) {
  arrows = List.filled_by(last_turn, turn => Arrow { from: route[turn], to: route[turn + 1] })
  draw_unmade_pass(edit canvas, route[last_turn], refused)
  for arrow in arrows { draw_arrow(edit canvas, arrow) }
  for turn, spot in label_spots(arrows, 4.8) {
    canvas.circle(spot, 1.9, :pass, :pale)
    canvas.label(spot, "{turn + 1}", Style { size: 2.6, tone: :red, face: :bold })
  }

  canvas.circle(seat(route[last_turn]), seat_radius - 0.7, :pass)
  canvas.label(seat(route[last_turn]).moved(0.0, 4.0), "ATE IT", Style {
    size: 2.3,
    tone: :red,
    face: :bold,
  })
}

// It's curved, since a real pass may have come the other way between the same two chairs.
fn draw_unmade_pass(edit canvas: Canvas, from: Chair, to: Chair) {
  bearing = bowl(from).bearing(bowl(to))
  middle = bowl(from).polar(bearing, bowl(from).distance(bowl(to)) / 2.0)
  bend = middle.polar(middle.bearing(center), 6.0)
  tail = bowl(from).polar(bowl(from).bearing(bend), bowl_radius + 0.9)
  tip = bowl(to).polar(bowl(to).bearing(bend), bowl_radius + 0.9)
  canvas.path("M{tail} Q{bend} {tip}", :unmade_pass)
  canvas.arrowhead(tip, bend.bearing(tip), 2.2, :pencil)
}

fn draw_arrow(edit canvas: Canvas, arrow: Arrow) {
  bearing = bowl(arrow.from).bearing(bowl(arrow.to))
  tail = bowl(arrow.from).polar(bearing, bowl_radius + 0.9)
  tip = bowl(arrow.to).polar(bearing, -bowl_radius - 0.7)
  canvas.line(tail, tip.polar(bearing, -2.0), :pass)
  canvas.arrowhead(tip, bearing, 3.0, :red)
}

// For each arrow, the place along it where a label is clearest of the other arrows and labels.
// A label reaches this far each way.
fn label_spots(arrows: [Arrow], reach: F64) -> List<Point> {
  var spots = List<Point>()
  for arrow in arrows {
    bearing = bowl(arrow.from).bearing(bowl(arrow.to))
    var obstacles = arrows.filter(other => other != arrow).flat_map(other => points_on(other, 0.0))
    obstacles.extend(spots)
    spot = points_on(arrow, reach + 5.0).max_by(point => {
      ends = [point.polar(bearing, -reach), point, point.polar(bearing, reach)]
      clearance(ends, obstacles) - 0.05 * point.distance(center)
    })

    spots.push(spot else panic("every arrow is long enough for its label"))
  }

  spots
}

// Points a millimeter apart along the arrow, which keep this far from the centers of its bowls.
fn points_on(arrow: Arrow, margin: F64) -> List<Point> {
  from = bowl(arrow.from)
  to = bowl(arrow.to)
  var points = List<Point>(), along = margin
  while along <= from.distance(to) - margin {
    points.push(from.polar(from.bearing(to), along))
    along += 1.0
  }

  points
}

// Beyond a few millimeters, more room makes no difference.
fn clearance(points: [Point], obstacles: [Point]) -> F64 {
  var nearest = 7.0
  for point in points {
    for obstacle in obstacles { nearest = min(nearest, point.distance(obstacle)) }
  }

  nearest
}

test "labels keep away from where two arrows cross" {
  arrows = [Arrow { from: 0, to: 4 }, Arrow { from: 2, to: 7 }]
  spots = label_spots(arrows, 5.0)
  expect clearance(spots[..1], points_on(arrows[1], 0.0)) > 6.0
  expect clearance(spots[1..], points_on(arrows[0], 0.0)) > 6.0
}

test "every arrow has room for a label, and is measured the shorter way round" {
  to = each(1..table_size)
  var canvas = Canvas(:blue)
  draw_measured_arrows(edit canvas, [Arrow { from: 0, to }])
  expect canvas.svg("").contains(if to <= 4 { ">{to} LEFT<" } else { ">{9 - to} RIGHT<" })
}
