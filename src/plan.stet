// The table as seen from above, with its chairs and the passes across it.
import ./canvas { Canvas, Point, Style, arc, at }
import ./family { chair_number }
import ./lettering { estimated_width, half_capital_height }
import ./patch { Patch }
import ./puzzle { Arrow, Route, first_chair, last_turn }
import ./seating { Chair, seats_going, shorter_side, table_size }

pub const scale = 20

const center = Point { x: 74.0, y: 103.0 }
const table_radius = 38.0
const bowl_circle = 32.5
const bowl_radius = 3.3
const seat_circle = 48.5
const seat_radius = 8.6

fn angle_of(chair: Chair) -> F64 { 360.0 * F64(chair) / F64(table_size) }

fn bowl(chair: Chair) -> Point { center.polar(angle_of(chair), bowl_circle) }

fn seat(chair: Chair) -> Point { center.polar(angle_of(chair), seat_circle) }

pub fn draw_table(edit canvas: Canvas) {
  canvas.circle(center, table_radius, :heavy, :pale)
  canvas.circle(center, table_radius - 0.8, :faint)
  for angle in [0.0, 90.0] {
    canvas.line(center.polar(angle, -1.5), center.polar(angle, 1.5), :faint)
  }

  for chair in 0..table_size { draw_chair(edit canvas, chair) }
  draw_start(edit canvas)
  draw_left_marker(edit canvas)
  canvas.text(at(12.0, 161.0), "PLAN", Style { size: 3.4, face: :bold })
  canvas.text(at(12.0, 164.6), "1:{scale}, in millimeters", Style { size: 2.3, tone: :dim })
}

fn draw_chair(edit canvas: Canvas, chair: Chair) {
  middle = seat(chair)
  outward = angle_of(chair)
  back = seat_radius + 2.0
  canvas.circle(middle, seat_radius, :plain, :pale)
  canvas.path(
    "M{middle.polar(outward - 72.0, back)} {arc(back, middle.polar(outward + 72.0, back))}",
    :heavy,
  )
  for spindle in -2..=2 {
    angle = outward + 32.0 * F64(spindle)
    canvas.line(middle.polar(angle, seat_radius), middle.polar(angle, back), :plain)
  }

  canvas.circle(bowl(chair), bowl_radius, :pencil, :ground)
  canvas.label(bowl(chair), "{chair_number(chair)}", Style { size: 3.8, face: :bold })
}

fn draw_start(edit canvas: Canvas) {
  place = bowl(first_chair)
  elbow = at(55.0, 49.0)
  tip = place.polar(place.bearing(elbow), bowl_radius + 0.9)
  canvas.circle(place, bowl_radius + 0.7, :pencil)
  canvas.path("M{elbow.moved(-33.0, 0.0)} L{elbow} L{tip}", :fine)
  canvas.arrowhead(tip, elbow.bearing(place), 1.8, :pencil)
  canvas.text(elbow.moved(-33.0, -1.0), "PLATE FIRST SET DOWN", Style { size: 2.6 })
}

fn draw_left_marker(edit canvas: Canvas) {
  radius = 62.0
  tip = center.polar(38.0, radius)
  canvas.path("M{center.polar(16.0, radius)} {arc(radius, tip)}", :plain)
  canvas.arrowhead(tip, 127.0, 2.4, :ink)
  canvas.label(center.polar(26.0, radius + 2.2), "TO THE LEFT", Style { size: 2.6, turn: 26.0 })
}

// This keeps a name's tails and accents inside the ring that the eater's chair has.
const name_room = 14.4

pub fn write_name(edit canvas: Canvas, chair: Chair, name: Str) {
  canvas.label(seat(chair), name, Style { size: 3.4, tone: :pencil }.for_name(name, name_room))
}

pub fn draw_measured_arrows(edit canvas: Canvas, arrows: [Arrow]) {
  for arrow in arrows { draw_arrow(edit canvas, arrow) }
  for measure in place_measures(arrows) {
    canvas.label(measure.center, measure.words, measure.style)
  }
}

// Draws every pass with its number, and the one to `refused` that the ninth cousin didn't make.
pub fn draw_route(edit canvas: Canvas, route: Route, refused: Chair) {
  arrows = List.filled_by(last_turn, turn => Arrow { from: route[turn], to: route[turn + 1] })
  unmade = Curve(route[last_turn], refused)
  draw_unmade_pass(edit canvas, unmade)
  for arrow in arrows { draw_arrow(edit canvas, arrow) }
  for turn, spot in place_numbers(arrows, unmade) {
    canvas.circle(spot, number_radius, :pass, :pale)
    canvas.label(spot, "{turn + 1}", Style { size: 2.6, tone: :red, face: :bold })
  }

  canvas.circle(seat(route[last_turn]), seat_radius - 0.7, :pass)
  canvas.label(seat(route[last_turn]).moved(0.0, 4.0), "ATE IT", Style {
    size: 2.3,
    tone: :red,
    face: :bold,
  })
}

// The unmade pass is curved, since a real one may have come the other way between the same chairs.
data Curve { tail: Point, bend: Point, tip: Point }

fn Curve.new(from: Chair, to: Chair) -> Curve {
  middle = halfway(bowl(from), bowl(to))
  bend = middle.polar(middle.bearing(center), 6.0)
  Curve {
    tail: bowl(from).polar(bowl(from).bearing(bend), bowl_radius + 0.9),
    bend,
    tip: bowl(to).polar(bowl(to).bearing(bend), bowl_radius + 0.9),
  }
}

// Three straight pieces keep close to it.
fn Curve.patches(self) -> List<Patch> {
  corners = [@tail, halfway(@tail, @bend), halfway(@bend, @tip), @tip]
  List.filled_by(3, piece => Patch { from: corners[piece], to: corners[piece + 1], radius: 0.5 })
}

fn draw_unmade_pass(edit canvas: Canvas, curve: Curve) {
  Curve { tail, bend, tip } = curve
  canvas.path("M{tail} Q{bend} {tip}", :unmade_pass)
  canvas.arrowhead(tip, bend.bearing(tip), 2.2, :pencil)
}

fn halfway(a: Point, b: Point) -> Point { at((a.x + b.x) / 2.0, (a.y + b.y) / 2.0) }

fn bearing_of(arrow: Arrow) -> F64 { bowl(arrow.from).bearing(bowl(arrow.to)) }

fn length_of(arrow: Arrow) -> F64 { bowl(arrow.from).distance(bowl(arrow.to)) }

// The point on the arrow's line that's this far short of its tip.
fn short_of_tip(arrow: Arrow, distance: F64) -> Point {
  bowl(arrow.to).polar(bearing_of(arrow), -bowl_radius - 0.7 - distance)
}

fn draw_arrow(edit canvas: Canvas, arrow: Arrow) {
  tail = bowl(arrow.from).polar(bearing_of(arrow), bowl_radius + 0.9)
  canvas.line(tail, short_of_tip(arrow, 2.0), :pass)
  canvas.arrowhead(short_of_tip(arrow, 0.0), bearing_of(arrow), 3.0, :red)
}

// What a label on this arrow has to keep clear of: the bowls, every head and the other shafts.
// Those get a wider berth than their ink, so that the label isn't taken for one of theirs.
fn obstacles(own: Arrow, arrows: [Arrow]) -> List<Patch> {
  var all = List.filled_by(table_size, chair => Patch.round(bowl(chair), bowl_radius))
  all.push(Patch.round(bowl(first_chair), bowl_radius + 0.85))
  for arrow in arrows {
    // Two circles cover the head.
    all.push(Patch.round(short_of_tip(arrow, 2.6), 0.92))
    all.push(Patch.round(short_of_tip(arrow, 1.4), 0.5))
    if arrow != own {
      all.push(Patch { from: bowl(arrow.from), to: bowl(arrow.to), radius: 0.75 })
    }
  }

  all
}

// The places for a label: along the arrow from its middle, and clear of its bowls.
fn spots_on(arrow: Arrow) -> List<Point> {
  middle = halfway(bowl(arrow.from), bowl(arrow.to))
  var spots: List<Point> = [middle], along = 0.5
  while along <= length_of(arrow) / 2.0 - 6.0 {
    spots.extend([middle.polar(bearing_of(arrow), -along), middle.polar(bearing_of(arrow), along)])
    along += 0.5
  }

  spots
}

// The shortest arrows have the fewest places for a label, so they choose first.
fn choosing_order(arrows: [Arrow]) -> List<Int> {
  List.filled_by(arrows.size, index => index).sorted_by(index => spots_on(arrows[index]).size)
}

// A label goes to the first place that has this much room, or else to the one with the most.
const ample_room = 2.5

// The least bare paper around a label's patches, as far as that's wanted.
fn room(patches: [Patch], others: [Patch]) -> F64 {
  var least = ample_room
  for patch in patches {
    for other in others { least = min(least, patch.gap(other)) }
  }

  least
}

const number_radius = 1.9

fn number_patch(spot: Point) -> Patch { Patch.round(spot, number_radius + 0.25) }

// Where each arrow's number goes. It keeps off the unmade pass too, if it can still clear the rest.
fn place_numbers(arrows: [Arrow], unmade: Curve) -> List<Point> {
  var spots = List.filled(arrows.size, center), placed = List<Patch>()
  dotted = unmade.patches()
  for index in choosing_order(arrows) {
    var others = obstacles(arrows[index], arrows)
    others.extend(placed)
    best = spots_on(arrows[index]).max_by(spot => {
      clear = room([number_patch(spot)], others)
      (min(clear, 0.5), min(clear, room([number_patch(spot)], dotted)))
    })

    spots[index] = best else panic("an arrow has a middle")
    placed.push(number_patch(spots[index]))
  }

  spots
}

data Measure { arrow: Arrow, center: Point, words: Text, style: Style }

fn Measure.patch(self) -> Patch {
  // A count of seats is bold, but it's in capitals, which even the regular estimate covers.
  reach = estimated_width(@words, :regular, @style.size) / 2.0
  Patch {
    from: @center.polar(@style.turn - 90.0, reach),
    to: @center.polar(@style.turn + 90.0, reach),
    radius: half_capital_height(@style.size),
  }
}

// Each arrow is measured twice: in seats on one side, and from bowl to bowl on the other. The seats
// are above it if `upward` is 1, and below it if that's -1.
fn measures_at(arrow: Arrow, spot: Point, upward: F64) -> [Measure; 2] {
  side = shorter_side(arrow.from, arrow.to)

  // The lettering lies along the arrow, and is never upside down.
  bearing = bearing_of(arrow)
  turn = if bearing < 0.0 { bearing + 90.0 } else { bearing - 90.0 }
  seats = Measure {
    arrow,
    center: spot.polar(turn, 2.1 * upward),
    words: "{seats_going(side, arrow.from, arrow.to)} {side.name.upper_ascii()}",
    style: Style { size: 2.4, tone: :red, face: :bold, turn },
  }

  length = Measure {
    arrow,
    center: spot.polar(turn, -1.6 * upward),
    words: (length_of(arrow) * F64(scale)).to_fixed(0),
    style: Style { size: 2.0, tone: :pencil, turn },
  }

  [seats, length]
}

fn place_measures(arrows: [Arrow]) -> List<Measure> {
  var placed = List<Measure>()
  for index in choosing_order(arrows) {
    arrow = arrows[index]
    others = obstacles(arrow, arrows) + placed.map(measure => measure.patch())
    choices = [1.0, -1.0].flat_map(upward => {
      spots_on(arrow).map(spot => measures_at(arrow, spot, upward))
    })

    best = choices.max_by(pair => room([pair[0].patch(), pair[1].patch()], others))
    placed.extend(best else panic("an arrow has a middle"))
  }

  placed
}
