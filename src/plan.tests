import random
import ./drawn { pieces }
import ./family { Family }
import ./lettering { exact_bold_width }

fn passes_of_some_route(edit rng: random.Rng) -> List<Arrow> {
  var route: Route = [first_chair, 1, 2, 3, 4, 5, 6, 7, 8]
  rng.shuffle(edit route[1..])
  List.filled_by(last_turn, turn => Arrow { from: route[turn], to: route[turn + 1] })
}

test "whichever passes are given, their measurements touch nothing" (seed: u64) {
  var rng = random.new(seed)
  passes = passes_of_some_route(edit rng)
  arrows = rng.sample(passes, each(3, 4))
  measures = place_measures(arrows)
  expect measures.size == 2 * arrows.size
  for index, measure in measures {
    earlier = measures[..index].map(other => other.patch())
    expect room([measure.patch()], obstacles(measure.arrow, arrows) + earlier) > 0.0
  }
}

test "whatever the route, the numbers of its passes touch nothing" (seed: u64) {
  var rng = random.new(seed)
  arrows = passes_of_some_route(edit rng)
  spots = place_numbers(arrows, Curve(arrows[last_turn - 1].to, arrows[rng.below(last_turn)].from))
  for turn, arrow in arrows {
    earlier = spots[..turn].map(spot => number_patch(spot))
    expect room([number_patch(spots[turn])], obstacles(arrow, arrows) + earlier) >= 0.5
  }
}

test "a number keeps off the unmade pass" {
  unmade = Curve(2, 7)
  [spot] = place_numbers([Arrow { from: 0, to: 4 }], unmade) else panic("there's one arrow")
  expect room([number_patch(spot)], unmade.patches()) == ample_room
}

test "labels keep away from where two arrows cross" {
  arrows = [Arrow { from: 0, to: 4 }, Arrow { from: 2, to: 7 }]
  for measure in place_measures(arrows) {
    other = arrows[if measure.arrow == arrows[0] { 1 } else { 0 }]
    line = Patch { from: bowl(other.from), to: bowl(other.to), radius: 0.0 }
    expect line.gap(Patch.round(measure.center, 0.0)) > 6.0
  }
}

test "every arrow has room for a label, and is measured the shorter way round" {
  to = each(1..table_size)
  var canvas = Canvas(:blue)
  draw_measured_arrows(edit canvas, [Arrow { from: 0, to }])
  expect canvas.svg("").xml().contains(if to <= 4 { ">{to} LEFT<" } else { ">{9 - to} RIGHT<" })
}

test "a count of seats has a patch as long as its bold lettering" {
  [seats, _] = measures_at(Arrow { from: 0, to: each(1..table_size) }, center, 1.0)
  patch = seats.patch()
  expect patch.from.distance(patch.to) >= exact_bold_width(seats.words, seats.style.size)
}

// The bare paper between a name, as it's drawn on this chair, and where the eater's ring would be.
fn gap_to_ring(name: Str, chair: Chair) -> F64 {
  var canvas = Canvas(:blue)
  write_name(edit canvas, chair, name)
  size = pieces(canvas.svg("").xml())[0].size

  // A tail or an accent reaches 0.57 of the size from the middle. The ring's inner edge is at 7.65.
  7.65 - (exact_bold_width(name, size) / 2.0).hypot(0.57 * size)
}

test "every made-up name stands clear of the eater's ring, on any chair" {
  var names = Set<Text>(), rng = random.new(1)
  for _ in 0..200 {
    names.extend(Family.draw(edit rng).people.map(person => copy person.name))
  }

  expect names.size == 72
  chair = each(0..table_size)
  expect names.keys().filter(name => gap_to_ring(name, chair) < 0.15) == []
}

test "any name of mine stands clear of the eater's ring" (seed: u64, chair: Chair) {
  var rng = random.new(seed)
  letters = "ABCDEFGHIJKLMNOPQRSTUVWXYZabcdefghijklmnopqrstuvwxyzÅÆÉÍØÞßæçëíøý".char_list()
  name = List.filled_by(rng.between(2, 9), _ => "{letters[rng.below(letters.size)]}").join("")
  expect gap_to_ring(name, chair) >= 0.15
}
