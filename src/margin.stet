// The draftsman's notes. A puzzle's never mention a cousin, a chair's number or a direction, so
// that nobody takes one for a clue.
import random
import ./canvas { Canvas, Point, Style }
import ./family { Family }
import ./frame { Sheet }

const no_cousin_i = "There is no cousin I. It would be taken for a figure, and it seemed immodest."

// This takes its place in a family that has one.
const spare_note = "Any resemblance to actual cousins is intended."

const puzzle_notes = [
  "The draftsman was not offered any.",
  "All nine stated that they were full. This has not been verified.",
  "Teapot omitted for clarity.",
  no_cousin_i,
  "Chairs are drawn pushed in. They were not.",
  "Dumpling shown warm. Allow for cooling at each pass.",
  "Cutting it into nine was proposed, and thought rude.",
  "Arrows measured from bowl to bowl. Hesitation not included.",
  "A coin toss was proposed, but somebody might have won.",
  "Grandmother observed from the doorway and is not to scale.",
  "A second batch was mentioned. No evidence of it was found on site.",
  "The dog is beneath the table and outside the scope of this drawing.",
  "Insistence was within the usual tolerances.",
  "Chopsticks were raised on several occasions, but only to gesture.",
  "Soy sauce stain is existing, and is to remain.",
  "The same thing happened last year with an orange.",
  "Do not scale from the dumpling. It looked larger at the time.",
  "Everyone had eaten a big lunch, apparently.",
  "Elbows not shown.",
  "The section is inferred. Nobody would be the one to cut it.",
  "Longing glances are omitted, as they obscured the table.",
  "The plate is load-bearing.",
]

const answer_notes = [
  "It was cold by then.",
  "Eight people said that they were glad.",
  "It was reported to be the best of the batch. This was tactless.",
  "The question of who washes the plate is the subject of a separate drawing.",
  "A further dumpling was later found under a cabbage leaf. Work has been suspended.",
  "No further action is proposed.",
  "Half was offered back, too late to be measured.",
  "The draftsman had a sandwich at home.",
  "Demolition took about four seconds.",
  "The bill arrived shortly afterward. See sheets 3 to 40.",
  "The site has been left clean and level.",
  "Fruit was then brought out, in ten pieces.",
  "Everyone has been told that they look thin.",
  "The dog has asked for a review.",
]

const style = Style { size: 2.6, tone: :dim, face: :italic }

// The spaces in the corners of the plan.
table Corner  | start: Point                 | width: F64 {
  upper_right | Point { x: 116.0, y: 40.0 }  | 40.0
  lower_left  | Point { x: 12.0, y: 143.5 }  | 31.0
  lower_right | Point { x: 105.0, y: 151.0 } | 31.0
}

pub fn draw_notes(edit canvas: Canvas, sheet: Sheet, seed: u64, family: Family) {
  var rng = random.stream(seed, sheet.number)
  notes = match sheet {
    :puzzle => rng.sample(puzzle_notes, Corner.all.size)
    :answer => rng.sample(answer_notes, Corner.all.size)
  }

  for index, corner in Corner.all {
    is_untrue = notes[index] == no_cousin_i and family.count_initial('I') > 0
    note = if is_untrue { spare_note } else { notes[index] }
    _ = canvas.paragraph(corner.start, corner.width, note, style)
  }
}
