# No, You Have It

Printable logic puzzles in which nine polite cousins pass the last dumpling around. From each
cousin's habit of refusal and a few arrows on a blueprint, you work out with a pencil where everyone
sat, which way the plate went, and who ate it.

Build it with `stet build`, and then:

    tmp/main                                       # a new easy puzzle, in this folder
    tmp/main --grade hard --seed 12 --out puzzles  # the same puzzle every time
    tmp/main --grade medium --paper white          # saves ink

Each run saves two A4 sheets and prints their paths: `dumpling-GRADE-SEED.svg`, and
`dumpling-GRADE-SEED-answer.svg`, which also has a worked solution. Print them from a browser. It
exits with 2 for a wrong option, and with 1 if it can't save.

| Grade | Given | The hardest deduction needed |
|-|-|-|
| easy | 4 arrows, 2 names | Follow a seated cousin's habit, see whose habit fits an arrow, or rule out a pass that would leave someone out. |
| medium | 4 arrows, 1 name | Weigh habits against the passes still open where no arrow is drawn, or see that two cousins share two chairs. |
| hard | 3 arrows, 1 name | Find what holds for each of a chair's two or three possible sitters, or a cousin's two or three possible chairs. |

## How sure it is
**Proved**
- In every seating, each habit's meaning is true of exactly one chair, and that's the chair that the
  program uses. That the printed English has that meaning is only tested.
- The program says that a seating fits just when the plate, passed by habit from chair 1, reaches
  everyone exactly once, the ninth cousin's habit points at someone who has declined, and the given
  arrows and names are right.

**Checked on every run,** before anything is saved
- The answer fits, and no other seating does. The search for another is proved to miss none.
- The deductions of the puzzle's grade solve it, and the easier ones alone don't.

**Only tested**
- That no deduction crosses out something true, and that the worked solution says what its steps do.
- That a puzzle is found for every seed. A thousand of each grade took under 0.2 s apiece.
- That the sheets show the puzzle and its answer faithfully. test/solve_from_sheet.py reads the
  English and the arrows from the saved SVG, tries every seating, and compares the answer sheet.
- That the marginal notes have no names, figures or directions, and that the lettering fits.

## The code
The rules are in src/seating, habit, puzzle and uniqueness. The pencil solver is grid, marks,
prospects, deduction, working and explain. Puzzles are made by family, draft and incident. The rest
draws the sheets.
