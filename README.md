# No, You Have It

Printable logic puzzles in which nine polite cousins pass the last dumpling around. From each
cousin's habit of refusal and a few arrows on a blueprint, you work out with a pencil where everyone
sat, which way the plate went, and who ate it.

Build it with `stet build`, and then:

    tmp/main                                       # a new easy puzzle, in this folder
    tmp/main --grade hard --seed 12 --out puzzles  # the same puzzle every time
    tmp/main --grade medium --paper white          # saves ink
    tmp/main --book easy:3,medium:2,hard:1         # six puzzles, with hints

For one puzzle, it saves two A4 sheets and prints their paths: `dumpling-GRADE-SEED.svg`, and
`dumpling-GRADE-SEED-answer.svg`, which also has a worked solution. Print them from a browser. It
exits with 2 for a wrong option.

A run replaces files of the same name. If it can't save one of its files, it exits with 1, names that
file and prints no paths, and it leaves the earlier files as they were, and no new file. That isn't
promised of a run that's killed or loses power. One of those may leave some of its files missing, and
spare ones with `.new-` or `.old-` in their names. Run it again, and delete the spare ones.

| Grade | Given | The hardest deduction needed |
|-|-|-|
| easy | 4 arrows, 2 names | Follow a seated cousin's habit, see whose habit fits an arrow, or rule out a pass that would leave someone out. |
| medium | 4 arrows, 1 name | Weigh habits against the passes still open where no arrow is drawn, or see that two cousins share two chairs. |
| hard | 3 arrows, 1 name | Find what holds for each of a chair's two or three possible sitters, or a cousin's two or three possible chairs. |

No habit, read with only the names on the plan, is bound to point at chair 1, since that would show at
a glance who ate it. That's the only shortcut that's ruled out. The eater's habit may still turn out to
point at chair 1, and any other quick way to the eater is a fair deduction.

## Books
`--book` takes the place of `--grade`, and makes up to 50 puzzles in the order given. The first
drawing number is the seed, and each next is one more. It saves three files and prints their paths.
Each prints from a browser in one job.

| File | Its pages |
|-|-|
| `dumpling-book-SEED.html` | One that teaches the grids and the deductions, and then the puzzles. |
| `dumpling-book-SEED-hints.html` | For each puzzle, a page of nudges, which say what to try and where. Then the reasons, which argue each step in full. The steps are numbered as on the answer. |
| `dumpling-book-SEED-answers.html` | The answer sheets. |

## Your own cousins
`--cousins` takes nine people, in any order, each as a name, `he` or `she`, and an age. It works for
one puzzle or a book.

    tmp/main --cousins Priya:she:41,Tom:he:9,Zoë:she:12,Alexander:he:38,Mina:she:15,Rafael:he:22,Wen:she:30,Oscar:he:7,Charlotte:she:19

A name has 2 to 9 letters, from A to Z or the accented letters of Latin-1, and is printed as typed. A
letter and an accent after it, as in pasted text, count as the one accented letter. An age is a whole
number from 1 to 99. No two may have the same name or the same age, since the habits go by both, so
give one of a pair of twins the nearest age that's free. For a list that can't be used, it says what's
wrong, saves nothing and exits with 2.

A grade and drawing number give the same puzzle as without the option, with your eldest in place of
its eldest, and so on down. Who is whose brother or sister is still made up.

## How sure it is
**Proved**
- However the cousins sit, each habit points at exactly one chair, and the program uses that chair.
- The program says that a seating fits just when the plate, passed by habit from chair 1, reaches
  everyone exactly once, the ninth cousin's habit points at someone who has declined, and the given
  arrows and names are right.
- No habit is bound to point at chair 1: for each, there's a seating with the plan's names in which it
  points elsewhere. The check that passes a puzzle over for this finds just the ones that have such a
  habit.
- Nothing true is ever crossed out of the grids: not by the marks that they start with, by a
  deduction, or by ringing the last cell in a row or a column. So when each grid has nine cells left,
  those are the answer's seats and passes.
- A worked solution crosses out nothing true, ends at the answer, and names no deduction that's
  harder than the puzzle's grade. That each step follows from the one before is only tested.
- A hard deduction never goes through more than three sitters or chairs.
- When a hint goes through a chair's possible sitters, or a cousin's possible chairs, it takes every
  one that's still open, and no other. If the grids are right so far, the case that really happened
  rules out nothing true. That a hint starts from the right grids, and the right chair or cousin, is
  only tested.
- Each kind of deduction has the same grade on the teaching page as it has in grading a puzzle.
- A book has 1 to 50 puzzles, numbered up from the seed. Numbering fails just when it would pass the
  largest seed.
- All nine of your cousins are kept, eldest first, and no two have the same age or exactly the same
  name. Nine are refused only if two share an age or a name, counting Tom and TOM as one name. That
  Tom and TOM are in fact refused is only tested, and so is that a name is the same however its accents
  were typed.
- Your cousins take the made-up ones' places, eldest for eldest, with their own names, pronouns and
  ages. The puzzle, its answer and who is whose sibling stay as they were.

The proofs are about the puzzle as the program holds it. Reading a book's plan or a list of cousins
from what you type is only tested. So is all that's worded or drawn, such as whether a habit's English
means what the program does, and whether the sheets show your names and ages. The proofs don't show
that a run finishes, or that a deduction finds all that it could.

**Checked on every run,** before anything is saved
- The answer fits, and no other seating does. The search for another is proved to miss none.
- The deductions of the puzzle's grade solve it. In a medium or hard puzzle, the easier ones alone
  leave at least 30 cells to cross out.

**Only tested**
- That a puzzle is found for every seed. A thousand of each grade took under 0.3 s apiece.
- That the puzzle's marginal notes have no names, figures or directions, and that the lettering fits.
- That Chromium prints each sheet on one A4 page, alone or in a book of 50. No other browser has been
  tried.
- That sheets and books land in the named folder, even if it's reached through a link.
- That a run saves all of its files or none. Each of its calls to a simulated disk is made to fail in
  turn. A real disk is tried with a limit on size, and a folder, a pipe or a link in each file's place.
- That the sheets show the puzzle and its answer faithfully, that the hints are true and a nudge
  gives nothing away, and that the program's deductions are the ones in the table above. These
  scripts in test/ read the saved files, and share no code with the program. They need python3.

| Script | Seeds of each grade | What it checks |
|-|-|-|
| solve_from_sheet.py | 10 | By the printed notes, habits and arrows, just one seating fits. The answer's plan and words show it, and the puzzle's plan doesn't name its eater. |
| check_the_clues.py | 25 | Each ring, cross and measurement agrees with the plan. The family follows NOTES.md, and no extra name is given. No printed habit is bound to point at chair 1. |
| check_the_lettering.py | 44 | No words touch each other or the border, and no name touches its chair's edge or the eater's ring. A label on the table touches no bowl or red arrow, except that a pass's number sits on its own arrow. |
| grade_from_sheet.py | 20 | A second pencil solver finds the same answer and grade, and is stuck with 30 cells or more at the easier ones. |
| follow_the_working.py | 40 | Each step's words follow from the reader's grids for the reason given, its stars and gains are right, and the last leaves the answer. |
| check_the_book.py | 20 | The hints have the answer's steps, numbers and stars, and no step is split. A nudge has a taught name, and chairs or cousins but not both. The new pages' words are no smaller than the habits, and touch neither each other nor the border. In a book of 50, each puzzle and answer is as it's drawn alone. |
| follow_the_reasons.py | 40 | Each sentence of the reasons is true of the reader's grids, and each open case has its line. A step crosses out just what its words rule out, and leaves the grids as the answer's step does. |
| seat_my_cousins.py | 8 | For seven lists of cousins, a book has the same drawings, habits, steps and reasons as without them, with their names, ages and pronouns. |
| fit_my_cousins.py | 10 | For the same lists, which have the widest and the tallest names there can be, no words touch each other, or leave their chair, row, box or column. |

The teaching page's examples were checked only by reading them.

To try other seeds, such as 100 to 199, run one in an empty folder with the built program's path in
PROGRAM, and the arguments `100 200`.

## The code
The rules are in src/seating, habit, puzzle and uniqueness. The pencil solver is grid, marks,
prospects, deduction, working and explain, and story has the terms for its proofs. Puzzles are made
by family, draft, spoiler and incident, and cousins reads your own list. A book is planned by contents
and put together by book, and its hints are worded by kind, nudge, open_cases, argument and reasons.
Only saving touches the disk. The rest draws and binds the sheets.
