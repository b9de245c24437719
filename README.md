# No, You Have It

This program makes logic puzzles that you print and solve with a pencil. Nine polite cousins have
passed the last dumpling around a table, and the incident has been drawn up as a blueprint. Each cousin
has one habit of refusal, such as these:

> **Farah** passes three seats to her right.
>
> **Homer** passes to the elder of his two neighbors.

The plate starts at chair 1 and reaches everyone exactly once. The ninth cousin's habit would send it
to someone who has already declined, so the ninth cousin eats the dumpling. From the habits, and a few
arrows and names on the plan, you work out where everyone sat, which way the plate went, and who ate
it. Exactly one seating fits, and you never have to guess.

## Making and printing a puzzle
Build the program with `stet build`, and then run it:

    $ tmp/main --grade easy --seed 12 --out puzzles
    puzzles/dumpling-easy-12.svg
    puzzles/dumpling-easy-12-answer.svg

It saves two sheets and prints their paths. The first is the puzzle, which has Farah and Homer in it.
The second is the answer, with a worked solution. Open each in a browser, and print it on A4, which is
the only size.

The lettering fits only where Helvetica, Arial or Liberation Sans is installed. In DejaVu Sans, for
example, the answer to hard 17 runs through its border.

You can leave out any option:
- `--grade` is `easy`, `medium` or `hard`. Without it, the puzzle is easy.
- `--seed` is the drawing number. The same grade and number give the same puzzle every time. Without
  it, you get a new one.
- `--out` names the folder to save in. Without it, the sheets go in the current folder.
- `--paper white` saves ink. Without it, the sheets are blue.

| Grade | Given | The hardest deduction needed |
|-|-|-|
| easy | 4 arrows, 2 names | Follow a seated cousin's habit, see whose habit fits an arrow, or rule out a pass that would leave someone out. |
| medium | 4 arrows, 1 name | Weigh habits against the passes still open where no arrow is drawn, or see that two cousins share two chairs. |
| hard | 3 arrows, 1 name | Find what holds for each of a chair's two or three possible sitters, or a cousin's two or three possible chairs. |

No habit, read with only the names on the plan, is bound to point at chair 1, since that would show at
a glance who ate it. The eater's habit may still turn out to point there, and any other quick way to
the eater is a fair deduction.

## Making a book
`--book` takes the place of `--grade`, and makes up to 50 puzzles in the order given. The first
drawing number is the seed, and each next is one more.

    $ tmp/main --book easy:3,medium:2,hard:1 --seed 40 --out puzzles
    puzzles/dumpling-book-40.html
    puzzles/dumpling-book-40-hints.html
    puzzles/dumpling-book-40-answers.html

Each file prints from a browser in one job. The first has a page that teaches the grids and the
deductions, and then the puzzles. The second has each puzzle's hints: a page of nudges, which say what
to try and where, and then the reasons, which argue each step in full. The steps are numbered as on
the answer sheets, which are in the third.

## Seating your own cousins
`--cousins` takes nine people, in any order, each as a name, `he` or `she`, and an age. It works for
one puzzle or a book.

    tmp/main --cousins Priya:she:41,Tom:he:9,Zoë:she:12,Alexander:he:38,Mina:she:15,Rafael:he:22,Wen:she:30,Oscar:he:7,Charlotte:she:19

A name has 2 to 9 letters, from A to Z or the accented letters of Latin-1, and is printed as typed,
even at the start of a sentence. A letter and an accent after it, as in pasted text, count as the one
accented letter. An age is a whole number from 1 to 99. No two may have the same name or the same age,
since the habits go by both, so give one of a pair of twins the nearest age that's free.

A grade and drawing number give the same puzzle as without the option, with your eldest in place of
its eldest, and so on down. Who is whose brother or sister is still made up.

## If something goes wrong
For a wrong option, or a list of cousins that can't be used, the program says what's wrong, saves
nothing and exits with 2.

A run replaces files of the same name. If it can't save one of its files, it names that file, prints
no paths and exits with 1. It leaves the earlier files as they were, and no new file.

A run that's killed or loses power may leave some of its files missing, and spare ones with `.new-` or
`.old-` in their names. Run it again, and delete the spare ones.

## What is proved, and what is only tested
The proofs are about the puzzle as the program holds it. All that's read from your options, worded or
drawn is only tested, such as whether a habit's English means what the program does. The proofs don't
show that a run finishes, or that a deduction finds all that it could.

**These are proved.**
- *Habits.* However the cousins sit, each habit points at exactly one chair, and the program uses that
  chair. No habit is bound to point at chair 1, and the check for that finds just the puzzles that
  have such a habit.
- *Seatings.* The program says that a seating fits just when the plate goes round as told above, and
  the given arrows and names are right. Its search for a second seating misses none.
- *Deductions.* Nothing true is ever crossed out of the grids, so when each has nine cells left, those
  are the answer. A hard deduction never goes through more than three sitters or chairs. The teaching
  page gives each kind of deduction the grade that puzzles are graded by.
- *Worked solutions.* Each crosses out nothing true, ends at the answer, and names no deduction that's
  harder than the puzzle's grade.
- *Hints.* A hint that goes through possible sitters or chairs takes every open one, and no other. If
  the grids are right so far, the case that really happened rules out nothing true.
- *Books.* A book has 1 to 50 puzzles, numbered up from the seed. Numbering fails just when it would
  pass the largest seed.
- *Your cousins.* All nine take the made-up ones' places, eldest for eldest, with their own names,
  pronouns and ages. The puzzle, its answer and who is whose sibling don't change. No two have the same
  age or exactly the same name, and nine are refused only for sharing an age or a name, counting Tom
  and TOM as one.

**These are checked on every run,** before anything is saved.
- The answer fits, and no other seating does.
- The deductions of the puzzle's grade solve it. In a medium or hard puzzle, the easier ones alone
  leave at least 30 cells to cross out.

**These are only tested.**
- A puzzle is found for every seed. A thousand of each grade took under 0.3 s apiece.
- The sheets show the puzzle, its answer and your cousins faithfully, and the marginal notes have no
  names, figures or directions. The deductions are those in the table of grades.
- Each step of a worked solution follows from the one before. The hints start from the right grids and
  the right chair or cousin, the reasons are true, and a nudge gives nothing away.
- Tom and TOM are refused, and a name is the same however its accents were typed.
- The lettering fits, even with the widest and tallest names, and Chromium prints each sheet on one A4
  page. No other browser has been tried.
- A run saves all of its files or none, in the named folder, even if that's reached through a link.
- The same options give the same files, byte for byte.

The teaching page's examples were checked only by reading them.

## Working on the code
The modules are in src/, and NOTES.md has the rules that they must keep.

| Job | Modules |
|-|-|
| Stating the rules | seating, habit, puzzle, uniqueness |
| Solving with a pencil | grid, marks, prospects, deduction, working, and story for their proofs |
| Making a puzzle | family, cousins, draft, spoiler, incident |
| Wording the steps | wording, crossed_out, explain |
| Wording the hints | kind, nudge, open_cases, argument, reasons |
| Putting pages together | sheet_set for one puzzle, contents and book for several, and binding |
| Touching the disk | saving |

The rest measure text and draw the sheets.

`stet prove` checks the proofs, and `stet test --scripts` runs the tests. The scripts in test/ need
python3. They read the saved files as a person would, share no code with the program, and each begins
by saying what it checks. Those that go through seeds take 8 to 44 of each grade. To try others, such
as 100 to 199, run one in an empty folder with the built program's path in PROGRAM, and the arguments
`100 200`. A change that's meant to alter the pages has to pin them again in test/keep_the_pages.py.
