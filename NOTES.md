# Notes

## What must always hold
1. Exactly one seating fits what's printed on the puzzle sheet, and it's the one on the answer. In it
   the plate reaches everyone exactly once, and the ninth cousin's habit would have sent it to someone
   who had already declined.
2. Every habit reads only one way: however the cousins sit, it points at exactly one chair.
3. I never have to guess. Sound pencil deductions lead from the sheet to the answer.
4. The grade is that of the hardest deduction that I need. In a medium or hard puzzle, the easier ones
   get stuck with at least 30 cells of the grids still to be crossed out.
5. The puzzle sheet doesn't give the answer away. The eater's name is never on its plan, its marginal
   notes are never clues, and no habit, read with only the names on the plan, is bound to point at
   chair 1. Nor does a nudge state a seat, a pass or who ate it.
6. A book's puzzle and answer are drawn just as that grade, drawing number and paper give them
   alone, and the hints are that puzzle's.
7. Every line of the reasons is true, follows from the sheet and the earlier steps, and leaves out
   no open case.
8. With my cousins, a puzzle has the same seating, route and steps as without them, cousin for
   cousin. The names and ages on every puzzle, hint and answer are mine, and no lettering overlaps or
   leaves its space.
9. A run that can't save all of its files leaves the earlier ones as they were, and no new file. If
   the disk won't let it put an earlier file back, or remove a spare one, it says which, and still
   exits with 0 if all of its own files were saved. Answers are saved first, then any hints, and
   puzzles last, so even a run that's killed leaves no puzzle without its own answer.
10. A name is the same name, whatever its case and however its accents were typed, and no two of my
    cousins have the same one. An accent makes a different name. Two spellings are one if Unicode says
    so (NFC), so the Kelvin sign is a K, but an O with a stroke typed after it isn't an Ø.

## Other rules
### Puzzles
- Left and right are a seated cousin's own, facing the table. Left is clockwise on the plan.
- A seating in which a habit points at its own cousin doesn't fit, even if that's the ninth cousin.
- An arrow is one of the eight passes that were made, and doesn't say which.
- Every puzzle has someone who counts seats, someone who picks a neighbor by age, and someone who
  passes beside a brother or sister, who is named along with a side. No two cousins have the same
  habit.
- The made-up cousins' initials run from A to J, without I, from the eldest to the youngest. No two
  ages are the same.
- A seed is any number from 0 to 2^64 - 1. It gives an unrelated puzzle at each grade, and the same
  one on either paper.

### Files
- The output folder is made if it's missing, and stays even if nothing can be saved in it.
- A link, a pipe or a read-only file in a sheet's place isn't replaced, so the run fails.

### Books
- A book's plan has no spaces, signs or empty parts, and its grades are in lower case.
- The teaching page follows `--paper`, and has no grade or drawing number. The cousins in its
  examples are another family, even if one of mine has the same name.
- On the teaching page and the hints, nothing is smaller than an ordinary habit, not even the title
  block's small print.
- A nudge names a deduction from the teaching page, and chairs or cousins but not both. It ends with a
  question, which is the same for every step of its kind.
- No step of the reasons is split between pages.
- A step that pairs two cousins or two chairs weighs no habit, so its reasons have no line for each.
- In the reasons, a case may say what it would force, even if a later step finds that it's so.

### My cousins
- A list of cousins has no spaces or signs, and `he` and `she` are in lower case. Latin-1's letters
  are À to ÿ, with Æ, Ð, Ø, Þ and ß.
- Where an answer lists cousins by initial, one of mine is named in full if the initial is a small
  letter, an I, or another cousin's too. Case and accents don't tell initials apart.
- The marginal note that there's no cousin I gives way to another if one of mine has that initial.
- On a puzzle or an answer, a name or a habit that's too wide for its space is lettered smaller. The
  hints move things along to make room.
