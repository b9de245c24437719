# Notes

## Open questions
- The reasons may say "nothing that a later step finds", and yet each open case says what it would
  force. One of those cases is the true one, so what it supposes may be found later. I took the
  ticket's own example to allow that: a step only asserts what it crosses out and settles.

## What must always hold
1. Exactly one seating fits what's printed on the puzzle sheet, and it's the one on the answer.
2. In that seating the plate reaches everyone exactly once, and the ninth cousin's habit would have
   sent it to someone who had already declined.
3. Every habit reads only one way: however the cousins sit, it points at exactly one chair.
4. I never have to guess. Sound pencil deductions lead from the sheet to the answer.
5. The grade is that of the hardest deduction that I need: easier ones alone get stuck.
6. The puzzle sheet doesn't give the answer away, and its marginal notes are never clues.
7. A book's puzzle and answer are drawn just as that grade, drawing number and paper give them
   alone, and the hints are that puzzle's.
8. Every line of the reasons is true, follows from the sheet and the earlier steps, and leaves out
   no open case.
9. No nudge states a seat, a pass or who ate it.

## Other rules
- A habit of passing beside a brother or sister is printed with that cousin's name and a side.
- Chair 1 is where the plate was first set down.
- A4 is the only size of paper.
- Left and right are a seated cousin's own, facing the table. Left is clockwise on the plan.
- A seating in which a habit points at its own cousin doesn't fit, even if that's the ninth cousin.
- An arrow is one of the eight passes that were made, and doesn't say which.
- The eater's name is never printed on the puzzle's plan.
- Every puzzle has someone who counts seats, someone who picks a neighbor by age, and someone who
  passes beside a brother or sister. No two cousins have the same habit.
- Initials run from A to J, without I, from the eldest to the youngest. No two ages are the same.
- In a medium or hard puzzle, the easier deductions get stuck with at least 30 cells of the grids
  still to be crossed out.
- A seed is any number from 0 to 2^64 - 1. It gives an unrelated puzzle at each grade, and the same
  one on either paper.
- The output folder is made if it's missing, and sheets of the same name are replaced. The answer is
  saved first.
- A book's plan has no spaces, signs or empty parts, and its grades are in lower case.
- A book's answers are saved first, then its hints, and then its puzzles.
- The teaching page follows `--paper`, and has no grade or drawing number. The cousins in its
  examples are in no puzzle.
- On the teaching page and the hints, even the title block's small print is as large as the habits.
- A nudge ends with a question, which is the same for every step of its kind.
- A step that pairs two cousins or two chairs weighs no habit, so its reasons have no line for each.
