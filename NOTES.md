# Notes

## Open questions
- "Whoever sits beside his sister" could be either of two people, and yet every habit must read
  only one way. So that habit is printed with the sister's name and a side: "whoever sits beside
  his sister Mei, on Mei's left".
- A round table can be turned, so some chair has to be fixed before "exactly one seating" can be
  true. Here chair 1 is, by definition, where the plate was first set down.
- The spec names no size of paper. The sheets are A4, and ask the browser for an A4 page, so they
  have to be scaled down to print on Letter. The alternative is an option for a Letter layout.

## What must always hold
1. Exactly one seating fits what's printed on the puzzle sheet, and it's the one on the answer.
2. In that seating the plate reaches everyone exactly once, and the ninth cousin's habit would have
   sent it to someone who had already declined.
3. Every habit reads only one way: however the cousins sit, it points at exactly one chair.
4. I never have to guess. Sound pencil deductions lead from the sheet to the answer.
5. The grade is that of the hardest deduction that I need: easier ones alone get stuck.
6. The puzzle sheet doesn't give the answer away, and its marginal notes are never clues.

## Other rules
- Left and right are a seated cousin's own, facing the table. Left is clockwise on the plan.
- A seating in which a habit points at its own cousin doesn't fit, even if that's the ninth cousin.
- An arrow is one of the eight passes that were made, and doesn't say which.
- The eater's name is never printed on the puzzle's plan.
- Every puzzle has someone who counts seats, someone who picks a neighbor by age, and someone who
  passes beside a brother or sister. No two cousins have the same habit.
- Initials run from A to J, without I, from the eldest to the youngest. No two ages are the same.
- In a medium or hard puzzle, the easier deductions get stuck with at least 30 cells of the grids
  still to be crossed out.
- A seed is any number from 0 to 2^64 - 1. It gives an unrelated puzzle at each grade, and the same
  one on either paper.
- The output folder is made if it's missing, and sheets of the same name are replaced. The answer is
  saved first.
