#!/usr/bin/env python3
"""Grades saved puzzles again, with a pencil solver that isn't the program's."""
from pencil import Pencil
from sheet import GRADES, drawings, same, saved_sheets

# NOTES.md: the easier deductions get stuck with at least this many cells still to be crossed out.
LEAST_DOUBT = 30

for grade, seed in drawings(range(20)):
    with saved_sheets(grade, seed) as (puzzle, answer):
        pencil = Pencil(puzzle)
        for easier in GRADES[:GRADES.index(grade)]:
            pencil.deduce(easier)
            assert pencil.doubt() >= LEAST_DOUBT, f"{easier} deductions leave {pencil.doubt()} cells"

        pencil.deduce(grade)
        same(pencil.doubt(), 0)
        same(pencil.seated(), answer.seated())
