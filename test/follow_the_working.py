#!/usr/bin/env python3
"""Follows each saved worked solution as a reader would, crossing out only what its words say.

What a step takes as known has to be on the reader's grids, and what it says has to follow for the
reason that it gives. Its stars and its bold gains have to be right, and the last step has to leave
the answer.
"""
import re
import sys

from sheet import ATE, GRADES, drawings, same, saved_sheets
from working import SENTENCES, Reader, follow, read_steps


def check(puzzle, answer, grade):
    reader, steps = Reader(puzzle), read_steps(answer)
    same([step.number for step in steps], list(range(1, len(steps) + 1)))
    for step in steps:
        try:
            follow(reader, step)
        except Exception as error:
            raise AssertionError(f"can't follow {step}") from error

    same(reader.doubt(), 0)
    same(reader.seated(), answer.seated())
    same({cell for cell in reader.passes if cell[1] != ATE}, answer.passes())
    same(max(step.stars for step in steps), GRADES.index(grade))
    return [step.words for step in steps]


followed = []
for grade, seed in drawings(range(40)):
    with saved_sheets(grade, seed) as (puzzle, answer):
        followed += check(puzzle, answer, grade)

# Some wordings are rare, and a change to the generator could leave one out of the usual seeds.
if not sys.argv[1:]:
    facts = ["must be in", "can’t be in", "must hold", "can’t hold"]
    for pattern in [pattern for _, _, pattern in SENTENCES] + facts:
        assert any(re.search(pattern, words) for words in followed), f"add a seed that says: {pattern}"
