#!/usr/bin/env python3
"""Checks that the labels on a saved plan can be read."""
import itertools

import ink
from sheet import RED, saved_sheets

with saved_sheets("hard", 17) as (puzzle, _):
    for text, arrow in itertools.product(puzzle.texts_on_table(), puzzle.red_arrows()):
        assert not ink.touch(ink.letters(text), ink.shaft(arrow)), f"an arrow runs through {text.words}"

with saved_sheets("easy", 158) as (puzzle, _):
    for a, b in itertools.combinations(puzzle.texts_on_table(), 2):
        assert not ink.touch(ink.letters(a), ink.letters(b)), f"{a.words} is printed over {b.words}"

with saved_sheets("medium", 1106) as (_, answer):
    rings = [circle for circle in answer.circles if circle.stroke == RED]
    for a, b in itertools.combinations(rings, 2):
        assert not ink.touch(ink.disc(a), ink.disc(b)), "one pass's number covers another's"
