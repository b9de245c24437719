#!/usr/bin/env python3
"""Checks that all the lettering on a saved sheet can be read, and that each label is plainly one arrow's."""
import math

import ink
from sheet import RED, distance_from, drawings, saved_sheets

# More seeds with a crowded plan, on the puzzle or on the answer.
CROWDED = [47, 158, 380, 1106]


def faults_on_table(sheet):
    """A label touches no bowl, no arrow and no other label, except that a ringed one is on its own shaft."""
    arrows = sheet.red_arrows()
    marks = [ink.head(arrow) for arrow in arrows] + [
        ink.disc(circle) for circle in sheet.circles
        if any(math.dist(circle.center, bowl) < 0.1 for bowl in sheet.bowls.values())]
    for text in sheet.texts_on_table():
        _, *others = sorted(arrows, key=lambda arrow: distance_from(arrow, text.at))
        rings = [ink.disc(circle) for circle in sheet.circles
                 if circle.stroke == RED and math.dist(circle.center, text.at) < 0.1]
        [outline] = rings or [ink.letters(text)]
        shafts = [ink.shaft(arrow) for arrow in (others if rings else arrows)]
        if any(ink.touch(outline, mark) for mark in marks + shafts):
            yield f"{text.words} touches another mark"
        marks.append(outline)

        # check_the_clues.py takes a label this near an arrow to be that arrow's.
        if distance_from(others[0], text.at) < 2.2:
            yield f"{text.words} could belong to either of two arrows"


faults = []
for grade, seed in drawings([*range(40), *CROWDED]):
    with saved_sheets(grade, seed) as sheets:
        puzzle, answer = sheets
        for kind, sheet in (("puzzle", puzzle), ("answer", answer)):
            faults += [f"{grade} {kind} {seed}: {fault}" for fault in (
                *ink.faults_in_lettering(sheet), *ink.faults_on_chairs(sheet, puzzle.cousins()),
                *faults_on_table(sheet))]
assert not faults, "\n".join([*faults, f"{len(faults)} faults"])
