#!/usr/bin/env python3
"""Solves puzzles from nothing but the saved SVG, and compares the result with the answer sheet.

It reads the habits from their English, the arrows from where they're drawn, and left and right from
which way each chair faces on the page. The rules that it solves by have to be the printed ones.
"""
import itertools
import math
import re

from habits import read_habits
from sheet import CHAIRS, drawings, one, same, saved_sheets

# `solutions` follows these notes and no other rule, so change the two together.
GENERAL_NOTES = [
    "1. The plate was set down at chair 1, and passed on by habit. It reached everyone exactly once.",
    "2. The ninth cousin’s habit would have sent it to someone who had already declined, so the ninth"
    " cousin ate it.",
    "3. Nobody’s habit pointed at their own chair, not even the ninth cousin’s.",
    "4. Everyone faces the table, so left is clockwise: from 1 to 2, and from 9 to 1. A neighbor is one"
    " seat away.",
    "5. The arrows are some of the passes that were made, in no particular order.",
    "6. Exactly one seating fits. Do not guess.",
]

# Without note 3, the medium puzzle of this seed has two seatings.
NEEDS_NOTE_3 = 95


def check_general_notes(puzzle):
    x, top = puzzle.text("GENERAL NOTES").at
    _, bottom = puzzle.text("FROM CHAIR TO CHAIR").at
    same(puzzle.words_within(x, top, 210, bottom), " ".join(GENERAL_NOTES))


def check_plan_agrees_with_notes(sheet):
    same(sheet.going()["left"][1], list(CHAIRS))

    marker = sheet.text("TO THE (LEFT|RIGHT)")
    tail, tip = sheet.ends(sheet.arrow_beside(marker))
    same(sheet.going()[marker.words.split()[-1].lower()][tail][1], tip)

    leader = sheet.arrow_beside(sheet.text("PLATE FIRST SET DOWN"))
    assert math.dist(leader.tip, sheet.bowls[1]) < 5, "the plate should be set down at chair 1"
    rings = [sheet.chair_near(circle.center) for circle in sheet.circles
             if any(math.dist(circle.center, bowl) < 0.1 for bowl in sheet.bowls.values())]
    same(sorted(rings), [1, *CHAIRS])  # Only the first bowl has a second ring.


def solutions(sheet):
    """Tries every seating, and yields each that fits, with its route and the pass that wasn't made."""
    habits, given, arrows = read_habits(sheet), sheet.seated(), sheet.passes()
    assert len(habits) == 9 and len(given) <= 2 and 3 <= len(arrows) <= 4
    empty = [chair for chair in CHAIRS if chair not in given]
    for rest in itertools.permutations(set(habits) - set(given.values())):
        who = {**given, **dict(zip(empty, rest))}
        where = {name: chair for chair, name in who.items()}
        route = [1]
        while True:
            [target] = habits[who[route[-1]]](route[-1], who, where)  # It reads only one way.
            if target in route:
                break
            route.append(target)
        if len(route) == 9 and target != route[-1] and arrows <= set(zip(route, route[1:])):
            yield who, route, target


def check_answer(answer, who, route, refused):
    same(answer.seated(), who)
    same(answer.passes(), set(zip(route, route[1:])))

    prose = " ".join(text.words for text in answer.texts)
    eater = route[-1]
    assert f"{who[eater]} ate it, in chair {eater}. Habit would have sent it to {who[refused]}," in prose
    same(re.findall(r"\d(?:st|nd|rd|th) (\w+) chair (\d)", prose), [(who[c], str(c)) for c in route])


for grade, seed in drawings([*range(8), NEEDS_NOTE_3, 2**64 - 1]):
    with saved_sheets(grade, seed) as (puzzle, answer):
        check_general_notes(puzzle)
        check_plan_agrees_with_notes(puzzle)
        check_plan_agrees_with_notes(answer)
        check_answer(answer, *one(solutions(puzzle)))
