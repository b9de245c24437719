#!/usr/bin/env python3
"""Solves puzzles from nothing but the saved SVG, and compares the result with the answer sheet.

It reads the habits from their English, the arrows from where they're drawn, and left and right from
which way each chair faces on the page.
"""
import itertools
import re

from habits import read_habits
from sheet import CHAIRS, drawings, one, same, saved_sheets


def solutions(sheet):
    """Tries every seating, and yields each that fits, with its route and the pass that wasn't made."""
    assert sheet.going()["left"][1] == list(CHAIRS), "the general notes say that left is from 1 to 2"
    habits, given, arrows = read_habits(sheet), sheet.seated(), sheet.passes()
    assert len(habits) == 9 and len(given) <= 2 and 3 <= len(arrows) <= 4
    empty = [chair for chair in CHAIRS if chair not in given]
    for rest in itertools.permutations(set(habits) - set(given.values())):
        who = {**given, **dict(zip(empty, rest))}
        where = {name: chair for chair, name in who.items()}
        route = [1]
        while True:
            [target] = habits[who[route[-1]]](route[-1], who, where)  # It reads only one way.
            if target in route:
                break
            route.append(target)
        if len(route) == 9 and target != route[-1] and arrows <= set(zip(route, route[1:])):
            yield who, route, target


def check_answer(answer, who, route, refused):
    same(answer.seated(), who)
    same(answer.passes(), set(zip(route, route[1:])))

    prose = " ".join(text.words for text in answer.texts)
    eater = route[-1]
    assert f"{who[eater]} ate it, in chair {eater}. Habit would have sent it to {who[refused]}," in prose
    same(re.findall(r"\d(?:st|nd|rd|th) (\w+) chair (\d)", prose), [(who[c], str(c)) for c in route])


for grade, seed in drawings([*range(8), 2**64 - 1]):
    with saved_sheets(grade, seed) as (puzzle, answer):
        check_answer(answer, *one(solutions(puzzle)))
