#!/usr/bin/env python3
"""Solves puzzles from nothing but the saved SVG, and compares the result with the answer sheet.

It reads the habits from their English, the arrows from where they're drawn, and left and right from
which way each chair faces on the page. The rules that it solves by have to be the printed ones.
"""
import itertools
import math

from habits import read_habits
from sheet import CHAIRS, RED, distance_from, drawings, one, same, saved_sheets

# `solutions` follows these notes and no other rule, so change the two together.
GENERAL_NOTES = [
    "1. The plate was set down at chair 1, and passed on by habit. It reached everyone exactly once.",
    "2. The ninth cousin’s habit would have sent it to someone who had already declined, so the ninth"
    " cousin ate it.",
    "3. Nobody’s habit pointed at their own chair, not even the ninth cousin’s.",
    "4. Everyone faces the table, so left is clockwise: from 1 to 2, and from 9 to 1. A neighbor is one"
    " seat away.",
    "5. The arrows are some of the passes that were made, in no particular order.",
    "6. Exactly one seating fits. Do not guess.",
]

# Without note 3, the medium puzzle of this seed has two seatings.
NEEDS_NOTE_3 = 95


def check_general_notes(puzzle):
    x, top = puzzle.text("GENERAL NOTES").at
    _, bottom = puzzle.text("FROM CHAIR TO CHAIR").at
    same(puzzle.words_within(x, top, 210, bottom), " ".join(GENERAL_NOTES))


def check_plan_agrees_with_notes(sheet):
    same(sheet.going()["left"][1], list(CHAIRS))

    marker = sheet.text("TO THE (LEFT|RIGHT)")
    tail, tip = sheet.ends(sheet.arrow_beside(marker))
    same(sheet.going()[marker.words.split()[-1].lower()][tail][1], tip)

    leader = sheet.arrow_beside(sheet.text("PLATE FIRST SET DOWN"))
    assert math.dist(leader.tip, sheet.bowls[1]) < 5, "the plate should be set down at chair 1"
    rings = [sheet.chair_near(circle.center) for circle in sheet.circles
             if any(math.dist(circle.center, bowl) < 0.1 for bowl in sheet.bowls.values())]
    same(sorted(rings), [1, *CHAIRS])  # Only the first bowl has a second ring.


def solutions(sheet):
    """Tries every seating, and yields each that fits, with its route and the pass that wasn't made."""
    habits, given, arrows = read_habits(sheet), sheet.seated(), sheet.passes()
    assert len(habits) == 9 and len(given) <= 2 and 3 <= len(arrows) <= 4
    empty = [chair for chair in CHAIRS if chair not in given]
    for rest in itertools.permutations(set(habits) - set(given.values())):
        who = {**given, **dict(zip(empty, rest))}
        where = {name: chair for chair, name in who.items()}
        route = [1]
        while True:
            [target] = habits[who[route[-1]]](route[-1], who, where)  # It reads only one way.
            if target in route:
                break
            route.append(target)
        if len(route) == 9 and target != route[-1] and arrows <= set(zip(route, route[1:])):
            yield who, route, target


def check_answer_plan(answer, who, route, refused):
    passes, eater = list(zip(route, route[1:])), route[-1]
    same(answer.seated(), who)
    arrows = {answer.ends(arrow): arrow for arrow in answer.red_arrows()}
    same(set(arrows), set(passes))

    numbers = answer.texts_on_table()
    same(sorted(int(text.words) for text in numbers), list(range(1, 9)))
    for text in numbers:
        assert distance_from(arrows[passes[int(text.words) - 1]], text.at) < 0.1, f"{text} is adrift"

    dotted = one(line for line in answer.lines
                 if line.is_dashed and math.dist(line.points[0], answer.center) < 40)
    same(answer.ends(answer.arrow(dotted)), (eater, refused))

    ring = one(circle for circle in answer.circles if circle.stroke == RED and circle.radius > 5)
    same(answer.chair_near(ring.center), eater)
    assert math.dist(answer.text("ATE IT").at, ring.center) < ring.radius, "someone else ate it"


def check_answer_words(answer, who, route, refused):
    eater, other = who[route[-1]], who[refused]
    verdict = answer.words_within(110, 0, 210, 33)
    assert verdict.startswith(f"{eater} ate it, in chair {route[-1]}. Habit would have sent it to {other},"
                              f" as the dotted line shows, but {other} had already declined."), verdict

    x, top = answer.text("ROUTE OF THE PLATE").at
    _, bottom = answer.text("ONE WAY TO WORK IT OUT").at
    turns = zip("1st 2nd 3rd 4th 5th 6th 7th 8th 9th".split(), route, ["declined"] * 8 + ["ate it"])
    same(answer.words_within(x, top, 210, bottom),
         " ".join(f"{turn} {who[chair]} chair {chair} {act}" for turn, chair, act in turns))


for grade, seed in drawings([*range(8), NEEDS_NOTE_3, 2**64 - 1]):
    with saved_sheets(grade, seed) as (puzzle, answer):
        check_general_notes(puzzle)
        check_plan_agrees_with_notes(puzzle)
        check_plan_agrees_with_notes(answer)
        who, route, refused = one(solutions(puzzle))
        assert route[-1] not in puzzle.seated(), "the puzzle's plan names the eater"
        check_answer_plan(answer, who, route, refused)
        check_answer_words(answer, who, route, refused)
