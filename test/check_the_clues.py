#!/usr/bin/env python3
"""Checks that the rest of a saved puzzle sheet says what its plan and its habits do, and no more."""
import itertools
import math
import re

from habits import read_habits
from sheet import ATE, CHAIRS, distance_from, drawings, same, saved_sheets

# The arrows and the names that README.md says are given.
GIVEN = {"easy": (4, 2), "medium": (4, 1), "hard": (3, 1)}

# What the title block tells a solver to expect.
ADVICE = {
    "easy": "Always work from a known name or a known arrow.",
    "medium": "You’ll have to weigh habits against the passes still open.",
    "hard": "You’ll need what holds in each of two or three cases.",
}

# More seeds whose first solvable draft has a habit that's bound to point at chair 1. With medium 15,
# they have each of the five kinds that can be.
NEARLY_SPOILED = [22, 31, 162, 1154, 1670]


def check_grid(grid, rows, columns, known, impossible=frozenset()):
    """What's known is ringed, and only that and the impossible cross anything out."""
    same(grid.cells, set(itertools.product(rows, columns)))
    same(grid.rings, known)
    ruled_out = {(row, column) for row, column in grid.cells - known
                 if any(row == other[0] or column == other[1] for other in known)}
    same(grid.crosses, ruled_out | impossible)


def check_grids(puzzle):
    named = {(name, chair) for chair, name in puzzle.seated().items()}
    check_grid(puzzle.seats_grid(), puzzle.cousins(), CHAIRS, named)
    impossible = {(1, ATE)} | {(chair, chair) for chair in CHAIRS[1:]}
    check_grid(puzzle.passes_grid(), CHAIRS, [*CHAIRS[1:], ATE], puzzle.passes(), impossible)


def check_measurements(puzzle):
    """Each arrow has its count of seats and its length beside it, and nothing else is on the table."""
    labels, scale = puzzle.texts_on_table(), 20
    puzzle.text(f"1:{scale}, in millimeters")
    for arrow in puzzle.red_arrows():
        start, end = puzzle.ends(arrow)
        seats, side = min((way[start].index(end), side) for side, way in puzzle.going().items())
        length = scale * math.dist(puzzle.bowls[start], puzzle.bowls[end])
        beside = [text.words for text in labels if distance_from(arrow, text.at) < 2.2]
        assert f"{seats} {side.upper()}" in beside, f"{start} to {end} is labeled {beside}"
        assert any(words.isdigit() and abs(int(words) - length) < 1 for words in beside)
    same(len(labels), 2 * len(puzzle.red_arrows()))


def check_route_spaces(puzzle):
    """Only the first space has anything written in it."""
    _, top = puzzle.text("ROUTE OF THE PLATE").at
    spaces = puzzle.texts_within(0, top, 210, 273)
    same([text.words for text in spaces[:9]],
         ["1st", "2nd", "3rd", "4th", "5th", "6th", "7th", "8th", "9th: ate it"])
    written = [text for text in spaces[9:] if text.words != "chair"]
    same([text.words for text in written], [puzzle.seated()[1], "1"] if 1 in puzzle.seated() else ["1"])
    assert all(text.at[0] < spaces[1].at[0] for text in written)


def check_family(puzzle):
    cousins = puzzle.cousins()
    same("".join(name[0] for name in cousins), "ABCDEFGHJ")
    ages = [age for age, _ in cousins.values()]
    same(ages, sorted(set(ages), reverse=True))

    habits = {re.sub(r" (his|her|him|sister|brother)\b", "", words) for _, words in cousins.values()}
    same(len(habits), 9)
    for kind in (r"seats? to h\w+ (left|right)", "two neighbors", r"beside h\w+ (sister|brother)"):
        assert any(re.search(kind, words) for _, words in cousins.values()), f"no habit has {kind}"


def check_nothing_is_given_away(puzzle, grade):
    """Outside the schedule, the only names anywhere on the sheet are the given ones."""
    given = puzzle.seated()
    same((len(puzzle.passes()), len(given)), GIVEN[grade])
    schedule = puzzle.texts_within(0, puzzle.text("SCHEDULE OF COUSINS").at[1], 100, 245)
    words = [word for text in puzzle.texts if text not in schedule for word in re.findall(r"\w+", text.words)]
    names = puzzle.cousins()
    same(sorted(word for word in words if word in names),
         sorted([*given.values(), *([given[1]] if 1 in given else [])]))


def check_no_habit_is_bound_for_chair_1(puzzle):
    """Each can point somewhere else, in some seating that has the names on the plan."""
    habits, given = read_habits(puzzle), puzzle.seated()
    empty = [chair for chair in CHAIRS if chair not in given]
    for owner, habit in habits.items():
        for rest in itertools.permutations(sorted(set(habits) - set(given.values()))):
            who = {**given, **dict(zip(empty, rest))}
            where = {name: chair for chair, name in who.items()}
            if habit(where[owner], who, where) not in ([1], [where[owner]]):
                break
        else:
            raise AssertionError(f"{owner}'s habit is bound to point at chair 1")


def check_title_block(sheet, kind, grade, seed):
    same(sheet.title_block(), [kind, grade.upper(), str(seed)])
    assert ADVICE[grade] in sheet.words_within(0, 273, 210, 297)


for grade, seed in drawings([*range(20), *NEARLY_SPOILED]):
    with saved_sheets(grade, seed) as (puzzle, answer):
        check_grids(puzzle)
        check_measurements(puzzle)
        check_route_spaces(puzzle)
        check_family(puzzle)
        check_nothing_is_given_away(puzzle, grade)
        check_no_habit_is_bound_for_chair_1(puzzle)
        check_title_block(puzzle, "PUZZLE", grade, seed)
        check_title_block(answer, "ANSWER", grade, seed)
