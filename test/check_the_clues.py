#!/usr/bin/env python3
"""Checks that the rest of a saved puzzle sheet says what its plan and its habits do, and no more."""
import itertools
import math

from sheet import ATE, CHAIRS, distance_from, drawings, same, saved_sheets


def check_grid(grid, rows, columns, known, impossible=frozenset()):
    """What's known is ringed, and only that and the impossible cross anything out."""
    same(grid.cells, set(itertools.product(rows, columns)))
    same(grid.rings, known)
    ruled_out = {(row, column) for row, column in grid.cells - known
                 if any(row == other[0] or column == other[1] for other in known)}
    same(grid.crosses, ruled_out | impossible)


def check_grids(puzzle):
    named = {(name, chair) for chair, name in puzzle.seated().items()}
    check_grid(puzzle.seats_grid(), puzzle.cousins(), CHAIRS, named)
    impossible = {(1, ATE)} | {(chair, chair) for chair in CHAIRS[1:]}
    check_grid(puzzle.passes_grid(), CHAIRS, [*CHAIRS[1:], ATE], puzzle.passes(), impossible)


def check_measurements(puzzle):
    """Each arrow has its count of seats and its length beside it, and nothing else is on the table."""
    labels, scale = puzzle.texts_on_table(), 20
    puzzle.text(f"1:{scale}, in millimeters")
    for arrow in puzzle.red_arrows():
        start, end = puzzle.ends(arrow)
        seats, side = min((way[start].index(end), side) for side, way in puzzle.going().items())
        length = scale * math.dist(puzzle.bowls[start], puzzle.bowls[end])
        beside = [text.words for text in labels if distance_from(arrow, text.at) < 2.2]
        assert f"{seats} {side.upper()}" in beside, f"{start} to {end} is labeled {beside}"
        assert any(words.isdigit() and abs(int(words) - length) < 1 for words in beside)
    same(len(labels), 2 * len(puzzle.red_arrows()))


def check_route_spaces(puzzle):
    """Only the first space has anything written in it."""
    _, top = puzzle.text("ROUTE OF THE PLATE").at
    spaces = puzzle.texts_within(0, top, 210, 273)
    same([text.words for text in spaces[:9]],
         ["1st", "2nd", "3rd", "4th", "5th", "6th", "7th", "8th", "9th: ate it"])
    written = [text for text in spaces[9:] if text.words != "chair"]
    same([text.words for text in written], [puzzle.seated()[1], "1"] if 1 in puzzle.seated() else ["1"])
    assert all(text.at[0] < spaces[1].at[0] for text in written)


for grade, seed in drawings(range(20)):
    with saved_sheets(grade, seed) as (puzzle, _):
        check_grids(puzzle)
        check_measurements(puzzle)
        check_route_spaces(puzzle)
