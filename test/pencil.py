"""A reader with a pencil, who starts from the printed grids and knows README.md's deductions.

A cell is (name, chair) in the seats grid, and (chair, next chair or ATE) in the passes grid. Each
deduction returns the open cells that it rules out, and crosses nothing out itself.
"""
import itertools

from habits import read_habits
from sheet import ATE, CHAIRS

MOST_CASES = 3


class Unknown(Exception):
    """A habit asked about a name or a chair that hasn't been supposed yet."""


class Supposed(dict):
    def __missing__(self, key):
        raise Unknown(key)


def rivals(cells, cell):
    return {other for other in cells if (other[0] == cell[0]) != (other[1] == cell[1])}


def last_in_line(cells):
    rows, columns = zip(*cells)
    return {(row, column) for row, column in cells if 1 in (rows.count(row), columns.count(column))}


class Pencil:
    def __init__(self, puzzle):
        self.habits = read_habits(puzzle)
        self.seats, self.passes = (grid.cells - grid.crosses
                                   for grid in (puzzle.seats_grid(), puzzle.passes_grid()))

    def chairs(self, name):
        return {chair for other, chair in self.seats if other == name}

    def sitters(self, chair):
        return {name for name, other in self.seats if other == chair}

    def targets(self, chair):
        return {to for other, to in self.passes if other == chair}

    def rings(self):
        return last_in_line(self.seats) | last_in_line(self.passes)

    def doubt(self):
        return len(self.seats) + len(self.passes) - 18

    def cross_out(self, cells):
        """Then rings each cell that's the last in its row or column, and crosses out its rivals."""
        for grid in (self.seats, self.passes):
            grid -= cells
            while beaten := {other for cell in last_in_line(grid) for other in rivals(grid, cell)}:
                grid -= beaten

    def readings(self, name, chair, placed=None):
        """Each way to read this cousin's habit from here: the seats that it takes, and where it points."""
        placed = placed or {name: chair}
        who = Supposed({at: other for other, at in placed.items()})
        try:
            [to] = self.habits[name](chair, who, Supposed(placed))
        except Unknown as unknown:
            return [reading for other, at in self.seats
                    if unknown.args[0] in (other, at) and other not in placed and at not in who
                    for reading in self.readings(name, chair, {**placed, other: at})]
        return [(placed, to)]

    def ways(self, name, chair):
        """Each way for this cousin to sit here: the seats that it takes, and the passes that it allows."""
        return [(placed, allowed) for placed, to in self.readings(name, chair)
                if to != chair and (allowed := {(chair, to), (chair, ATE)} & self.passes)]

    def unmatched(self, chair):
        """The chair's sitters who could make none of its passes, and the passes that none could make."""
        ways = {name: self.ways(name, chair) for name in self.sitters(chair)}
        made = {cell for found in ways.values() for _, allowed in found for cell in allowed}
        return ({(name, chair) for name in ways if not ways[name]}
                | {(chair, to) for to in self.targets(chair)} - made)

    def in_no_case(self, cases):
        """The seats that are out of the question in each of these cases, of a name and a chair."""
        ways = [placed for case in cases for placed, _ in self.ways(*case)]
        return {cell for cell in self.seats if all(rivals(placed.items(), cell) for placed in ways)}

    def whoever_sits(self, chair):
        return self.in_no_case((name, chair) for name in self.sitters(chair))

    def wherever_sits(self, name):
        return self.in_no_case((name, chair) for chair in self.chairs(name))

    def shared(self, names, chairs):
        """These cousins fill these chairs between them."""
        return {(name, chair) for name, chair in self.seats if (name in names) != (chair in chairs)}

    def short_loop(self, chair):
        """The pass that would close the known passes that lead here, with someone left out."""
        came_from = {1 if to == ATE else to: start for start, to in last_in_line(self.passes)}
        run = [chair]
        while run[0] in came_from and len(run) < 9:
            run.insert(0, came_from[run[0]])
        return {(chair, ATE if run[0] == 1 else run[0])} & self.passes if len(run) < 9 else set()

    def has_arrow(self, chair):
        return len(self.targets(chair)) == 1 and ATE not in self.targets(chair)

    def easy(self):
        for chair in CHAIRS:
            has_name = len(self.sitters(chair)) == 1
            yield self.short_loop(chair)
            if has_name or self.has_arrow(chair):
                yield self.unmatched(chair)
            if has_name and self.has_arrow(chair):
                yield self.whoever_sits(chair)

    def medium(self):
        yield from self.easy()
        for chair in CHAIRS:
            yield self.unmatched(chair)
            if len(self.sitters(chair)) == 1:
                yield self.whoever_sits(chair)
        for a, b in itertools.combinations(self.habits, 2):
            if len(self.chairs(a)) == 2 and self.chairs(a) == self.chairs(b):
                yield self.shared({a, b}, self.chairs(a))
        for a, b in itertools.combinations(CHAIRS, 2):
            if len(self.sitters(a)) == 2 and self.sitters(a) == self.sitters(b):
                yield self.shared(self.sitters(a), {a, b})

    def hard(self):
        yield from self.medium()
        for chair in CHAIRS:
            if len(self.sitters(chair)) <= MOST_CASES:
                yield self.whoever_sits(chair)
        for name in self.habits:
            if len(self.chairs(name)) <= MOST_CASES:
                yield self.wherever_sits(name)

    def deduce(self, grade):
        """Goes on until the deductions of this grade have nothing more to tell."""
        while cells := set().union(*getattr(self, grade)()):
            self.cross_out(cells)

    def seated(self):
        return {chair: name for name, chair in last_in_line(self.seats)}
