#!/usr/bin/env python3
"""Follows the reasons in a book's hints as a reader would, from the printed puzzle.

Each sentence has to be true of the reader's grids, and each open case has to have its line. A step
has to cross out just what its own words rule out, and leave the grids as the answer's step does.
"""
import re
import sys

import case
from book import books, hints_by_puzzle, rows, saved_book
from case import DIGITS, NAME, NAMES, Case, digits, hear, names
from sheet import ATE, CHAIRS, Sheet, same
from working import Reader, follow, gain_in_words, read_steps, targets_in

# Here a habit adds nothing to a case, and one cousin would have to be in two chairs.
RARE = [("hard", 65), ("medium", 299)]

RUN = r"\d(?:→\d)*"
MISS = rf"and miss ({DIGITS})"


def cells_in(words):
    cells = set()
    for group in words.removesuffix(".").split("; "):
        if m := re.fullmatch(rf"({NAMES}) in ({DIGITS})", group):
            cells |= {(name, chair) for name in names(m[1]) for chair in digits(m[2])}
        else:
            passes = (cell.split("→") for cell in re.split(", | and ", group))
            cells |= {(int(chair), to if to == ATE else int(to)) for chair, to in passes}
    return cells


class Solver(Reader):
    """Each kind of step is given its nudge's place and its words, and returns what they rule out."""

    def __init__(self, puzzle):
        super().__init__(puzzle)
        self.cousins = puzzle.cousins()

    def known_run(self, words):
        run = digits(words)
        assert set(zip(run, run[1:])) <= self.rings(), f"{words} isn't known"
        return run

    def misses(self, run, missed):
        same(sorted(run + digits(missed)), list(CHAIRS))

    def loop(self, run, chair, to, loop, missed):
        run = self.known_run(run)
        same((digits(chair + to), digits(loop)), ([run[-1], run[0]], run + run[:1]))
        self.misses(run, missed)
        return {(run[-1], run[0])}

    def early_meal(self, start, chair, route, missed):
        run = self.known_run(start)
        same((run[0], run[-1], run), (1, int(chair), digits(route)))
        self.misses(run, missed)
        return {(run[-1], ATE)}

    def short_cut(self, start, end, chair, to, route, missed):
        start, end = self.known_run(start), self.known_run(end)
        same((start[0], self.targets(end[-1])), (1, {ATE}))
        same((digits(chair + to), digits(route)), ([start[-1], end[0]], start + end))
        self.misses(start + end, missed)
        return {(start[-1], end[0])}

    def miss_nobody(self, where, opening, cases, finding):
        cells = hear(self, RUNS, f"{opening} {finding}")
        same(([chair for chair, _ in cells], cases), (digits(where), []))
        return cells

    def pair_cousins(self, where, opening, cases, finding):
        chairs = set(digits(re.fullmatch(rf"{where} each have only chairs (\d and \d) left\.", opening)[1]))
        same(([self.chairs(name) for name in names(where)], cases), ([chairs] * 2, []))
        same(finding, "Whichever way round they sit, they fill both, so nobody else sits in either.")
        return {(name, chair) for name, chair in self.seats if chair in chairs and name not in names(where)}

    def pair_chairs(self, where, opening, cases, finding):
        two = set(names(re.fullmatch(rf"C{where[1:]} each have only ({NAME} and {NAME}) left\.", opening)[1]))
        same(([self.sitters(chair) for chair in digits(where)], cases), ([two] * 2, []))
        same(finding, "It takes both of them to fill the two chairs, so neither sits anywhere else.")
        return {(name, chair) for name, chair in self.seats if name in two and chair not in digits(where)}

    def open_cases(self, where, opening, lines):
        """The opening has to give the open cells of the nudge's chair or cousin, and each has a line."""
        first, *rest = opening.removesuffix(".").split(". ")
        if where.startswith("chair"):
            sitters = names(re.fullmatch(rf"C{where[1:]} holds ({NAMES})", first)[1])
            cells, chairs = [(name, *digits(where)) for name in sitters], digits(where)
        else:
            chairs = digits(re.fullmatch(rf"{where} is in ({DIGITS})", first)[1])
            cells = [(where, chair) for chair in chairs]
        same(cells, sorted(cell for cell in self.seats if where in (cell[0], f"chair {cell[1]}")))
        same([(words[:8], targets_in(words[8:])) for words in rest],
             [(f"Chair {chair} ", self.targets(chair)) for chair in chairs])
        same([line[:2] for line in lines],
             [(f"{name} in {chair}", self.cousins[name][1]) for name, chair in cells])

        ages = {name: age for name, (age, _) in self.cousins.items()}
        cases = [Case(self, *cell, line.habit, ages) for cell, line in zip(cells, lines)]
        for each, line in zip(cases, lines):
            each.follow(line.words)
        return cases

    def weigh(self, where, opening, lines, finding):
        cases, [chair] = self.open_cases(where, opening, lines), digits(where)
        unmade = self.targets(chair) - set().union(*(each.passes for each in cases))
        if finding or unmade:
            m = re.fullmatch(rf"That leaves no way for {where} to pass to ({DIGITS})\.", finding)
            same(set(digits(m[1])), unmade)
        return {(each.name, chair) for each in cases if not each.passes} | {(chair, to) for to in unmade}

    def force(self, where, opening, lines, finding):
        cases = self.open_cases(where, opening, lines)
        cells = set.intersection(*(each.rules_out for each in cases))
        if finding or len(cases) > 1:
            facts = re.fullmatch(r"Whichever it is, (.+)\.", finding)[1]
            assert not re.search(r"\b[A-Z]\b", facts), "it has an initial"
            same(self.left_by(self.ruled_out_by(facts)), self.left_by(cells))
        return cells

    def left_by(self, cells):
        """The grids as they'd be with these crossed out."""
        before = set(self.seats), set(self.passes)
        self.cross_out(cells)
        left, (self.seats, self.passes) = (self.seats, self.passes), before
        return left

    def take(self, hint):
        opening, *lines, crossing, settled = rows(hint)
        same([opening.label, crossing.label, settled.label], ["So far", "Cross out", "That settles"])
        finding = lines.pop().words if lines[-1].label == "Finding" else None
        argued = KINDS[hint.kind](self, hint.where, opening.words, lines, finding)
        same(cells_in(crossing.words), argued)
        assert argued and argued <= self.seats | self.passes

        before = self.rings()
        self.cross_out(argued)
        same(sorted(settled.words.removesuffix(".").split(", ")),
             sorted(gain_in_words(*cell) for cell in self.rings() - before) or ["Nothing yet"])


RUNS = [
    (Solver.loop,
     rf"The plate goes ({RUN})\. If chair (\d) passed to (\d), it would close the loop ({RUN}), {MISS}\."),
    (Solver.early_meal,
     rf"The route starts with ({RUN})\. If chair (\d) ate it, the route would end too soon, as ({RUN}), {MISS}\."),
    (Solver.short_cut,
     rf"The route starts with ({RUN}), and ends with ({RUN})\."
     rf" If chair (\d) passed to (\d), the route would end too soon, as ({RUN}), {MISS}\."),
]

KINDS = {
    "Miss nobody": Solver.miss_nobody,
    "Follow the habit": Solver.weigh,
    "Match the arrow": Solver.weigh,
    "Read the habit backward": Solver.force,
    "Match habits to open passes": Solver.weigh,
    "Look ahead": Solver.force,
    "Pair two cousins": Solver.pair_cousins,
    "Pair two chairs": Solver.pair_chairs,
    "Try each possible sitter": Solver.force,
    "Try each possible chair": Solver.force,
}


def check(drawings, book):
    """Returns the kinds of step that it met."""
    kinds = set()
    for (grade, seed), puzzle, pages, answer in zip(drawings, book.puzzles, hints_by_puzzle(book), book.answers):
        solver, answer_reader = Solver(Sheet(puzzle)), Reader(Sheet(puzzle))
        hints, steps = [hint for page in pages[1:] for hint in page.hints()], read_steps(Sheet(answer))
        same(len(hints), len(steps))
        for hint, step in zip(hints, steps):
            try:
                solver.take(hint)
                follow(answer_reader, step)
                same((solver.seats, solver.passes), (answer_reader.seats, answer_reader.passes))
            except Exception as error:
                raise AssertionError(f"can't follow step {hint.number} of {grade} {seed}: {rows(hint)}") from error
            kinds.add(hint.kind)
        same(solver.doubt(), 0)
    return kinds


met = set().union(*(check(drawings, book) for drawings, book in books(range(40))))

# Some wordings are rare, and a change to the generator could leave one out of the usual seeds.
if not sys.argv[1:]:
    for grade, seed in RARE:
        check([(grade, seed)], saved_book(f"{grade}:1", seed))
    same(met, set(KINDS))
    for _, pattern in RUNS + case.SENTENCES:
        assert any(re.fullmatch(pattern, words) for words in case.HEARD), f"add a seed that says: {pattern}"
