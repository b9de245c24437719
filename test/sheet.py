"""Reads a saved sheet by what's drawn where. Nothing in test/ shares code with the program."""
import contextlib
import math
import re
import sys
import xml.etree.ElementTree as ElementTree
from collections import namedtuple

import program

SVG = "{http://www.w3.org/2000/svg}"
RED = "#b0401a"
CHAIRS = range(1, 10)
ATE = "ate"  # The last column of the passes grid.
GRADES = ("easy", "medium", "hard")

# `at` is on the baseline, except that for centered lettering it's the middle of the capitals.
Text = namedtuple("Text", "at words size bold anchor turn")
Circle = namedtuple("Circle", "center radius stroke")
Head = namedtuple("Head", "tip base fill")
Line = namedtuple("Line", "points stroke is_dashed")
Arrow = namedtuple("Arrow", "tail tip line")
Grid = namedtuple("Grid", "cells rings crosses")  # Each is a set of (row, column).


def points(text):
    return [(float(x), float(y)) for x, y in re.findall(r"(-?[\d.]+),(-?[\d.]+)", text)]


def middle(spots):
    return tuple(sum(axis) / len(spots) for axis in zip(*spots))


def distance_from(arrow, point):
    tail, tip, spot = (complex(*each) for each in (arrow.tail, arrow.tip, point))
    along = min(max(((spot - tail) / (tip - tail)).real, 0), 1)
    return abs(tail + along * (tip - tail) - spot)


def one(items):
    found = list(items)
    assert len(found) == 1, f"expected just one, and found {found}"
    return found[0]


def same(found, expected):
    assert found == expected, f"found {found}, and expected {expected}"


def read_text(element):
    x, y, turn = map(float, re.findall(r"-?[\d.]+", element.get("transform")))
    size, anchor = float(element.get("font-size")), element.get("text-anchor")
    rise = 0.36 * size if anchor == "middle" else 0
    at = (x + rise * math.sin(math.radians(turn)), y - rise * math.cos(math.radians(turn)))
    return Text(at, element.text, size, element.get("font-weight") == "bold", anchor, turn)


class Page:
    """The lettering of any page."""

    def __init__(self, svg):
        self.root = ElementTree.fromstring(svg)
        self.texts = [read_text(element) for element in self.root.iter(SVG + "text")]

    def text(self, pattern):
        return one(text for text in self.texts if re.fullmatch(pattern, text.words))

    def texts_within(self, left, top, right, bottom):
        """In the order in which they're read: down the page, and then across."""
        inside = [text for text in self.texts if left <= text.at[0] < right and top < text.at[1] < bottom]
        return sorted(inside, key=lambda text: text.at[::-1])

    def words_within(self, *edges):
        return " ".join(text.words for text in self.texts_within(*edges))

    def title_block(self):
        return [text.words for text in self.texts_within(0, 273, 170, 297) if text.bold]


class Sheet(Page):
    """A puzzle or an answer, which has a plan of the table."""

    def __init__(self, svg):
        super().__init__(svg)
        self.circles, self.heads, self.lines = [], [], []
        for element in self.root.iter(SVG + "path"):
            self.add_shape(element)

        self.bowls = {int(text.words): text.at for text in self.texts if text.size == 3.8}
        same(sorted(self.bowls), list(CHAIRS))
        self.center = middle(self.bowls.values())

    def add_shape(self, element):
        outline, stroke = element.get("d"), element.get("stroke")
        commands = re.sub(r"[^A-Za-z]", "", outline)
        spots = points(re.sub(r"A\S+", "", outline))  # An arc's radii aren't a point.
        if commands == "MAAZ":
            self.circles.append(Circle(middle(spots[:2]), math.dist(*spots[:2]) / 2, stroke))
        elif commands == "MLLZ" and stroke == "none":
            self.heads.append(Head(spots[0], middle(spots[1:]), element.get("fill")))
        elif commands in ("ML", "MLL", "MA", "MQ"):
            self.lines.append(Line(spots, stroke, element.get("stroke-dasharray") != "none"))

    def chair_near(self, point):
        return min(CHAIRS, key=lambda chair: math.dist(point, self.bowls[chair]))

    def seated(self):
        """A name is in the middle of its seat, whatever its size."""
        seats = [circle.center for circle in self.circles
                 if circle.radius > 8 and 40 < math.dist(circle.center, self.center) < 55]
        return {self.chair_near(text.at): text.words for text in self.texts
                if any(math.dist(text.at, seat) < 0.1 for seat in seats)}

    def arrow(self, line):
        """The line has to end in a head that points onward. Only a red line has a red head."""
        tail, *_, end = line.points
        head = one(head for head in self.heads
                   if (head.fill == RED) == (line.stroke == RED) and math.dist(end, head.tip) < 2.1
                   and math.dist(tail, head.base) < math.dist(tail, head.tip))
        return Arrow(tail, head.tip, line)

    def ends(self, arrow):
        return self.chair_near(arrow.tail), self.chair_near(arrow.tip)

    def arrow_beside(self, text):
        """The arrow that's labeled with this text, which begins near it."""
        return self.arrow(min(self.lines, key=lambda line: math.dist(line.points[0], text.at)))

    def texts_on_table(self):
        """All the lettering on the table, apart from the bowls' numbers."""
        radius = math.dist(self.center, self.bowls[1]) + 3
        return [text for text in self.texts
                if math.dist(text.at, self.center) < radius and text.at not in self.bowls.values()]

    def red_arrows(self):
        return [self.arrow(line) for line in self.lines if line.stroke == RED]

    def passes(self):
        return {self.ends(arrow) for arrow in self.red_arrows()}

    def left_of(self, chair):
        """The next chair on the left hand of someone who faces the center. The y axis points down."""
        x, y = self.bowls[chair]
        ahead_x, ahead_y = self.center[0] - x, self.center[1] - y
        on_left = [other for other, (ox, oy) in self.bowls.items()
                   if (ox - x) * ahead_y - (oy - y) * ahead_x > 1]
        return min(on_left, key=lambda other: math.dist((x, y), self.bowls[other]))

    def going(self):
        """going()[side][chair] lists the chairs toward that side, starting with the chair itself."""
        going = {"left": {}, "right": {}}
        for chair in CHAIRS:
            way = [chair]
            while len(way) < 9:
                way.append(self.left_of(way[-1]))
            going["left"][chair], going["right"][chair] = way, [chair] + way[:0:-1]
        return going

    def cousins(self):
        """Each name in the schedule, with the age and the habit that are printed level with it."""
        found = {}
        for name in self.texts:
            if name.size == 3.3:
                _, age, *habit = [text.words for text in self.texts
                                  if text.at[0] < 100 and abs(text.at[1] - name.at[1]) < 3]
                found[name.words] = (int(age), " ".join(habit))
        return found

    def seats_grid(self):
        names = {text.words: text.at[1] for text in self.texts if text.size == 3.3}
        return self.grid(self.text("SAT IN CHAIR"), self.text("from").at[0], names)

    def passes_grid(self):
        x, top = self.text("from").at
        chairs = {int(text.words): text.at[1] for text in self.texts_within(x - 1, top, x + 1, 245)}
        return self.grid(self.text("FROM CHAIR TO CHAIR"), 210, chairs)

    def grid(self, title, right, rows):
        """A mark belongs to the heading that it's under, and the row that it's level with."""
        left, top = title.at
        columns = {ATE if text.words == ATE else int(text.words): text.at[0]
                   for text in self.texts_within(left, top, right, top + 6)}

        def cells(spots):
            return [(one(row for row in rows if abs(rows[row] - y) < 2),
                     one(column for column in columns if abs(columns[column] - x) < 1))
                    for x, y in spots if left < x < right and top + 6 < y < 245]

        rings = cells(circle.center for circle in self.circles if circle.stroke == RED)
        strokes = cells(middle(line.points) for line in self.lines)
        crosses = {cell for cell in strokes if strokes.count(cell) == 2}
        return Grid({(row, column) for row in rows for column in columns}, set(rings), crosses)


def chosen_seeds(usual):
    """The script's arguments may give another range of seeds."""
    return range(*map(int, sys.argv[1:])) if sys.argv[1:] else usual


def drawings(seeds):
    """Each grade of each seed."""
    return [(grade, seed) for seed in chosen_seeds(seeds) for grade in GRADES]


@contextlib.contextmanager
def saved_sheets(grade, seed):
    """Runs the program for a puzzle and its answer, and says which they were if a check fails."""
    try:
        yield [Sheet(path.read_text("utf-8")) for path in program.saved_paths("--grade", grade, "--seed", seed)]
    except Exception:
        print(f"in {grade} {seed}:", file=sys.stderr)
        raise
