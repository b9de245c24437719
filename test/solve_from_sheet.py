#!/usr/bin/env python3
"""Solves puzzles from nothing but the saved SVG, and compares the result with the answer sheet.

This shares no code with the program. It reads the habits from their English, the arrows from where
they're drawn, and left and right from which way each chair faces on the page.
"""
import itertools
import math
import os
import re
import subprocess
import sys
import xml.etree.ElementTree as ElementTree

SVG = "{http://www.w3.org/2000/svg}"
RED = "#b0401a"
NUMBERS = {"one": 1, "two": 2, "three": 3, "four": 4}
CHAIRS = range(1, 10)


def points(text):
    return [(float(x), float(y)) for x, y in re.findall(r"(-?[\d.]+),(-?[\d.]+)", text)]


class Sheet:
    def __init__(self, path):
        root = ElementTree.parse(path).getroot()
        self.texts = [(points(t.get("transform"))[0], t.text, t.get("font-size"))
                      for t in root.iter(SVG + "text")]
        self.paths = list(root.iter(SVG + "path"))
        self.bowls = {int(words): at for at, words, size in self.texts if size == "3.8"}
        assert sorted(self.bowls) == list(CHAIRS)
        self.center = [sum(at[axis] for at in self.bowls.values()) / 9 for axis in (0, 1)]

    def chair_near(self, point):
        return min(CHAIRS, key=lambda chair: math.dist(point, self.bowls[chair]))

    def seated(self):
        return {self.chair_near(at): words for at, words, size in self.texts
                if size == "3.4" and math.dist(at, self.center) < 55}

    def arrows(self):
        """The shafts, each of which has to have a head at its second end."""
        heads = [points(p.get("d"))[0] for p in self.paths if p.get("fill") == RED]
        shafts = [points(p.get("d")) for p in self.paths
                  if p.get("stroke") == RED and re.fullmatch(r"M\S+ L\S+", p.get("d"))]
        assert all(any(math.dist(end, head) < 2.1 for head in heads) for _, end in shafts)
        return {(self.chair_near(start), self.chair_near(end)) for start, end in shafts}

    def left_of(self, chair):
        """The next chair on the left hand of someone who faces the center. The y axis points down."""
        x, y = self.bowls[chair]
        ahead_x, ahead_y = self.center[0] - x, self.center[1] - y
        on_left = [other for other, (ox, oy) in self.bowls.items()
                   if (ox - x) * ahead_y - (oy - y) * ahead_x > 1]
        return min(on_left, key=lambda other: math.dist((x, y), self.bowls[other]))

    def cousins(self):
        """Each name in the schedule, with the age and the habit that are printed level with it."""
        found = {}
        for (_, y), name, size in self.texts:
            if size == "3.3":
                _, age, *habit = [words for (x, other_y), words, _ in self.texts
                                  if x < 100 and abs(other_y - y) < 3]
                found[name] = (int(age), " ".join(habit))
        return found


def read_habit(words, ages, going):
    """Returns a function of the chair and the seating, which lists each chair that fits the words.

    going[side][chair] lists the chairs toward that side, starting with the chair itself.
    """
    def apart(a, b):
        return min(going[side][a].index(b) for side in going)

    def by_age(which, seats):
        best = min if which == "younger" else max
        def choose(at, who, where):
            pair = [going[side][at][seats] for side in going]
            return [c for c in pair if ages[who[c]] == best(ages[who[other]] for other in pair)]
        return choose

    def says(pattern):
        return re.fullmatch(pattern, words)

    name = r"(?:h\w+ (?:sister|brother) )?(\w+)"
    if m := says(r"Passes (\w+) seats? to h\w+ (left|right)\."):
        return lambda at, who, where: [going[m[2]][at][NUMBERS[m[1]]]]
    if m := says(r"Passes to whoever sits in chair (\d)\."):
        return lambda at, who, where: [int(m[1])]
    if m := says(rf"Passes straight to {name}\."):
        return lambda at, who, where: [where[m[1]]]
    if m := says(rf"Passes to whoever sits beside {name}, on \1’s (left|right)\."):
        return lambda at, who, where: [going[m[2]][where[m[1]]][1]]
    if m := says(rf"Passes one seat toward {name}, going the shorter way round\."):
        return lambda at, who, where: [way[at][1] for way in going.values()
                                       if way[at].index(where[m[1]]) == apart(at, where[m[1]])]
    if m := says(r"Passes to the (younger|elder) of h\w+ two neighbors\."):
        return by_age(m[1], 1)
    if m := says(r"Passes to the (younger|elder) of the two who sit four seats from h\w+\."):
        return by_age(m[1], 4)
    if m := says(r"Looks (\w+) from h\w+ own chair, and passes to whichever of (\w+) and (\w+) comes first\."):
        way = going[{"clockwise": "left", "counterclockwise": "right"}[m[1]]]
        return lambda at, who, where: [c for c in way[at] if who[c] in (m[2], m[3])][:1]
    if m := says(r"Passes to whoever sits as many seats from (\w+) as from (\w+)\."):
        return lambda at, who, where: [c for c in CHAIRS if apart(c, where[m[1]]) == apart(c, where[m[2]])]
    sys.exit(f"can't read the habit: {words}")


def solutions(sheet):
    """Tries every seating, and yields each that fits, with its route and the pass that wasn't made."""
    going = {"left": {}, "right": {}}
    for chair in CHAIRS:
        way = [chair]
        while len(way) < 9:
            way.append(sheet.left_of(way[-1]))
        going["left"][chair], going["right"][chair] = way, [chair] + way[:0:-1]
    assert going["left"][1] == list(CHAIRS), "the general notes say that left is from 1 to 2"

    cousins, given, arrows = sheet.cousins(), sheet.seated(), sheet.arrows()
    assert len(cousins) == 9 and len(given) <= 2 and 3 <= len(arrows) <= 4
    ages = {name: age for name, (age, _) in cousins.items()}
    habits = {name: read_habit(words, ages, going) for name, (_, words) in cousins.items()}
    empty = [chair for chair in CHAIRS if chair not in given]
    for rest in itertools.permutations(set(cousins) - set(given.values())):
        who = {**given, **dict(zip(empty, rest))}
        where = {name: chair for chair, name in who.items()}
        route = [1]
        while True:
            [target] = habits[who[route[-1]]](route[-1], who, where)  # It reads only one way.
            if target in route:
                break
            route.append(target)
        if len(route) == 9 and target != route[-1] and arrows <= set(zip(route, route[1:])):
            yield who, route, target


def check(grade, seed):
    command = [os.environ["PROGRAM"], "--grade", grade, "--seed", str(seed)]
    puzzle, answer = map(Sheet, subprocess.check_output(command, text=True).splitlines())
    found = list(solutions(puzzle))
    assert len(found) == 1, f"{grade} {seed} has {len(found)} answers"
    who, route, refused = found[0]
    assert answer.seated() == who, f"{grade} {seed}"
    assert answer.arrows() == set(zip(route, route[1:])), f"{grade} {seed}"

    prose = " ".join(words for _, words, _ in answer.texts)
    eater = route[-1]
    assert f"{who[eater]} ate it, in chair {eater}. Habit would have sent it to {who[refused]}," in prose
    assert re.findall(r"\d(?:st|nd|rd|th) (\w+) chair (\d)", prose) == [(who[c], str(c)) for c in route]


# The arguments may give another range of seeds.
for seed in range(*map(int, sys.argv[1:])) if sys.argv[1:] else [*range(8), 2**64 - 1]:
    for grade in ("easy", "medium", "hard"):
        check(grade, seed)
