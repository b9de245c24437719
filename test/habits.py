"""Reads the habits from their English."""
import re

from sheet import CHAIRS

NUMBERS = {"one": 1, "two": 2, "three": 3, "four": 4}


def read_habits(sheet):
    cousins, going = sheet.cousins(), sheet.going()
    ages = {name: age for name, (age, _) in cousins.items()}
    return {name: read_habit(words, ages, going) for name, (_, words) in cousins.items()}


def read_habit(words, ages, going):
    """Returns a function of the chair and the seating, which lists each chair that fits the words.

    The seating comes both ways round: who[chair] is a name, and where[name] is a chair. The function
    only looks up the people whom the words are about.
    """
    def apart(a, b):
        return min(going[side][a].index(b) for side in going)

    def by_age(which, seats):
        best = min if which == "younger" else max
        def choose(at, who, where):
            pair = [going[side][at][seats] for side in going]
            return [c for c in pair if ages[who[c]] == best(ages[who[other]] for other in pair)]
        return choose

    def says(pattern):
        return re.fullmatch(pattern, words)

    name = r"(?:h\w+ (?:sister|brother) )?(\w+)"
    if m := says(r"Passes (\w+) seats? to h\w+ (left|right)\."):
        return lambda at, who, where: [going[m[2]][at][NUMBERS[m[1]]]]
    if m := says(r"Passes to whoever sits in chair (\d)\."):
        return lambda at, who, where: [int(m[1])]
    if m := says(rf"Passes straight to {name}\."):
        return lambda at, who, where: [where[m[1]]]
    if m := says(rf"Passes to whoever sits beside {name}, on \1’s (left|right)\."):
        return lambda at, who, where: [going[m[2]][where[m[1]]][1]]
    if m := says(rf"Passes one seat toward {name}, going the shorter way round\."):
        return lambda at, who, where: [way[at][1] for way in going.values()
                                       if way[at].index(where[m[1]]) == apart(at, where[m[1]])]
    if m := says(r"Passes to the (younger|elder) of h\w+ two neighbors\."):
        return by_age(m[1], 1)
    if m := says(r"Passes to the (younger|elder) of the two who sit four seats from h\w+\."):
        return by_age(m[1], 4)
    if m := says(r"Looks (\w+) from h\w+ own chair, and passes to whichever of (\w+) and (\w+) comes first\."):
        way = going[{"clockwise": "left", "counterclockwise": "right"}[m[1]]]
        return lambda at, who, where: [min(where[m[2]], where[m[3]], key=way[at].index)]
    if m := says(r"Passes to whoever sits as many seats from (\w+) as from (\w+)\."):
        return lambda at, who, where: [c for c in CHAIRS if apart(c, where[m[1]]) == apart(c, where[m[2]])]
    raise ValueError(f"can't read the habit: {words}")
