"""Reads one case of a step's reasons, and checks each sentence against the reader's grids."""
import re

from pencil import rivals
from sheet import ATE, CHAIRS, one, same

NAME = r"[A-Z][a-z]+"
NAMES = rf"{NAME}(?:(?:, {NAME})* (?:or|and) {NAME})?"
DIGITS = r"\d(?:(?:, \d)* (?:or|and) \d)?"

# Every sentence that's been followed.
HEARD = set()


def digits(words):
    return [int(digit) for digit in re.findall(r"\d", words or "")]


def names(words):
    return re.findall(NAME, words or "")


def hear(speaker, sentences, words):
    """Calls the one method whose pattern these words fit."""
    method, m = one((method, m) for method, pattern in sentences if (m := re.fullmatch(pattern, words)))
    HEARD.add(words)
    return method(speaker, *m.groups())


class Case:
    """What's true comes from the reader. What the words say is kept in `rules_out` and `passes`."""

    def __init__(self, reader, name, chair, sheet_habit, ages):
        self.reader, self.name, self.chair, self.habit, self.ages = reader, name, chair, sheet_habit, ages
        self.seats = reader.seats - rivals(reader.seats, (name, chair))
        self.targets = reader.targets(chair)
        self.readings, self.ways = reader.readings(name, chair), reader.ways(name, chair)
        self.rules_out, self.passes, self.aims, self.told = set(), None, None, set()

    def follow(self, words):
        for sentence in re.split(r"(?<=\.) ", words):
            hear(self, SENTENCES, sentence)
        assert self.rules_out <= self.reader.in_no_case([(self.name, self.chair)])

    def row(self, name):
        return {chair for other, chair in self.seats if other == name}

    def column(self, chair):
        return {name for name, other in self.seats if other == chair}

    def premise(self, then, facts):
        """Without "then", it has to be so whoever sits here."""
        assert then or self.seats == self.reader.seats
        for fact in facts.split(", and "):
            if m := re.fullmatch(rf"({NAME}) is (in|anywhere but) ({DIGITS})", fact):
                same(set(digits(m[3])) ^ set(CHAIRS if m[2] != "in" else ()), self.row(m[1]))
                self.told.add(m[1])
            else:
                chair, but, these = re.fullmatch(rf"[Cc]hair (\d) holds (anyone but )?({NAMES})", fact).groups()
                same(set(names(these)) ^ set(self.ages if but else ()), self.column(int(chair)))
                self.told.add(int(chair))

    def points(self, name, but, chairs, objections):
        """Each aim that isn't an open pass has its reason, unless an arrow leaves just one."""
        self.aims = set(digits(chairs)) ^ set(CHAIRS if but else ())
        same((name, self.aims), (self.name, {to for _, to in self.readings}))
        assert set(names(self.habit)[1:]) <= self.told, "it doesn't say where they could be"
        refused = set()
        for objection in re.split(r"(?<!→\d), (?:and )?", objections or ""):
            if m := re.fullmatch(r"(\d) is h\w+ own chair", objection):
                same(int(m[1]), self.chair)
                refused.add(self.chair)
            elif objection.startswith("nobody"):
                same(objection, "nobody passes to 1")
                refused.add(1)
            elif objection:
                assert re.fullmatch(rf"({self.chair}→\d(, | and )?)+ (is|are) crossed out", objection)
                refused |= {int(to) for to in re.findall(r"→(\d)", objection)}
        same(refused, set() if self.reader.has_arrow(self.chair) else self.aims - self.targets)

    def leaves(self, passes):
        assert self.aims is not None, "it doesn't say why"
        same(passes, {to for _, allowed in self.ways for _, to in allowed})
        self.passes = passes
        if not passes:
            self.rules_out = set(self.reader.seats)

    def could_pass(self, chairs, or_eat):
        self.leaves(set(digits(chairs)) | ({ATE} if or_eat else set()))

    def could_eat(self):
        self.leaves({ATE})

    def misses_arrow(self, to):
        same(self.targets, {int(to)})
        self.leaves(set())

    def fails(self):
        self.leaves(set())

    def did_not_eat(self, chair):
        assert int(chair) == self.chair and ATE not in self.targets

    def points_only_at_self(self):
        same(self.aims, {self.chair})

    def clash(self, name):
        same((name, self.readings, len(self.told)), (self.name, [], 2))
        self.aims = set()
        self.leaves(set())

    def sitting(self, chair, name, facts):
        same((name, int(chair)), (self.name, self.chair))
        for fact in facts.split(", and "):
            m = re.fullmatch(rf"isn’t in ({DIGITS})|keeps ({NAMES}) out of {chair}", fact)
            cells = {(name, at) for at in digits(m[1])} | {(other, self.chair) for other in names(m[2])}
            assert cells <= self.reader.seats - self.seats
            self.rules_out |= cells

    def puts(self, facts):
        assert self.ways and self.told
        pattern = rf"(anyone but )?({NAMES}) (in|anywhere but) ({DIGITS})(?:, and |, |$)"
        same(re.sub(pattern, "", facts), "")
        for but, who, where, at in re.findall(pattern, facts):
            who = set(names(who)) ^ set(self.ages if but else ())
            at = set(digits(at)) ^ set(CHAIRS if where != "in" else ())
            assert 1 in (len(who), len(at))
            self.rules_out |= {(name, chair) for name, chair in self.reader.seats
                               if (who == {name} and chair not in at) or (at == {chair} and name not in who)}

    def by_pass(self, chairs, facts):
        same(set(digits(chairs)), self.targets)
        self.puts(facts)

    def by_age(self, chairs, which, chosen, facts):
        best = min if which == "younger" else max
        for placed, _ in self.ways:
            same(placed[best(set(placed) - {self.name}, key=self.ages.get)], int(chosen))
        self.by_pass(chairs, facts)

    def by_order(self, chairs, facts):
        way = 1 if " clockwise" in self.habit else -1
        for placed, _ in self.ways:
            _, first, _ = sorted(placed.values(), key=lambda at: way * (at - self.chair) % 9)
            assert first in digits(chairs)
        self.by_pass(chairs, facts)

    def by_pairs(self, chairs, pairs, facts):
        _, a, b = names(self.habit)
        same({tuple(digits(pair)) for pair in pairs.split(", or ")},
             {(placed[a], placed[b]) for placed, _ in self.ways})
        self.by_pass(chairs, facts)

    def by_own_chair(self, name, facts):
        same(name, self.name)
        same([placed for placed, to in self.readings if to != self.chair], [placed for placed, _ in self.ways])
        self.puts(facts)

    def by_seats_alone(self, facts):
        same(len(self.ways), len(self.readings))
        self.puts(facts)


SENTENCES = [
    (Case.premise, rf"(Then )?((?:{NAME} is|[Cc]hair \d holds) .+)\."),
    (Case.points, rf"({NAME})’s habit points at (any chair but )?({DIGITS})(?:, but (.+))?\."),
    (Case.could_pass, rf"So s?he could pass to ({DIGITS})(, or eat it)?\."),
    (Case.could_eat, r"So s?he could only eat it\."),
    (Case.misses_arrow, r"So s?he can’t pass to (\d)\."),
    (Case.fails, r"So s?he can’t sit there\."),
    (Case.did_not_eat, r"Chair (\d) didn’t eat it\."),
    (Case.points_only_at_self, r"Not even the eater’s may do that\."),
    (Case.clash, rf"Both can’t be so, and ({NAME}) can’t sit there\."),
    (Case.sitting, rf"Sitting in (\d), ({NAME}) (.+)\."),
    (Case.by_pass, rf"A pass to ({DIGITS}) puts (.+)\."),
    (Case.by_age, rf"A pass to ({DIGITS}) needs the (younger|elder) of the two in (\d), which puts (.+)\."),
    (Case.by_order,
     rf"A pass to ({DIGITS}) needs one of them there and the other further round, which puts (.+)\."),
    (Case.by_pairs, rf"A pass to ({DIGITS}) needs them (.+), which puts (.+)\."),
    (Case.by_own_chair, rf"({NAME})’s habit mustn’t point at h\w+ own chair, which puts (.+)\."),
    (Case.by_seats_alone, r"That puts (.+)\."),
]
