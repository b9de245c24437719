"""Reads the worked solution on an answer, and follows a step on a reader's grids."""
import collections
import re

from pencil import MOST_CASES, Pencil
from sheet import ATE, GRADES, one, same

KEY = ("After each step, ring any cell that’s the last in its row or column. What that settles is in"
       " bold. A medium step has one star, and a hard step has two.")

Step = collections.namedtuple("Step", "stars number words gains")


def read_steps(answer):
    """Down the left column and then the right. A step has all that's between its number and the next."""
    _, top = answer.text(re.escape(KEY)).at
    steps = []
    for left, right in ((10, 105), (105, 200)):
        for text in answer.texts_within(left, top, right, 273):
            if text.at[0] < left + 8 and (m := re.fullmatch(r"(\**)(\d+)\.", text.words)):
                steps.append(Step(len(m[1]), int(m[2]), [], []))
            else:
                (steps[-1].gains if text.bold else steps[-1].words).append(text.words)
    return [step._replace(words=" ".join(step.words), gains=" ".join(step.gains)) for step in steps]


def listed(words, conjunction="or"):
    return re.split(f", | {conjunction} ", words)


def chairs_in(words, conjunction="or"):
    return set(map(int, listed(words, conjunction)))


def targets_in(words):
    if words == "eats it":
        return {ATE}
    m = re.fullmatch(r"passes to (.+?)(, or eats it)?", words)
    return chairs_in(m[1]) | ({ATE} if m[2] else set())


class Reader(Pencil):
    """Each kind of sentence returns the cells that it says to cross out, and those that its reason allows."""

    def names_in(self, words, conjunction="or"):
        return {one(name for name in self.habits if word in (name, name[0]))
                for word in listed(words, conjunction)}

    def other_sitters(self, chair, words):
        assert self.names_in(words) <= self.sitters(chair), "that's been crossed out"
        return {(name, chair) for name in self.sitters(chair) - self.names_in(words)}

    def other_chairs(self, name, words):
        assert chairs_in(words) <= self.chairs(name), "that's been crossed out"
        return {(name, chair) for chair in self.chairs(name) - chairs_in(words)}

    def other_passes(self, chair, words):
        assert targets_in(words) <= self.targets(chair), "that's been crossed out"
        return {(chair, to) for to in self.targets(chair) - targets_in(words)}

    def ruled_out_by(self, facts):
        cells = set()
        for fact in re.split(r"(?:, | and )(?=(?:chair \d|\w+) (?:must|can’t) )", facts):
            subject, verb, rest = re.fullmatch(r"(?:chair )?(\w+) (\S+ (?:be in|hold)) (.+)", fact).groups()
            cells |= {
                "must be in": lambda: self.other_chairs(subject, rest),
                "can’t be in": lambda: {(subject, chair) for chair in chairs_in(rest)},
                "must hold": lambda: self.other_sitters(int(subject), rest),
                "can’t hold": lambda: {(name, int(subject)) for name in self.names_in(rest)},
            }[verb]()
        return cells

    def no_loop(self, chair, to):
        return {(chair, to or ATE)}, self.short_loop(chair)

    def follow_habit(self, name, chair, passes):
        same(self.sitters(chair), {name})
        return self.other_passes(chair, passes), self.unmatched(chair)

    def match_arrow(self, names, chair, to):
        same(self.targets(chair), {to})
        return self.other_sitters(chair, names), self.unmatched(chair)

    def read_back(self, name, chair, to, facts):
        same((self.sitters(chair), self.targets(chair)), ({name}, {to}))
        return self.ruled_out_by(facts), self.whoever_sits(chair)

    def cross_check(self, chair, names, passes):
        sitters = self.other_sitters(chair, names) if names else set()
        return sitters | (self.other_passes(chair, passes) if passes else set()), self.unmatched(chair)

    def look_ahead(self, name, chair, passes, facts):
        same((self.sitters(chair), self.targets(chair)), ({name}, targets_in(passes)))
        return self.ruled_out_by(facts), self.whoever_sits(chair)

    def two_cousins(self, a, b, first, second):
        same((self.chairs(a), self.chairs(b)), ({first, second},) * 2)
        others = {(name, chair) for chair in (first, second) for name in self.sitters(chair) - {a, b}}
        return others, self.shared({a, b}, {first, second})

    def two_chairs(self, first, second, a, b):
        same((self.sitters(first), self.sitters(second)), ({a, b},) * 2)
        others = {(name, chair) for name in (a, b) for chair in self.chairs(name) - {first, second}}
        return others, self.shared({a, b}, {first, second})

    def each_sitter(self, chair, names, facts):
        same(self.sitters(chair), self.names_in(names))
        assert 2 <= len(self.sitters(chair)) <= MOST_CASES
        return self.ruled_out_by(facts), self.whoever_sits(chair)

    def each_chair(self, name, chairs, facts):
        same(self.chairs(name), chairs_in(chairs))
        assert 2 <= len(self.chairs(name)) <= MOST_CASES
        return self.ruled_out_by(facts), self.wherever_sits(name)


SENTENCES = [
    ("easy", Reader.no_loop, r"Chair (\d) can’t (?:eat it|pass to (\d)), or someone would be missed\."),
    ("easy", Reader.follow_habit, r"By habit, (\w+) in (\d) (.+)\."),
    ("easy", Reader.match_arrow, r"Only (.+) could pass from (\d) to (\d)\."),
    ("easy", Reader.read_back, r"For (\w+) to pass from (\d) to (\d), (.+)\."),
    ("medium", Reader.cross_check,
     r"Match habits to open passes: chair (\d)(?: holds (.+?))?(?:(?: and)? (passes .+|eats it))?\."),
    ("medium", Reader.look_ahead, r"(\w+) in (\d) (.+), so (.+)\."),
    ("medium", Reader.two_cousins,
     r"(\w+) and (\w+) have only chairs (\d) and (\d), so nobody else sits there\."),
    ("medium", Reader.two_chairs,
     r"Chairs (\d) and (\d) have only (\w+) and (\w+), who therefore sit nowhere else\."),
    ("hard", Reader.each_sitter, r"Chair (\d) holds (.+)\. Whichever habit applies, (.+)\."),
    ("hard", Reader.each_chair, r"(\w+) is in (.+)\. From whichever chair, the habit means that (.+)\."),
]


def gain_in_words(row, column):
    if isinstance(row, str):
        return f"{row} in {column}"
    return f"{row} ate it" if column == ATE else f"{row}→{column}"


def follow(reader, step):
    grade, sentence, m = one((grade, sentence, m) for grade, sentence, pattern in SENTENCES
                             if (m := re.fullmatch(pattern, step.words)))
    same(step.stars, GRADES.index(grade))
    said, allowed = sentence(reader, *(int(part) if part and part.isdigit() else part for part in m.groups()))
    assert said and said <= allowed, f"it crosses out {said}, and its reason allows {allowed}"

    before = reader.rings()
    reader.cross_out(said)
    gains = step.gains.split(", ") if step.gains else []
    same(sorted(gains), sorted(gain_in_words(*cell) for cell in reader.rings() - before))
