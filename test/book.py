"""Makes books, and reads their pages by what's drawn where."""
import re
from collections import namedtuple

import program
from sheet import GRADES, Page, chosen_seeds

# The pages of each file, as SVG.
Book = namedtuple("Book", "teaching puzzles hints answers")
Hint = namedtuple("Hint", "stars number kind where rest")
Row = namedtuple("Row", "label habit words")


class HintPage(Page):
    def hints(self):
        """Each has the lettering between its own number and the next."""
        texts = self.texts_within(0, 33, 210, 273)
        starts = [at for at, text in enumerate(texts) if text.anchor == "end"]
        found = []
        for start, end in zip(starts, starts[1:] + [None]):
            number, kind, where, *rest = texts[start:end]
            stars, digits = re.fullmatch(r"(\**)(\d+)\.", number.words).groups()
            found.append(Hint(len(stars), int(digits), kind.words, where.words, rest))
        return found


def rows(hint):
    """A step's reasons. A row begins at each label, and a case's habit is in the smallest lettering."""
    found = []
    for text in hint.rest:
        if text.at[0] < 30:
            found.append((text.words, [], []))
        else:
            found[-1][1 if text.size == 2.65 else 2].append(text.words)
    return [Row(label, " ".join(habit), " ".join(words)) for label, habit, words in found]


def saved_pages(*options):
    return [re.findall(r"<svg .*?</svg>", path.read_text("utf-8"), re.S) for path in program.saved_paths(*options)]


def saved_book(plan, seed, paper="blue", options=()):
    (teaching, *puzzles), hints, answers = saved_pages("--book", plan, "--seed", seed, "--paper", paper, *options)
    return Book(teaching, puzzles, hints, answers)


def hints_by_puzzle(book):
    found = []
    for page in map(HintPage, book.hints):
        if page.title_block()[0] == "NUDGES":
            found.append([])
        found[-1].append(page)
    return found


def books(seeds, *options):
    """Books that have each grade of each seed."""
    chosen = chosen_seeds(seeds)
    for start in range(0, len(chosen), 50):
        some = chosen[start:start + 50]
        for grade in GRADES:
            yield [(grade, seed) for seed in some], saved_book(f"{grade}:{len(some)}", some[0], options=options)
