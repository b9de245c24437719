#!/usr/bin/env python3
"""Checks a book's pages: which they are, that they can be read, and what the nudges say."""
import re
import sys

import ink
from book import books, hints_by_puzzle, rows, saved_book, saved_pages
from sheet import GRADES, Page, Sheet, same
from working import read_steps

QUESTIONS = {}


def taught_grades(teaching):
    """The grade that's printed under the name of each kind of deduction."""
    _, top = teaching.text("In the examples.*").at
    words = [text.words for text in teaching.texts_within(0, top, 50, 273)]
    return dict(zip(words[::2], words[1::2]))


def check_lettering(page, habit_size):
    same(list(ink.faults_in_lettering(page)), [])
    assert min(text.size for text in page.texts) >= habit_size
    for text in page.texts:
        for rule in (33, 273):
            assert len({corner.imag < rule for corner in ink.letters(text)}) == 1, f"{text} is ruled through"


def check_nudge(nudge, taught, names):
    same(taught[nudge.kind], "*" * nudge.stars + GRADES[nudge.stars])
    assert re.fullmatch(r"chair \d|chairs \d and \d", nudge.where) or set(nudge.where.split(" and ")) <= names

    # The rest is the same in every puzzle, so it can't say what this step finds.
    question = " ".join(text.words for text in nudge.rest)
    same(question, QUESTIONS.setdefault(nudge.kind, question))
    assert not re.search("|".join([r"\d", *names]), nudge.kind + question)


def check(drawings, book):
    teaching, hints = Page(book.teaching), hints_by_puzzle(book)
    taught = taught_grades(teaching)
    habit_size = max(text.size for text in Sheet(book.puzzles[0]).texts if text.words.startswith("Passes "))
    same(len(taught), 10)
    check_lettering(teaching, habit_size)
    same([len(book.puzzles), len(hints), len(book.answers)], [len(drawings)] * 3)
    for (grade, seed), puzzle, pages, answer in zip(drawings, book.puzzles, hints, book.answers):
        try:
            parts = ["NUDGES"] + ["REASONS"] * (len(pages) - 1)
            same([page.title_block() for page in pages], [[part, grade.upper(), str(seed)] for part in parts])
            for page in pages:
                check_lettering(page, habit_size)

            nudges, reasons = pages[0].hints(), [hint for page in pages[1:] for hint in page.hints()]
            same([nudge[:2] for nudge in nudges], [step[:2] for step in read_steps(Sheet(answer))])
            same([hint[:4] for hint in reasons], [nudge[:4] for nudge in nudges])
            same({rows(hint)[-1].label for hint in reasons}, {"That settles"})
            names = set(Sheet(puzzle).cousins())
            for nudge in nudges:
                check_nudge(nudge, taught, names)
        except Exception:
            print(f"in {grade} {seed}:", file=sys.stderr)
            raise


for drawings, book in books(range(20)):
    check(drawings, book)

# The largest book, with the longest drawing numbers.
drawings = list(zip(["hard"] * 20 + ["easy"] * 10 + ["medium"] * 19 + ["hard"], range(2**64 - 50, 2**64)))
book = saved_book("hard:20,easy:10,medium:19,hard:1", 2**64 - 50, "white")
check(drawings, book)
for (grade, seed), puzzle, answer in zip(drawings, book.puzzles, book.answers):
    alone = saved_pages("--grade", grade, "--seed", seed, "--paper", "white")
    assert alone == [[puzzle], [answer]], f"{grade} {seed} is drawn differently alone"
