#!/usr/bin/env python3
"""Checks that a book with --cousins is the book without it, cousin for cousin.

The other scripts check the book without it, so this one only has to put the names, ages and pronouns
of the list into that book's words, and compare.
"""
import math
import re
import sys
import unicodedata

from book import books, hints_by_puzzle, rows
from families import FAMILIES, eldest_first
from sheet import Sheet, same
from working import read_steps

SEEDS = range(12, 20)

PRONOUNS = {"he": ("he", "his", "him", "brother"), "she": ("she", "her", "her", "sister")}


def letter(name):
    return unicodedata.normalize("NFD", name)[0].upper()


class Cast:
    """Words a page of one puzzle as it should be with these guests."""

    def __init__(self, puzzle, guests):
        by_age = sorted(puzzle.cousins().items(), key=lambda each: -each[1][0])
        self.guests = {name: guest for (name, _), guest in zip(by_age, guests)}
        self.words = {name: guest.name for name, guest in self.guests.items()}
        for name, guest in self.guests.items():
            rivals = [other for other in guests if other != guest and letter(other.name) == letter(guest.name)]
            is_clear = guest.name[0].isupper() and letter(guest.name) != "I" and not rivals
            self.words[name[0]] = guest.name[0] if is_clear else guest.name

    def reword(self, words, owner=None):
        """A pronoun is the owner's, and a brother or sister is the cousin who's named next."""
        def word(m):
            if m[0] in ("brother", "sister"):
                return PRONOUNS[self.guests[re.match(r" (\w+)", words[m.end():])[1]].pronoun][3]
            if m[0] in ("he", "she", "his", "her", "him"):
                is_object = re.match(r"\.| no choice", words[m.end():])
                return PRONOUNS[self.guests[owner].pronoun][0 if m[0] in ("he", "she") else 2 if is_object else 1]
            if words[m.start():].startswith("A pass"):
                return m[0]
            return self.words.get(m[0], m[0])
        return re.sub(r"\w+", word, words)


def shapes(svg):
    return re.findall(r"<path .*", svg)


def on_the_plan(page):
    return [text.words for text in page.texts if math.dist(text.at, page.center) < 55]


def check_puzzle(cast, usual, ours):
    same(on_the_plan(ours), [cast.reword(words) for words in on_the_plan(usual)])
    same(ours.words_within(0, 245, 210, 297), " ".join(
        cast.guests[words].name if words in cast.guests else words
        for words in (text.words for text in usual.texts_within(0, 245, 210, 297))))
    for top, (name, guest) in zip(range(179, 242, 7), cast.guests.items()):
        same([ours.words_within(left, top, right, top + 7) for left, right in ((0, 20), (20, 35), (35, 100))],
             [guest.name, str(guest.age), cast.reword(usual.cousins()[name][1], name)])


def check_answer(cast, usual, ours):
    same(on_the_plan(ours), [cast.reword(words) for words in on_the_plan(usual)])
    verdict = usual.words_within(110, 0, 210, 33)
    same(ours.words_within(110, 0, 210, 33), cast.reword(verdict, verdict.split()[0]))
    same(ours.words_within(139, 108, 210, 170), cast.reword(usual.words_within(139, 108, 210, 170)))
    same(read_steps(ours), [step._replace(words=cast.reword(step.words), gains=cast.reword(step.gains))
                            for step in read_steps(usual)])


def check_hints(cast, usual, ours):
    usual_steps, our_steps = ([hint for page in pages for hint in page.hints()] for pages in (usual, ours))
    same([hint[:4] for hint in our_steps], [(*hint[:3], cast.reword(hint.where)) for hint in usual_steps])
    for before, after in list(zip(usual_steps, our_steps))[len(usual[0].hints()):]:
        same(rows(after), [tuple(cast.reword(words, row.label.split()[0]) for words in row) for row in rows(before)])


def check(drawings, usual, ours, guests):
    same((ours.teaching, len(ours.puzzles), len(ours.answers)), (usual.teaching, len(drawings), len(drawings)))
    same(*([shapes(svg) for svg in book.puzzles + book.answers] for book in (ours, usual)))
    hints = [hints_by_puzzle(book) for book in (usual, ours)]
    for at, (grade, seed) in enumerate(drawings):
        try:
            cast = Cast(Sheet(usual.puzzles[at]), guests)
            check_puzzle(cast, Sheet(usual.puzzles[at]), Sheet(ours.puzzles[at]))
            check_answer(cast, Sheet(usual.answers[at]), Sheet(ours.answers[at]))
            check_hints(cast, hints[0][at], hints[1][at])
        except Exception:
            print(f"in {grade} {seed}, with {guests}:", file=sys.stderr)
            raise


usual_books = list(books(SEEDS))
for family in FAMILIES:
    for (drawings, usual), (_, ours) in zip(usual_books, books(SEEDS, "--cousins", family)):
        check(drawings, usual, ours, eldest_first(family))
