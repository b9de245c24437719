#!/usr/bin/env python3
"""Checks that with --cousins, no lettering overlaps or leaves its space, however wide the names are."""
import ink
from book import books
from families import FAMILIES, eldest_first
from sheet import Page, Sheet


def strays(texts, left, top, right, bottom):
    for text in texts:
        if not all(left < corner.real < right and top < corner.imag < bottom for corner in ink.letters(text)):
            yield f"{text.words} leaves its space"


def faults_on_either(page, names):
    yield from ink.faults_in_lettering(page)
    yield from strays(page.texts_within(110, 0, 210, 36), 111, 8.5, 199, 32.8)
    yield from ink.faults_on_chairs(page, names)


def faults_on_puzzle(puzzle):
    """Each cousin's words keep between the rules of one row, and the first route space holds its name."""
    for top in range(179, 242, 7):
        yield from strays(puzzle.texts_within(0, top, 100, top + 7), 11.9, top, 106, top + 7)
    yield from strays(puzzle.texts_within(0, 255, 30, 263), 12.3, 255, 28.9, 263.5)


def faults_on_answer(answer):
    """The working keeps to its two columns, and can still be read."""
    for left, right in ((10, 104), (104, 199)):
        texts = answer.texts_within(left, 180, right, 275)
        yield from strays(texts, left, 179, right, 272.7)
        yield from (f"{text.words} is too small" for text in texts if text.size < 2)


def faults_on_hints(page):
    """Nothing runs into the title block, or is smaller than an ordinary habit."""
    yield from ink.faults_in_lettering(page)
    yield from strays(page.texts_within(0, 33, 210, 275), 11, 33, 199, 272.7)
    yield from (f"{text.words} is too small" for text in page.texts if text.size < 2.65)


faults = []
for family in FAMILIES:
    names = {guest.name for guest in eldest_first(family)}
    for drawings, book in books(range(10), "--cousins", family):
        for drawing, puzzle, answer in zip(drawings, map(Sheet, book.puzzles), map(Sheet, book.answers)):
            faults += [f"{drawing}: {fault}" for fault in (
                *faults_on_either(puzzle, names), *faults_on_puzzle(puzzle),
                *faults_on_either(answer, names), *faults_on_answer(answer))]
        for page in map(Page, book.hints):
            faults += [f"{page.title_block()}: {fault}" for fault in faults_on_hints(page)]
assert not faults, "\n".join([*faults, f"{len(faults)} faults"])
