"""The paper that each mark covers, as a convex outline: a list of corners, which are complex numbers."""
import cmath
import math

# Helvetica's widths in thousandths of the size, as Chromium measures them in Liberation Sans.
REGULAR = {222: "ijl’", 278: " ,.:;IftÌÍÎÏìíîï", 333: "r-", 389: "*", 500: "Jcksvxyzçýÿ",
           556: "0123456789?Labdeghnopqu–àáâãäåèéêëðñòóôõöùúûüþ", 611: "FTZßø", 667: "ABEKPSVXYÀÁÂÃÄÅÈÉÊËÝÞ",
           722: "CDHNRUwÇÐÑÙÚÛÜ", 778: "GOQÒÓÔÕÖØ", 833: "Mm", 889: "æ", 944: "W", 1000: "→Æ"}
BOLD = {278: " ,.Iijl’ÌÍÎÏìíîï", 333: ":ft-", 389: "*r", 500: "z", 556: "0123456789Jaceksvxy–àáâãäåçèéêëýÿ",
        611: "FLTZbdghnopqußðñòóôõöøùúûüþ", 667: "EPSVXYÈÉÊËÝÞ", 722: "ABCDHKNRUÀÁÂÃÄÅÇÐÑÙÚÛÜ",
        778: "GOQwÒÓÔÕÖØ", 833: "M", 889: "mæ", 944: "W", 1000: "→Æ"}
WIDTHS = {(letter, bold): width / 1000 for bold, table in ((False, REGULAR), (True, BOLD))
          for width, letters in table.items() for letter in letters}


def box(origin, direction, left, top, right, bottom):
    corners = ((left, top), (right, top), (right, bottom), (left, bottom))
    return [origin + direction / abs(direction) * complex(*corner) for corner in corners]


def letters(text):
    width = text.size * sum(WIDTHS[letter, text.bold] for letter in text.words)
    left = {"start": 0, "middle": -width / 2, "end": -width}[text.anchor]
    baseline = 0.36 * text.size if text.anchor == "middle" else 0
    descent = 0.21 * text.size if set(text.words) & set("gjpqy,QÇçýþÿ") else 0
    ascent = 0.9 if any("À" <= letter <= "ÿ" for letter in text.words) else 0.72
    return box(complex(*text.at), cmath.rect(1, math.radians(text.turn)),
               left, baseline - ascent * text.size, left + width, baseline + descent)


def shaft(arrow):
    tail, tip = complex(*arrow.tail), complex(*arrow.tip)
    return box(tail, tip - tail, 0, -0.25, abs(tip - tail), 0.25)


def head(arrow):
    tail, tip = complex(*arrow.tail), complex(*arrow.tip)
    back = 3 * (tail - tip) / abs(tail - tip)
    return [tip, *(tip + back * cmath.rect(1, math.radians(angle)) for angle in (-17, 17))]


def disc(circle):
    return [complex(*circle.center) + cmath.rect(circle.radius, math.tau * at / 24) for at in range(24)]


def touch(a, b):
    """Two convex outlines are apart just when an edge of one has all of the other beyond it."""
    for outline in (a, b):
        for start, end in zip(outline, outline[1:] + outline[:1]):
            across_a, across_b = ([(corner / (end - start)).imag for corner in each] for each in (a, b))
            if max(across_a) < min(across_b) or max(across_b) < min(across_a):
                return False
    return True


def faults_in_lettering(sheet):
    """No words cross the border, or touch other words."""
    lettering = sorted(((letters(text), text.words) for text in sheet.texts),
                       key=lambda each: min(corner.imag for corner in each[0]))
    for at, (outline, words) in enumerate(lettering):
        if not all(8.5 < corner.real < 201.5 and 8.5 < corner.imag < 288.5 for corner in outline):
            yield f"{words} crosses the border"
        bottom = max(corner.imag for corner in outline)
        for other, other_words in lettering[at + 1:]:
            if min(corner.imag for corner in other) > bottom:
                break
            if touch(outline, other):
                yield f"{words} touches {other_words}"


def faults_on_chairs(sheet, names):
    """A name on the plan is inside its chair, and inside the eater's ring."""
    for text in sheet.texts:
        if text.words in names and math.dist(text.at, sheet.center) < 55:
            radius = min(circle.radius for circle in sheet.circles if math.dist(circle.center, text.at) < 0.1)
            if max(abs(corner - complex(*text.at)) for corner in letters(text)) > radius - 0.25:
                yield f"{text.words} leaves its chair"
