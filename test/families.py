"""Lists for --cousins: two ordinary families, and some that are as awkward as the rules allow."""
from collections import namedtuple

Guest = namedtuple("Guest", "name pronoun age")


def made_up(names):
    ages = (50, 99, 1, 10, 98, 9, 33, 2, 71)
    return ",".join(f"{name}:{('he', 'she')[at % 2]}:{age}" for at, (name, age) in enumerate(zip(names, ages)))


FAMILIES = [
    "Priya:she:41,Tom:he:9,Zoë:she:12,Alexander:he:38,Mina:she:15,Rafael:he:22,Wen:she:30,Oscar:he:7,Charlotte:she:19",
    "Émile:he:99,Bo:he:1,Gwendolyn:she:64,McKenna:she:33,Nuño:he:10,Fatima:she:27,Søren:he:58,Yuki:she:4,Hal:he:45",
    made_up("Mohammed Marianne Magdalena MAXIMUS Åsà Ægir ÉLODIE Isla ian".split()),
    made_up("élan Eva bell Jo Joe Joel Þórð Çiçek ßÿ".split()),
    made_up("Æ" * at + "W" + "Æ" * (8 - at) for at in range(9)),  # The widest.
    made_up("O" * at + "Q" + "G" * (8 - at) for at in range(9)),  # Wider than most capitals.
    made_up("Â" + "ý" * at + "Õ" + "ç" * (7 - at) if at < 8 else "Âýýýýýýýý" for at in range(9)),  # The tallest.
]


def eldest_first(family):
    guests = [Guest(name, pronoun, int(age)) for name, pronoun, age in (each.split(":") for each in family.split(","))]
    return sorted(guests, key=lambda guest: -guest.age)
