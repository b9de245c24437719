#!/usr/bin/env python3
"""Checks that the same options go on giving the same files, byte for byte.

A drawing number has to repeat its puzzle, so that an answer can be drawn for a sheet that was printed
long ago. If a change is meant to alter the pages, look at them, and then pin the digests that this prints.
"""
import hashlib

import program
from families import FAMILIES

# Each job's options, and the SHA-256 of its files in the order in which their paths are printed.
PINS = [
    (["--book", "easy:8", "--seed", 12],
     "61112bf746f0a5afbb0659ad781c6c632b42d5ea7df1df6614d9ba77bdcde866"),
    (["--book", "medium:8", "--seed", 12],
     "03d036748d2fd2692ff12c596e3ac7856d61e3f7b7056399355c16b2544b84f9"),
    (["--book", "hard:8", "--seed", 12],
     "9dc412dcebd1e7b6a35710e6986cc37e326b799ba8ecd4b5990232071d027d5b"),
    (["--grade", "medium", "--seed", 31],
     "0a395f62f835c508d6e0d74db04dc0ff6a3a5b8340d1c68847338ee0c61afb1b"),
    (["--grade", "easy", "--seed", 47, "--paper", "white"],
     "1f70a5e85b350a14bf3a633b6a25121784463a0680ac87d40739ae94b1da2a03"),
]

# The same for one book, with each list in FAMILIES. Their names are what tries the measuring of text.
FAMILY_BOOK = ["--book", "easy:2,medium:3,hard:3", "--seed", 12]
FAMILY_PINS = [
    "7c35370312208ec61cf1e227125a077ca3ffc52e1716b6e44ea49a88e6b3eed7",
    "e3b4bee86e083f2d0daeb53125942182874bbe0ca11a5a0ed53835a8227b500f",
    "cfc504648771601295eb2050a0d299d01ca89cbff5e2ac259ec1fb3fa3af4139",
    "2e92ab5ea521ac934ebe2585befa9f22371dea43f21dfa7cb9565e9686c0cffd",
    "f826538c04c4841936ee151321508bafa0dbb0fb469db14f845857c4822cddd3",
    "b3f4ebbb02dac912a6fffd7914cb5529d9f26a61b5f4248aa12f26c05136fb9e",
    "8a2b667c9ede5c544415f38a91b157c9d1caf1e9e93a818a8b01c25817ce08a1",
]


def digest(options):
    return hashlib.sha256(b"".join(path.read_bytes() for path in program.saved_paths(*options))).hexdigest()


jobs = PINS + [([*FAMILY_BOOK, "--cousins", family], pin) for family, pin in zip(FAMILIES, FAMILY_PINS, strict=True)]
changed = [f"{options} now gives {found}" for options, pin in jobs if (found := digest(options)) != pin]
assert not changed, "\n".join(changed)
