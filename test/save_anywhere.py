#!/usr/bin/env python3
"""Checks that sheets and books land in whatever folder is named, however it's reached.

The limits in package.stet only judge links on a real disk, so this runs the built program.
"""
import os
from pathlib import Path

import program

# The options for each job, and the files that it saves.
JOBS = [([], ["dumpling-easy-1.svg", "dumpling-easy-1-answer.svg"]),
        (["--book", "easy:1"], [f"dumpling-book-1{part}.html" for part in ("", "-hints", "-answers")])]

# The ways to reach a folder from home/. None leaves the option out.
FOLDERS = [".", "..", "plain", "../shelf", "near", "far", "absolute", "chain", "plain/far", "../doorway"]
OUTS = [None] + [start + folder + end for start in ("", "{home}/") for folder in FOLDERS
                 for end in ("", "/", "/new/folder")]


def lay_out(top):
    for folder in ("home/plain", "shelf"):
        (top / folder).mkdir(parents=True)
    links = {"home/near": "plain", "home/far": "../shelf", "home/absolute": top / "shelf",
             "home/chain": "far", "home/plain/far": "../../shelf", "doorway": "home"}
    for link, target in links.items():
        (top / link).symlink_to(target)


def files_under(top):
    return {Path(folder, name) for folder, _, names in os.walk(top) for name in names}


def saves_there(top, out, job, names):
    """All the files are saved there and nothing is saved elsewhere, and the printed paths lead to them."""
    lay_out(top)
    home = top / "home"
    option = ["--out", out.format(home=home)] if out else []
    run = program.run("--seed", 1, *job, *option, cwd=home)
    expected = [home.joinpath(*option[1:], name).resolve() for name in names]
    printed = [(home / line).resolve() for line in run.stdout.splitlines()]
    return (run.returncode, run.stderr, printed, files_under(top)) == (0, "", expected, set(expected))


cases = [(out, *job) for out in OUTS for job in JOBS]
failed = [case[:2] for number, case in enumerate(cases) if not saves_there(Path(str(number)).resolve(), *case)]
assert not failed, f"{len(failed)} of {len(cases)} runs didn't save to their folders: {failed}"
