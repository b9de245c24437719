#!/usr/bin/env python3
"""Checks that the sheets land in whatever folder is named, however it's reached.

The limits in package.stet only judge links on a real disk, so this runs the built program.
"""
import os
import subprocess
from pathlib import Path

NAMES = ["dumpling-easy-1.svg", "dumpling-easy-1-answer.svg"]

# The ways to reach a folder from home/. None leaves the option out.
FOLDERS = [".", "..", "plain", "../shelf", "near", "far", "absolute", "chain", "plain/far", "../doorway"]
OUTS = [None] + [start + folder + end for start in ("", "{home}/") for folder in FOLDERS
                 for end in ("", "/", "/new/folder")]


def lay_out(top):
    for folder in ("home/plain", "shelf"):
        (top / folder).mkdir(parents=True)
    links = {"home/near": "plain", "home/far": "../shelf", "home/absolute": top / "shelf",
             "home/chain": "far", "home/plain/far": "../../shelf", "doorway": "home"}
    for link, target in links.items():
        (top / link).symlink_to(target)


def files_under(top):
    return {Path(folder, name) for folder, _, names in os.walk(top) for name in names}


def saves_there(top, out):
    """Both sheets are saved there and nothing is saved elsewhere, and the printed paths lead to them."""
    lay_out(top)
    home = top / "home"
    option = ["--out", out.format(home=home)] if out else []
    run = subprocess.run([os.environ["PROGRAM"], "--seed", "1", *option], cwd=home,
                         capture_output=True, text=True)
    expected = [home.joinpath(*option[1:], name).resolve() for name in NAMES]
    printed = [(home / line).resolve() for line in run.stdout.splitlines()]
    return (run.returncode, run.stderr, printed, files_under(top)) == (0, "", expected, set(expected))


failed = [out for case, out in enumerate(OUTS) if not saves_there(Path(str(case)).resolve(), out)]
assert not failed, f"{len(failed)} of {len(OUTS)} folders didn't get their sheets: {failed}"
