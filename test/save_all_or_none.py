#!/usr/bin/env python3
"""Checks on a real disk that a run replaces all of an earlier one's files, or none."""
import os
import resource
from pathlib import Path

import program
from families import FAMILIES
from sheet import same

# An earlier run's options, a later one's, and a limit on size that only the later one's answers meet.
JOBS = [(["--book", "easy:6"], ["--book", "hard:6"], 300 * 1024), ([], ["--cousins", FAMILIES[0]], 60_000)]


def run(home, options, max_bytes=None):
    def limit():
        resource.setrlimit(resource.RLIMIT_FSIZE, (max_bytes, max_bytes))
    return program.run("--seed", 5, *options, cwd=home, preexec_fn=limit if max_bytes else None)


def state(home):
    return {path: (path.lstat().st_mode, path.is_file() and path.read_bytes()) for path in home.rglob("*")}


def check_unsaved(home, options, path, max_bytes=None):
    before, result = state(home), run(home, options, max_bytes)
    same((result.returncode, result.stdout, result.stderr.count("\n")), (1, "", 1))
    assert f'"{path}": ' in result.stderr, result.stderr
    assert state(home) == before, f"failing to save {path} changed the folder"


def check(home, earlier, later, max_bytes):
    home.mkdir()
    paths = run(home, earlier).stdout.splitlines()
    check_unsaved(home, later, paths[-2], max_bytes)
    for path in paths:
        for block, unblock in ((os.mkdir, os.rmdir), (os.mkfifo, os.remove), (lambda at: at.symlink_to("x"), os.remove)):
            (home / path).rename(home / "kept")
            block(home / path)
            check_unsaved(home, later, path)
            unblock(home / path)
            (home / "kept").rename(home / path)

    before = state(home)
    same(run(home, later).stdout.splitlines(), paths)
    same({path for path, now in state(home).items() if now != before[path]}, {home / path for path in paths})


for number, (earlier, later, max_bytes) in enumerate(JOBS):
    check(Path(f"here{number}"), earlier, later, max_bytes)
    check(Path(f"out{number}"), [*earlier, "--out", "club"], [*later, "--out", "club"], max_bytes)
