"""Starts the built program, whose path is in PROGRAM."""
import os
import subprocess
from pathlib import Path


def run(*options, **settings):
    """Returns its exit code and what it printed. The settings are those of subprocess.run."""
    return subprocess.run([os.environ["PROGRAM"], *map(str, options)], capture_output=True, text=True, **settings)


def saved_paths(*options):
    """The paths that it prints, in a run that has to succeed."""
    result = run(*options)
    assert result.returncode == 0, f"{options} exited with {result.returncode}: {result.stderr}"
    return [Path(line) for line in result.stdout.splitlines()]
