#!/usr/bin/env python3
"""Prints each kind of file from Chromium, left to its defaults, and checks that each sheet takes one A4 page."""
import os
import re
import shutil
import subprocess
import sys
from pathlib import Path

import program
from sheet import same


def printed_pages(file):
    """The size of each page, in millimeters."""
    pdf = file.with_suffix(".pdf")
    # Chromium's sandbox won't start for root, and it only opens our own sheet.
    subprocess.run(["chromium", "--headless", "--no-sandbox", "--disable-gpu", "--user-data-dir=profile",
                    f"--print-to-pdf={pdf}", file.as_uri()], check=True, capture_output=True, timeout=120)
    boxes = re.findall(rb"/MediaBox \[0 0 ([\d.]+) ([\d.]+)\]", pdf.read_bytes())
    return [tuple(round(float(points) * 25.4 / 72) for points in box) for box in boxes]


if not shutil.which("chromium"):
    Path(os.environ["SKIP_FILE"]).write_text("Chromium isn't installed")
    sys.exit()

for paper in ("blue", "white"):
    paths = program.saved_paths("--seed", 1, "--paper", paper, "--out", paper)
    same([printed_pages(path.resolve()) for path in paths], [[(210, 297)]] * 2)

for plan, paper in (("easy:1", "white"), ("easy:17,medium:17,hard:16", "blue")):
    for path in program.saved_paths("--book", plan, "--seed", 1, "--paper", paper, "--out", paper):
        html = path.read_text("utf-8")
        assert not re.search(r"<script|<link|src=|href=|@import", html), f"{path} doesn't stand alone"
        same(printed_pages(path.resolve()), [(210, 297)] * html.count("<svg "))
