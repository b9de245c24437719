#!/usr/bin/env python3
"""Prints each kind of sheet from Chromium, left to its defaults, and checks that it takes one A4 page."""
import os
import re
import shutil
import subprocess
import sys
from pathlib import Path

from sheet import same


def printed_pages(svg):
    """The size of each page, in millimeters."""
    pdf = svg.with_suffix(".pdf")
    # Chromium's sandbox won't start for root, and it only opens our own sheet.
    subprocess.run(["chromium", "--headless", "--no-sandbox", "--disable-gpu", "--user-data-dir=profile",
                    f"--print-to-pdf={pdf}", svg.as_uri()], check=True, capture_output=True, timeout=120)
    boxes = re.findall(rb"/MediaBox \[0 0 ([\d.]+) ([\d.]+)\]", pdf.read_bytes())
    return [tuple(round(float(points) * 25.4 / 72) for points in box) for box in boxes]


if not shutil.which("chromium"):
    Path(os.environ["SKIP_FILE"]).write_text("Chromium isn't installed")
    sys.exit()

for paper in ("blue", "white"):
    command = [os.environ["PROGRAM"], "--seed", "1", "--paper", paper, "--out", paper]
    paths = subprocess.check_output(command, text=True).splitlines()
    same([printed_pages(Path(path).resolve()) for path in paths], [[(210, 297)]] * 2)
