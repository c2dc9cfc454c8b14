#!/usr/bin/env python3
"""Checks that the whole slab and the message line stay in sight, in windows of every size that README.md allows."""
import json
import pathlib
import random
import re
import sys

sys.dont_write_bytecode = True
from support.chromium import open_tab

SIGHT = (pathlib.Path(__file__).parent / "support/sight.js").read_text()
SOURCE = pathlib.Path(__file__).parent.parent / "site/src"

# Every sentence in the files that write to the message line. Each hole in one is a number.
MESSAGES = [
    re.sub(r"\{.*?\}", "14", sentence)
    for name in ["status", "stamping", "rules/hints", "rules/sketch"]
    for sentence in re.findall(r'"([A-Z][^"\n]*[.?])"', (SOURCE / f"{name}.stet").read_text())
]
assert len(MESSAGES) > 40

# A layout is tightest on either side of a size where it changes, so those are tried with the rest.
STYLES = "".join(path.read_text() for path in [SOURCE.parent / "style.css", *SOURCE.glob("*.css")])
QUERIES = " ".join(re.findall(r"@media[^{]*", STYLES))


def lengths(side, least, most):
    """The ends of a range of widths or heights, and each place in it where the layout changes."""
    changes = [int(n) * (16 if unit == "rem" else 1) for n, unit in re.findall(side + r"\W+(\d+)(rem|px)", QUERIES)]
    return sorted({least, most} | {it + step for it in changes for step in [-1, 0, 1] if least <= it + step <= most})


def windows(widths, heights):
    """Windows within these ranges: the tightest, and some at random."""
    draw = random.Random(0).randint
    tightest = [(width, height) for width in lengths("width", *widths) for height in lengths("height", *heights)]
    return tightest + [(draw(*widths), draw(*heights)) for _ in range(30)]


def least_square(width, height):
    """How wide README.md says that the squares of Giant no. 3 are."""
    limits = [(1280, 800, 43), (960, 540, 24)] + ([(360, 640, 24)] if height >= width else [])
    return next((square for across, down, square in limits if width >= across and height >= down), 0)


def faults_in(tab, sizes):
    for width, height in sizes:
        tab.call("Emulation.setDeviceMetricsOverride", width=width, height=height, deviceScaleFactor=1, mobile=False)
        wanted = {"messages": MESSAGES, "leastSquare": least_square(width, height)}
        if faults := tab.run(f"faultsOfSight({json.dumps(wanted)})"):
            yield f"{width} by {height}: {'; '.join(faults)}"


SIZES = windows((320, 479), (380, 1000)) + windows((568, 1920), (320, 1400)) + windows((960, 1280), (540, 800))

faults = []
with open_tab() as tab:
    for has_touch in [False, True]:
        tab.call("Emulation.setTouchEmulationEnabled", enabled=has_touch)
        tab.start_game("light", 1280, 800, "/?size=giant&tray=3")
        tab.run(SIGHT)
        assert tab.run("matchMedia('(pointer: coarse)').matches") == has_touch
        device = "touch" if has_touch else "mouse"

        # This enables the buttons under Stamp it.
        tab.click_slab(5, 5)
        faults += [f"{device}, {fault}" for fault in faults_in(tab, SIZES)]
        while not tab.has(".applause"):
            tab.press("Hint")
        faults += [f"{device}, solved, {fault}" for fault in faults_in(tab, SIZES)]

sys.exit("\n".join(faults) or 0)
