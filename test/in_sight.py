#!/usr/bin/env python3
"""Checks that the whole slab and the message line stay in sight, in windows of every size that README.md allows."""
import concurrent.futures
import itertools
import json
import pathlib
import random
import re
import sys

sys.dont_write_bytecode = True
from support.chromium import open_tab

USUAL_FONT = 16

# The browser's font, and a range of widths and of heights. Each range starts at one of README.md's limits.
LIMITS = [
    (USUAL_FONT, (320, 479), (380, 1000)),
    (USUAL_FONT, (480, 568), (220, 600)),
    (USUAL_FONT, (534, 568), (265, 320)),
    (USUAL_FONT, (568, 1920), (220, 1400)),
    (USUAL_FONT, (960, 1280), (540, 800)),
    (20, (667, 1920), (331, 1400)),
    (24, (667, 1920), (331, 1400)),
    (24, (390, 666), (664, 1000)),
]

SIGHT = (pathlib.Path(__file__).parent / "support/sight.js").read_text()
SOURCE = pathlib.Path(__file__).parent.parent / "site/src"

# These views have sentences of their own. One in any other file is taken for a message, and each hole in it for a number.
OTHER_PROSE = [SOURCE / f"{name}.stet" for name in ["app", "board", "finale", "help", "jar"]]
MESSAGES = [
    re.sub(r"\{.*?\}", "14", sentence)
    for path in sorted(SOURCE.rglob("*.stet"))
    if path not in OTHER_PROSE
    for sentence in re.findall(r'"([A-Z][^"\n]*[.?])"', path.read_text())
]
assert len(set(MESSAGES)) == 52, f"found {len(set(MESSAGES))} messages: if you added or removed one, change this count"

# A layout is tightest on either side of a size where it changes, so those are tried with the rest.
STYLES = "".join(path.read_text() for path in [*SOURCE.parent.glob("*.css"), *SOURCE.rglob("*.css")])
QUERIES = " ".join(re.findall(r"@media[^{]*", STYLES))


def lengths(side, font, least, most):
    """The ends of a range of widths or heights, and each place in it where the layout changes."""
    changes = [int(n) * (font if unit == "rem" else 1) for n, unit in re.findall(side + r"\W+(\d+)(rem|px)", QUERIES)]
    return sorted({least, most} | {it + step for it in changes for step in [-1, 0, 1] if least <= it + step <= most})


def windows(font, widths, heights):
    """Windows within these ranges: the tightest, and some at random."""
    draw = random.Random(font).randint
    tightest = itertools.product(lengths("width", font, *widths), lengths("height", font, *heights))
    return [*tightest, *[(draw(*widths), draw(*heights)) for _ in range(12)]]


def promises(font, width, height):
    """What README.md says of such a window, with Giant no. 3 in it."""
    squares = [(667, 331, 11)]
    if font == USUAL_FONT:
        squares = [(1280, 800, 43), (960, 540, 24), (534, 265, 11), (480, 220, 8)]
        squares = [(360, 640, 24)] * (height >= width) + squares
    return {
        "leastSquare": max([0] + [square for across, down, square in squares if width >= across and height >= down]),
        "isSideways": width > height and width >= 480,
        "messages": MESSAGES if font == USUAL_FONT and (width >= 568 or height >= 320) else [],
    }


def faults_in(tab):
    for font, widths, heights in LIMITS:
        tab.call("Page.setFontSizes", fontSizes={"standard": font})
        for width, height in windows(font, widths, heights):
            tab.call("Emulation.setDeviceMetricsOverride", width=width, height=height, deviceScaleFactor=1, mobile=False)
            tab.wait_for(f"getComputedStyle(document.documentElement).fontSize == '{font}px'")
            if faults := tab.run(f"faultsOfSight({json.dumps(promises(font, width, height))})"):
                yield f"font {font}, {width} by {height}: {'; '.join(faults)}"


def faults_of(game):
    """Checks a Giant that's being played with a mouse or by touch, or one that's been solved by touch."""
    has_touch = game != "mouse"
    with open_tab() as tab:
        tab.call("Emulation.setTouchEmulationEnabled", enabled=has_touch)
        tab.start_game("light", 1280, 800, "/?size=giant&tray=3")
        tab.run(SIGHT)
        assert tab.run("matchMedia('(pointer: coarse)').matches") == has_touch

        # This enables the buttons under Stamp it.
        tab.click_slab(5, 5)
        while game == "solved" and not tab.has(".applause"):
            tab.press("Hint")
        return [f"{game}, {fault}" for fault in faults_in(tab)]


with concurrent.futures.ThreadPoolExecutor() as pool:
    faults = sum(pool.map(faults_of, ["mouse", "touch", "solved"]), [])

sys.exit("\n".join(faults) or 0)
