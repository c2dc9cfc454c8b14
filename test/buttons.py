#!/usr/bin/env python3
"""Checks that the buttons can be read, in light and dark mode."""
import sys

sys.dont_write_bytecode = True
from support.chromium import open_tab

faults = []


def reading_of(tab, label):
    [reading] = [it for it in tab.read_buttons() if it["label"] == label]
    return reading


def expect_readable(place, reading):
    if reading["contrast"] < 4.5:
        faults.append("{}: {label} is {colors}, a contrast of {contrast:.2f}".format(place, **reading))


def solve(tab):
    for _ in range(10):
        if not tab.has(".applause"):
            tab.press("Hint")


def check_how_to_play(tab, place):
    main = reading_of(tab, "Stamp others")
    tab.press("How to play")
    way_out = reading_of(tab, "Let's bake")
    expect_readable(place, way_out)
    if way_out["colors"] != main["colors"]:
        faults.append(f"{place}: Let's bake is {way_out['colors']}, but Stamp others is {main['colors']}")
    tab.press("Let's bake")
    assert not tab.has("dialog")


def check_solved_tray(tab, place):
    solve(tab)
    tab.press("Cookie jar, 1")
    expect_readable(place, reading_of(tab, "Close"))
    tab.press("Close")
    expect_readable(place, reading_of(tab, "Bake another tray"))


with open_tab() as tab:
    for scheme in ["light", "dark"]:
        for width, height in [(1280, 800), (390, 800)]:
            place = f"{scheme}, {width} by {height}"
            tab.start_game(scheme, width, height)
            check_how_to_play(tab, place)
            check_solved_tray(tab, place)

sys.exit("\n".join(faults) or 0)
