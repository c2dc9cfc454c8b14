#!/usr/bin/env python3
"""Checks that every button that can be pressed can be read, on each screen, in light and dark mode."""
import sys

sys.dont_write_bytecode = True
from support.chromium import open_tab

# WCAG's least contrasts.
FOR_WORDS, FOR_ICONS = 4.5, 3


def screens(tab):
    """Plays Nibble no. 1, and stops at each screen with the label of a button that has to be on it."""
    yield "Stamp others"
    tab.press("How to play")
    yield "Let's bake"
    tab.press("Let's bake")
    assert not tab.has("dialog")

    # This enables every tool, and leaves the cutter fitting the picked chip in only some ways.
    for label in ["1 left", "2 left", "Undo"]:
        tab.press(label)
    tab.click_slab(2, 0)
    tab.wait_for("document.querySelector('.ruled-out')")
    yield "Copy borders"

    tab.press("Start over")
    for _ in range(10):
        if not tab.has(".applause"):
            tab.press("Hint")
    tab.press("Cookie jar, 1")
    yield "Close"
    tab.press("Close")
    yield "Bake another tray"
    tab.press("Bake another tray")
    tab.wait_for("document.querySelector('#board')")
    yield "Previous tray"


def faults_in(tab):
    main_colors = {}
    for expected in screens(tab):
        for state in ["at rest", "hovered"]:
            tab.set_hovered(state == "hovered")
            buttons = tab.read_buttons()
            assert any(button["label"] == expected for button in buttons), expected

            # The cutter's squares are a grid to draw on, where a blank one means that it's unmarked.
            for button in (it for it in buttons if not it["is_square"]):
                seen = f"{button['label']}, {state}, is {button['colors']}"
                if button["contrast"] < (FOR_WORDS if button["has_words"] else FOR_ICONS):
                    yield f"{seen}, a contrast of {button['contrast']:.2f}"
                if button["is_main"] and button["colors"] != main_colors.setdefault(state, button["colors"]):
                    yield f"{seen}, but Stamp others is {main_colors[state]}"


faults = []
with open_tab() as tab:
    for scheme in ["light", "dark"]:
        for width, height in [(1280, 800), (390, 800)]:
            tab.start_game(scheme, width, height)
            faults += [f"{scheme}, {width} by {height}: {fault}" for fault in faults_in(tab)]

sys.exit("\n".join(faults) or 0)
