#!/usr/bin/env python3
"""Solves a hundred trays of each size by hints, and checks that the page is still quick.

Run it from the project's top, after `stet build`. It takes a few minutes.
"""
import os
import statistics
import sys

sys.dont_write_bytecode = True
sys.path.insert(0, "test")
os.environ.setdefault("SITE", "site/tmp/site")
from support.chromium import open_tab

# The first tray of each size that's left once a hundred different puzzles have been solved.
LEFT = {"Nibble": 173, "Snack": 127, "Feast": 105, "Giant": 102}

# How many milliseconds a full jar may add.
ALLOWED = {"open": 600, "first move": 50, "next move": 50, "solving move": 250, "next tray": 250}

HELPERS = """
async function timed(label) {
  const start = performance.now()
  pressable().find(button => labelOf(button) == label).click()
  await new Promise(done => { const { port1, port2 } = new MessageChannel(); port1.onmessage = done; port2.postMessage(0) })
  return performance.now() - start
}

async function solve() {
  const times = []
  while (!document.querySelector(".applause")) times.push(await timed("Hint"))
  return times
}

new MutationObserver((_, observer) => {
  if (!document.querySelector("#board")) return
  window.opened_at = performance.now()
  observer.disconnect()
}).observe(document, { childList: true, subtree: true })
"""


def visit(tab, query):
    tab.run("window.opened_at = undefined")
    tab.call("Page.navigate", url=f"{tab.origin}/?{query}")
    tab.wait_for("window.opened_at")


def times_on(tab, size, diary):
    """The median times of five plays of the same tray, each from the same saved diary."""
    plays = []
    for _ in range(5):
        tab.run("localStorage.clear()" if diary is None else f"localStorage.diary = {diary!r}")
        visit(tab, f"size={size.lower()}&tray={LEFT[size]}")
        moves = tab.run("solve()")
        plays.append([tab.run("opened_at"), moves[0], moves[1], moves[-1], tab.run("timed('Bake another tray')")])
    return dict(zip(ALLOWED, map(statistics.median, zip(*plays))))


faults = []
with open_tab() as tab:
    tab.call("Page.addScriptToEvaluateOnNewDocument", source=HELPERS)
    tab.start_game("light", 1280, 800)
    for size, number in LEFT.items():
        tab.press(size)
        for _ in range(100):
            tab.run("solve().then(() => timed('Bake another tray'))")
        assert tab.run("document.querySelector('h2').textContent") == f"{size} no. {number}"

    diary = tab.run("localStorage.diary")
    for size in LEFT:
        empty, full = times_on(tab, size, None), times_on(tab, size, diary)
        for step, allowed in ALLOWED.items():
            line = f"{size}, {step}: {empty[step]:.0f} ms with an empty jar, and {full[step]:.0f} with a full one"
            print(line)
            if full[step] > empty[step] + allowed:
                faults.append(f"Too slow: {line}")

sys.exit("\n".join(faults) or 0)
