// How long a message stays on the line, when another cookie is picked or another tab moves.
import random
import test_tabs { css, open_tab }
import ./player {
  click_at, drag_along, is_picked, leave_a_square_waiting, mark_cutter, nibble_5, saved_work,
  stamp_count, status, store_work, wander, way_count,
}
import ./rules/careful { open_work, slip }
import ./rules/tray { Tray }
import ./stamping { icing_waits }

with test_tabs

test "icing is said to wait only while its cookie is picked, but a hint stays" {
  tab = open_tab("/")
  leave_a_square_waiting(tab)
  click_at(tab, 1.0, 2.0)
  expect status(tab)
    == "Click a chip to stamp your cutter on it. Whatever you add to one cookie shows on them all."
  click_at(tab, 4.0, 2.0)
  expect status(tab) == icing_waits
  tab.click("Hint")
  hint = status(tab)
  click_at(tab, 1.0, 2.0)
  expect status(tab) == hint and hint != icing_waits and tab.count(css(".spotlight")) == 2
}

test "the line says that icing waits even beside a burnt piece, and only of the picked cookie" {
  tab = open_tab("/")
  drag_along(tab, [(1.0, 2.0), (0.0, 2.0)])
  drag_along(tab, [(3.5, 0.5), (4.5, 0.5)])
  click_at(tab, 3.5, 0.0)
  expect status(tab).starts_with("The burnt piece")
  drag_along(tab, [(4.0, 2.0), (5.0, 2.0)])
  expect status(tab) == icing_waits
  click_at(tab, 3.5, 0.0)
  click_at(tab, 1.0, 2.0)
  expect status(tab).starts_with("Click a chip")
}

test "another stamp is said to be in the way only while the blocked chip is picked" {
  tab = open_tab("/?size=nibble&tray=3")
  mark_cutter(tab, ["1 left", "1 left, 1 up"], "2 left")
  click_at(tab, 2.0, 2.0)
  tab.click("Stamp others")
  expect status(tab).starts_with("Another stamp is in the way")
  click_at(tab, 2.0, 2.0)
  expect way_count(tab) == "Fits this chip 4 ways"
  expect status(tab)
    == "The burnt piece can't make whole cookies. Each needs 4 squares, one chip and one cherry."
}

test "a message goes when another tab changes the work that it was about, and not before" {
  (first, second) = (open_tab("/"), open_tab(nibble_5))
  first.click("Cherry")
  first.click("1 right")
  first.click("Stamp others")
  second.click("1 up")
  expect status(first).ends_with("Add to it first.")
  second.visit("/?size=nibble&tray=1")
  for square in ["1 left", "1 left, 1 up"] { second.click(square) }
  expect status(first) == "That's a whole cutter. Does it fit on every chip?"
}

test "a refusal from the cutter's panel outlasts a pick, and one of a drag doesn't" {
  tab = open_tab("/")
  leave_a_square_waiting(tab)
  chip_stays = "The chip stays where it is. Build the cutter around it."
  tab.click("The chip")
  expect status(tab) == chip_stays
  click_at(tab, 1.0, 2.0)
  expect status(tab) == chip_stays
  drag_along(tab, [(0.0, 2.0), (0.0, 3.0)])
  expect status(tab) == "There's no dough there."
  click_at(tab, 4.0, 2.0)
  expect status(tab) == icing_waits
}

test "the message that every chip has a stamp outlasts a pick, and leaves nothing to undo" {
  tab = open_tab("/")
  for (x, y) in [(2.0, 0.0), (3.0, 1.0), (1.0, 2.0), (4.0, 2.0)] { click_at(tab, x, y) }
  tab.click("Stamp others")
  expect status(tab) == "Every chip has a stamp already."
  click_at(tab, 2.0, 0.0)
  expect status(tab) == "Every chip has a stamp already."
  tab.click("Undo")
  expect stamp_count(tab) == 3
}

// How each message begins that isn't about a cookie. Any other is, unless it's a hint.
const outlasts_a_pick: List<Text> = [
  "Stamped ",
  "Every chip has a stamp",
  "A stamp with a red edge",
  "The cutter is whole",
  "The cutter still fits",
  "To ice a square",
]

test "whatever was said of one cookie, picking another brings back the usual advice" {
  set_time_limit(4m)
  tray = Tray { serving: :nibble, number: each(1, 3, 28) }
  puzzle = tray.puzzle()
  slab = puzzle.slab
  var rng = random.new(tray.number), cursor = slab.chips()[0], replaced = Set<Text>()
  tab = open_tab("/?size=nibble&tray={tray.number}")
  for _ in 0..120 {
    var work = open_work(puzzle, edit rng)
    if rng.chance(0.5) { slip(edit work, slab, edit rng) }
    store_work(tab, tray, work)
    if tab.is_disabled("Hint") { continue }

    // These are a click, Copy borders, Stamp others and Hint.
    key = ["enter", "enter", "c", "s", "h"][rng.below(5)]
    wander(tab, slab, edit cursor, edit rng)
    tab.press(key)
    if rng.chance(0.5) and not tab.is_disabled("Hint") { tab.press(key) }
    if tab.is_disabled("Hint") or tab.is_disabled("Start over") { continue }
    said = status(tab)
    while not slab.chips().has(cursor) or is_picked(tab, cursor) {
      wander(tab, slab, edit cursor, edit rng)
    }

    tab.press(if saved_work(tab, tray).is_open(cursor) and rng.chance(0.5) { "enter" } else { "p" })
    line = status(tab)
    expect is_picked(tab, cursor)
    if key == "h" or outlasts_a_pick.any(start => said.starts_with(start)) {
      expect line == said
    } else {
      // This leaves the work and the pick as they were, with no message.
      for control in ["Start over", "Undo"] { tab.click(control) }
      expect line == status(tab)
      if line != said { replaced.add(said) }
    }
  }

  expect replaced.size >= 4
}
