// When the cutter can't go on a chip, the message line blames what's really in the way.
import test_tabs { css, open_tab }
import ./player { click_at, drag_along, mark_cutter, stamp_count, status }

with test_tabs

const blames_a_stamp =
  "Another stamp is in the way on this chip. Turn that stamp, or change the cutter."

const blames_a_cut = "A cut is in the way on this chip. Mend it, or change the cutter."
const blames_dough = "Dough can't cover a cherry. Try making one of your Dough squares the cherry."
const blames_the_cutter = "Your cutter doesn't fit on this chip, however it's turned."

test "a wrong stamp that's in the way of a right cutter gets the blame" {
  tab = open_tab("/?size=nibble&tray=3")
  mark_cutter(tab, ["1 left", "1 left, 1 up"], "2 left")
  click_at(tab, 2.0, 2.0)
  expect tab.name_of(css(".way[aria-pressed=true]")) == "Upright"
  each(
    click_at(tab, 2.0, 1.0),
    drag_along(tab, [(2.0, 1.0), (3.0, 1.0)]),
    tab.click("Stamp others"),
  )
  expect status(tab) == blames_a_stamp and stamp_count(tab) == 1
}

test "a wrong cut that's in the way of a right cutter gets the blame" {
  tab = open_tab("/")
  mark_cutter(tab, ["1 left", "1 left, 1 up"], "1 right")
  click_at(tab, 1.5, 2.0)
  each(
    click_at(tab, 1.0, 2.0),
    drag_along(tab, [(1.0, 2.0), (0.0, 2.0)]),
    tab.click("Stamp others"),
  )
  expect status(tab) == blames_a_cut and stamp_count(tab) == 0
}

test "the right shape, drawn all in Dough, is asked for its cherry" {
  tab = open_tab("/")
  for square in ["1 left", "1 left, 1 up", "1 right"] { tab.click(square) }
  each(
    click_at(tab, 1.0, 2.0),
    drag_along(tab, [(1.0, 2.0), (0.0, 2.0)]),
    tab.click("Stamp others"),
  )
  expect status(tab) == blames_dough and stamp_count(tab) == 0
  for control in ["Cherry", "1 right: Dough", "Stamp others"] { tab.click(control) }
  expect status(tab) == "Every cookie matches, toppings and all."
}

test "a cutter that wouldn't fit even a clean slab gets the blame itself" {
  tab = open_tab("/")
  mark_cutter(tab, [], "3 right")
  click_at(tab, 1.0, 2.0)
  expect status(tab) == blames_the_cutter and stamp_count(tab) == 0
}
