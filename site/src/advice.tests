// The message line never asks for more squares once the cutter has them all.
import test_tabs { BrowserTab, css, open_tab }
import ./player { click_at, drag_along, status, tally, whole_but_undecided }

with test_tabs

const nibble_5 = "/?size=nibble&tray=5"

fn ice_top_left_of_nibble_5(tab: BrowserTab) {
  drag_along(tab, [(0.0, 2.0), (0.0, 1.0), (1.0, 1.0), (0.0, 1.0), (0.0, 0.0)])
}

test "a whole cutter that fits each bare chip several ways says so, with nothing to undo" {
  tab = open_tab(nibble_5)
  ice_top_left_of_nibble_5(tab)
  tab.click("Stamp others")
  expect status(tab) == "Stamped 1 cookie where the cutter fits only one way."
  saved = tab.stored(:local, "diary") else panic("the move was saved")
  tab.click("Stamp others")
  expect status(tab) == whole_but_undecided and tally(tab) == "2 of 4 cut out"
  expect tab.stored(:local, "diary") == saved
  tab.click("Undo")
  expect tally(tab) == "1 of 4 cut out"
}

test "clicking a chip, as the line says to, solves the slab" {
  tab = open_tab(nibble_5)
  ice_top_left_of_nibble_5(tab)
  for _ in 0..2 { tab.click("Stamp others") }
  expect status(tab) == whole_but_undecided
  (column, clicks) = each((1.0, 1), (2.0, 2))
  for _ in 0..clicks { click_at(tab, column, 2.0) }
  expect status(tab) == "Every cookie matches, toppings and all."
}

test "a cutter that's a square short is still to be added to" {
  tab = open_tab(nibble_5)
  drag_along(tab, [(0.0, 2.0), (0.0, 0.0)])
  tab.click("Stamp others")
  expect tab.texts(css(".square-count")) == ["3 of 4 squares"] and tab.count(css(".stamp")) == 1
  expect status(tab)
    == "The cutter still fits each bare chip in more than one way. Add to it first."
}

test "a whole cutter is stamped for as long as some chip takes it in only one way" {
  tab = open_tab("/?size=snack&tray=7")
  drag_along(tab, [(1.0, 1.0), (1.0, 2.0), (0.0, 2.0), (1.0, 2.0), (1.0, 4.0)])
  for stamped in ["2 cookies", "1 cookie"] {
    tab.click("Stamp others")
    expect status(tab) == "Stamped {stamped} where the cutter fits only one way."
  }

  tab.click("Stamp others")
  expect status(tab) == whole_but_undecided and tally(tab) == "4 of 6 cut out"
}

test "a whole cutter that's wrong gets the same message as a right one" {
  tab = open_tab("/?size=nibble&tray=13")
  for square in ["1 right", "1 right, 1 up", "1 right, 1 down"] { tab.click(square) }
  tab.click("Stamp others")
  expect status(tab) == whole_but_undecided and tab.count(css(".stamp")) == 0
}
