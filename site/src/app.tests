import test_tabs { css, open_tab }
import ./player { drag_along, open_count, square_count, status, tally }

with test_tabs

test "README.md's example solves Nibble no. 1, and shows what it says at each move" {
  tab = open_tab("/?size=nibble&tray=1")
  drag_along(tab, [(1.0, 2.0), (2.0, 2.0)])
  expect square_count(tab) == "2 of 4 squares" and open_count(tab) == 1
  drag_along(tab, [(1.0, 2.0), (0.0, 2.0), (0.0, 1.0)])
  expect square_count(tab) == "4 of 4 squares" and open_count(tab) == 0
  expect tally(tab) == "1 of 4 cut out"
  tab.click("Stamp others")
  expect status(tab) == "Every cookie matches, toppings and all."
}

test "the rules open and close, and shortcuts don't reach the game behind them" {
  tab = open_tab("/")
  tab.click("How to play")
  expect tab.is_visible("The cookies have fused!")
  expect tab.screen().contains("A question mark means") and tab.is_visible("Waiting")
  tab.press("h")
  tab.press("escape")
  expect tab.count(css("dialog")) == 0 and tab.is_disabled("Undo")
}

test "random use never breaks the page" {
  set_time_limit(2m)
  open_tab("/").run_random_steps(80)
}

test "each topping is drawn on its own square" {
  tab = open_tab("/")
  for at in ["2 0", "3 1", "1 2", "4 2"] {
    expect tab.count(css("#board .chocolate[transform='translate({at})']")) == 1
  }

  for at in ["3 0", "2 1", "2 2", "3 2"] {
    expect tab.count(css("#board .cherry[transform='translate({at})']")) == 1
  }
}
