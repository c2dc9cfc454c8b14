import test_tabs { css, open_tab }
import ./art/paths
import ./player { click_at, cut_out_c, cut_out_the_rest, cuts, drag_along, status, tally }
import ./rules/grid { Square }

with test_tabs

test "the address chooses the tray, and the links move between trays" {
  set_time_limit(2m)
  tab = open_tab("/?size=snack&tray=2")
  expect tab.texts(css("hgroup")) == ["Snack no. 2 6 cookies of 5 squares"]
  expect tab.count(css("#board .chocolate")) == 6 and tab.count(css("#board .cherry")) == 6
  tab.click("Previous tray")
  expect tab.is_visible("Snack no. 1") and not tab.is_visible("Previous tray")
  tab.click("Giant")
  tab.click("Next tray")
  expect tab.texts(css("hgroup")) == ["Giant no. 2 14 cookies of 7 squares"]
  tab.back()
  expect tab.is_visible("Giant no. 1")
}

test "an address that names no tray gets the first one" {
  tab = open_tab(
    each(
      "/",
      "/?size=huge&tray=2",
      "/?size=snack&tray=0",
      "/?size=snack&tray=x",
      "/?size=snack&tray=9223372036854775807",
    )
  )
  expect tab.is_visible("Nibble no. 1")
}

test "a click on a line cuts it, and another mends it" {
  tab = open_tab("/")
  click_at(tab, 1.45, 1.1)
  expect cuts(tab) == "M1.50 0.50v1"
  click_at(tab, 1.55, 0.9)
  expect cuts(tab) == ""
}

test "a slab can be solved with the knife alone" {
  tab = open_tab("/")
  expect tally(tab) == "0 of 4 cut out"
  cut_out_c(tab)
  expect tally(tab) == "1 of 4 cut out" and tab.count(css(".cut-out")) == 1
  cut_out_the_rest(tab)
  expect tally(tab) == "4 of 4 cut out" and status(tab).starts_with("Every cookie matches")
}

test "a drag that starts on a cut rubs cuts out" {
  tab = open_tab("/")
  cut_out_c(tab)
  drag_along(tab, [(0.5, 1.5), (4.5, 1.5)])
  expect cuts(tab) == "M0.50 0.50v1 M2.50 1.50v1"
}

test "a piece that can't make cookies is burnt" {
  tab = open_tab("/")
  drag_along(tab, [(0.5, 0.5), (0.5, 2.5)])
  expect status(tab).starts_with("The burnt piece")
  expect tab.attribute(css(".spoiled"), "d") == paths.outline([Square(0, 1), Square(0, 2)], 0.1)
}

test "cookies that don't match are pointed out" {
  tab = open_tab("/")
  cut_out_c(tab)
  drag_along(tab, [(2.5, -0.5), (2.5, 1.5)])
  expect tally(tab) == "2 of 4 cut out" and status(tab).ends_with("don't all match.")
}

test "the seams are drawn, and can't be cut" {
  tab = open_tab("/?size=nibble&tray=2")
  seams = Tray { serving: :nibble, number: 2 }.puzzle().slab.seams
  expect tab.attribute(css(".seams"), "d") == paths.lines(seams)
  (a, b) = (seams[0].first, seams[0].second)
  click_at(tab, F64(a.x + b.x) / 2.0, F64(a.y + b.y) / 2.0)
  expect cuts(tab) == ""
}

test "a piece with a seam inside it is no cookie, and the line says so" {
  // These cuts leave four squares that match, and the seam is in the one at the bottom left.
  tab = open_tab("/?size=nibble&tray=10")
  drag_along(tab, [(1.5, -0.5), (1.5, 3.5)])
  drag_along(tab, [(-0.5, 1.5), (3.5, 1.5)])
  expect tally(tab) == "3 of 4 cut out" and tab.count(css(".cut-out")) == 3
  expect status(tab) == "The burnt piece has a seam in it, and a cookie can't cross a seam."
  burnt = [Square(0, 2), Square(1, 2), Square(0, 3), Square(1, 3)]
  expect tab.attribute(css(".spoiled"), "d") == paths.outline(burnt, 0.1)
}

test "a touch that's interrupted cuts nothing" {
  tab = open_tab("/")
  tab.finger_down(css("#board"), 0.5, 1.5)
  tab.finger_move(css("#board"), 1.5, 1.5)
  expect cuts(tab) == "M0.50 1.50h1"
  tab.cancel_touch()
  expect cuts(tab) == ""
}

test "the rules open and close, and shortcuts don't reach the game behind them" {
  tab = open_tab("/")
  tab.click("How to play")
  expect tab.is_visible("The cookies have fused!")
  expect tab.screen().contains("A question mark means") and tab.is_visible("Waiting")
  tab.press("h")
  tab.press("escape")
  expect tab.count(css("dialog")) == 0 and tab.is_disabled("Undo")
}

test "the largest tray fits a small phone" {
  tab = open_tab("/?size=giant&tray=12")
  tab.resize(340, 700)
  expect not tab.overflows_horizontally(css("html"))
}

test "random use never breaks the page" {
  set_time_limit(2m)
  open_tab("/").run_random_steps(80)
}

test "each topping is drawn on its own square" {
  tab = open_tab("/")
  for at in ["2 0", "3 1", "1 2", "4 2"] {
    expect tab.count(css("#board .chocolate[transform='translate({at})']")) == 1
  }

  for at in ["3 0", "2 1", "2 2", "3 2"] {
    expect tab.count(css("#board .cherry[transform='translate({at})']")) == 1
  }
}

test "a second finger neither cuts nor ends the first one's stroke" {
  tab = open_tab("/")
  tab.finger_down(css("#board"), 0.5, 1.5)
  tab.finger_move(css("#board"), 1.5, 1.5)
  tab.finger_down(css("#board"), 3.5, 0.0, finger: 2)
  tab.finger_up(finger: 2)
  expect tab.is_disabled("Undo")
  tab.finger_up()
  expect cuts(tab) == "M0.50 1.50h1"
}
