// Cutting the slab, and what the page makes of the pieces.
import test_tabs { css, open_tab }
import ./art/paths
import ./player { click_at, cut_out_c, cut_out_the_rest, cuts, drag_along, status, tally }
import ./rules/grid { Square }
import ./rules/tray { Tray }

with test_tabs

test "a click on a line cuts it, and another mends it" {
  tab = open_tab("/")
  click_at(tab, 1.45, 1.1)
  expect cuts(tab) == "M1.50 0.50v1"
  click_at(tab, 1.55, 0.9)
  expect cuts(tab) == ""
}

test "a slab can be solved with the knife alone" {
  tab = open_tab("/")
  expect tally(tab) == "0 of 4 cut out"
  cut_out_c(tab)
  expect tally(tab) == "1 of 4 cut out" and tab.count(css(".cut-out")) == 1
  cut_out_the_rest(tab)
  expect tally(tab) == "4 of 4 cut out" and status(tab).starts_with("Every cookie matches")
}

test "a drag that starts on a cut rubs cuts out" {
  tab = open_tab("/")
  cut_out_c(tab)
  drag_along(tab, [(0.5, 1.5), (4.5, 1.5)])
  expect cuts(tab) == "M0.50 0.50v1 M2.50 1.50v1"
}

test "a piece that can't make cookies is burnt" {
  tab = open_tab("/")
  drag_along(tab, [(0.5, 0.5), (0.5, 2.5)])
  expect status(tab).starts_with("The burnt piece")
  expect tab.attribute(css(".spoiled"), "d") == paths.outline([Square(0, 1), Square(0, 2)], 0.1)
}

test "cookies that don't match are pointed out" {
  tab = open_tab("/")
  cut_out_c(tab)
  drag_along(tab, [(2.5, -0.5), (2.5, 1.5)])
  expect tally(tab) == "2 of 4 cut out" and status(tab).ends_with("don't all match.")
}

test "the seams are drawn, and can't be cut" {
  tab = open_tab("/?size=nibble&tray=2")
  seams = Tray { serving: :nibble, number: 2 }.puzzle().slab.seams
  expect tab.attribute(css(".seams"), "d") == paths.lines(seams)
  (a, b) = (seams[0].first, seams[0].second)
  click_at(tab, F64(a.x + b.x) / 2.0, F64(a.y + b.y) / 2.0)
  expect cuts(tab) == ""
}

test "a piece with a seam inside it is no cookie, and the line says so" {
  // These cuts leave four squares that match, and the seam is in the one at the bottom left.
  tab = open_tab("/?size=nibble&tray=10")
  drag_along(tab, [(1.5, -0.5), (1.5, 3.5)])
  drag_along(tab, [(-0.5, 1.5), (3.5, 1.5)])
  expect tally(tab) == "3 of 4 cut out" and tab.count(css(".cut-out")) == 3
  expect status(tab) == "The burnt piece has a seam in it, and a cookie can't cross a seam."
  burnt = [Square(0, 2), Square(1, 2), Square(0, 3), Square(1, 3)]
  expect tab.attribute(css(".spoiled"), "d") == paths.outline(burnt, 0.1)
}
