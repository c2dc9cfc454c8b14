// What happens to a message when another cookie is picked.
import test_tabs { css, open_tab }
import ./player { click_at, drag_along, mark_cutter, status, way_count }
import ./stamping { icing_waits }

with test_tabs

test "icing is said to wait only while its cookie is picked, but a hint stays" {
  tab = open_tab("/")
  drag_along(tab, [(1.0, 2.0), (0.0, 2.0)])
  drag_along(tab, [(4.0, 2.0), (5.0, 2.0)])
  click_at(tab, 1.0, 2.0)
  expect status(tab)
    == "Click a chip to stamp your cutter on it. Whatever you add to one cookie shows on them all."
  click_at(tab, 4.0, 2.0)
  expect status(tab) == icing_waits
  tab.click("Hint")
  hint = status(tab)
  click_at(tab, 1.0, 2.0)
  expect status(tab) == hint and hint != icing_waits and tab.count(css(".spotlight")) == 2
}

test "another stamp is said to be in the way only while the blocked chip is picked" {
  tab = open_tab("/?size=nibble&tray=3")
  mark_cutter(tab, ["1 left", "1 left, 1 up"], "2 left")
  click_at(tab, 2.0, 2.0)
  tab.click("Stamp others")
  expect status(tab).starts_with("Another stamp is in the way")
  click_at(tab, 2.0, 2.0)
  expect way_count(tab) == "Fits this chip 4 ways"
  expect status(tab)
    == "The burnt piece can't make whole cookies. Each needs 4 squares, one chip and one cherry."
}
