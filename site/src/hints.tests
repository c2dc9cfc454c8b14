// What Hint takes back on the page, on Nibble no. 1.
import test_tabs { css, open_tab }
import ./player {
  click_at, cuts, drag_along, is_waiting, red_count, red_stamp_first, saved_work, square_count,
  stamp_count, stamp_stems, status, way_count,
}
import ./rules/tray { first_tray }

with test_tabs

test "a hint mends a wrong cut, shows where, and can be undone" {
  tab = open_tab("/")
  click_at(tab, 3.5, 0.0)
  click_at(tab, 1.5, 2.0)
  tab.click("Hint")
  expect cuts(tab) == "M3.50 -0.50v1" and status(tab).ends_with("has been mended.")
  expect tab.count(css(".spotlight[cy='2']")) == 2
  tab.click("Undo")
  expect cuts(tab) == "M3.50 -0.50v1 M1.50 1.50v1" and tab.count(css(".spotlight")) == 0
}

test "a hint clears one mirrored square, and leaves four right stamps as they lay" {
  tab = open_tab("/")
  stamp_stems(tab, 4)
  before = saved_work(tab, first_tray)
  for control in ["1 left, 1 down", "Hint"] { tab.click(control) }
  expect status(tab)
    == "One square of your cutter doesn't suit the way your stamps lie, and has been cleared."
  expect saved_work(tab, first_tray) == before and stamp_count(tab) == 4
  expect tab.is_visible("1 left, 1 down") and red_count(tab) == 0
}

test "between one square and one stamp, a hint lifts the stamp" {
  tab = open_tab("/")
  stamp_stems(tab, 1)
  for control in ["1 left, 1 down", "Hint"] { tab.click(control) }
  expect status(tab)
    == "This cookie is turned or flipped another way, so its stamp has been lifted."
  expect stamp_count(tab) == 0 and square_count(tab) == "4 of 4 squares"
}

test "a square that's wrong any way up is said to be marked wrongly" {
  tab = open_tab("/")
  stamp_stems(tab, 4)
  before = saved_work(tab, first_tray)
  for control in ["1 right, 1 down", "Hint"] { tab.click(control) }
  expect status(tab) == "One square of your cutter was marked wrongly, and has been cleared."
  expect saved_work(tab, first_tray) == before and stamp_count(tab) == 4
}

test "a hint lifts a stamp with a wrong waiting square, and a cut makes another red for a while" {
  tab = open_tab("/")
  drag_along(tab, [(1.0, 2.0), (0.0, 2.0)])
  before = saved_work(tab, first_tray)
  drag_along(tab, [(4.0, 2.0), (4.0, 1.0)])
  expect is_waiting(tab, [(4, 2), (4, 1)])
  tab.click("Hint")
  expect status(tab) == "A waiting square belongs to another cookie, so this stamp has been lifted."
  expect saved_work(tab, first_tray) == before and stamp_count(tab) == 1
  click_at(tab, 0.5, 2.0)
  tab.click("Stamp others")
  expect red_count(tab) == 1 and status(tab) == red_stamp_first
  click_at(tab, 0.5, 2.0)
  click_at(tab, 1.0, 2.0)
  expect red_count(tab) == 0 and way_count(tab) == "Open: 2 ways"
}
