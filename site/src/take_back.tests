// What a hint takes back when the cutter and the stamps disagree, on Nibble no. 1.
import test_tabs { open_tab }
import ./player { red_count, saved_work, square_count, stamp_count, stamp_stems, status }
import ./rules/tray { first_tray }

with test_tabs

test "a hint clears one mirrored square, and leaves four right stamps as they lay" {
  tab = open_tab("/")
  stamp_stems(tab, 4)
  before = saved_work(tab, first_tray)
  for control in ["1 left, 1 down", "Hint"] { tab.click(control) }
  expect status(tab)
    == "One square of your cutter doesn't suit the way your stamps lie, and has been cleared."
  expect saved_work(tab, first_tray) == before and stamp_count(tab) == 4
  expect tab.is_visible("1 left, 1 down") and red_count(tab) == 0
}

test "between one square and one stamp, a hint lifts the stamp" {
  tab = open_tab("/")
  stamp_stems(tab, 1)
  for control in ["1 left, 1 down", "Hint"] { tab.click(control) }
  expect status(tab)
    == "This cookie is turned or flipped another way, so its stamp has been lifted."
  expect stamp_count(tab) == 0 and square_count(tab) == "4 of 4 squares"
}

test "a square that's wrong any way up is said to be marked wrongly" {
  tab = open_tab("/")
  stamp_stems(tab, 4)
  before = saved_work(tab, first_tray)
  for control in ["1 right, 1 down", "Hint"] { tab.click(control) }
  expect status(tab) == "One square of your cutter was marked wrongly, and has been cleared."
  expect saved_work(tab, first_tray) == before and stamp_count(tab) == 4
}
