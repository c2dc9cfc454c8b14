import test_tabs { css, open_tab }

with test_tabs

test "the address chooses the tray, and the links move between trays" {
  tab = open_tab("/?size=snack&tray=2")
  expect tab.texts(css("hgroup")) == ["Snack no. 2 6 cookies of 5 squares"]
  expect tab.count(css("#board .chocolate")) == 6 and tab.count(css("#board .cherry")) == 6
  tab.click("Previous tray")
  expect tab.is_visible("Snack no. 1") and not tab.is_visible("Previous tray")
  tab.click("Giant")
  tab.click("Next tray")
  expect tab.texts(css("hgroup")) == ["Giant no. 2 14 cookies of 7 squares"]
  tab.back()
  expect tab.is_visible("Giant no. 1")
}

test "an address that names no tray gets the first one" {
  tab = open_tab(each("/", "/?size=huge&tray=2", "/?size=snack&tray=0", "/?size=snack&tray=x"))
  expect tab.is_visible("Nibble no. 1")
}
