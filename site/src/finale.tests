import test_tabs { css, open_tab, wait }
import ./player { cut_out_c, cut_out_the_rest }

with test_tabs

test "the solved cookies line up the same way round, and can be put back" {
  tab = open_tab("/")
  cut_out_c(tab)
  cut_out_the_rest(tab)
  upright = css(".moving[style*='rotate(0deg)']")
  expect tab.count(css(".moving")) == 4 and tab.count(upright) == 0
  flipped = css(".moving[style*='scale(-']")
  expect tab.count(flipped) == 3
  wait(3s)
  expect tab.count(upright) == 4 and tab.count(flipped) == 0
  tab.click("Put them back")
  expect tab.count(upright) == 0
  tab.click("Undo")
  expect tab.is_visible("Your cutter")
}

test "a solved tray goes in the jar once, and the links skip it" {
  tab = open_tab("/")
  tab.click("Cookie jar, 0")
  expect tab.has_text(css("dialog"), "Nothing but crumbs")
  tab.click("Close")
  for _ in 0..2 {
    for _ in 0..10 { tab.press("h") }
    expect tab.is_visible("That's the cutter!")
    tab.click("Start over")
  }

  tab.click("Undo")
  tab.click("Bake another tray")
  expect tab.is_visible("Nibble no. 2")
  tab.reload()
  tab.click("Snack")
  tab.click("Nibble")
  expect tab.is_visible("Nibble no. 2")
  tab.click("Cookie jar, 1")
  expect tab.texts(css(".shelf a")) == ["Nibble no. 1"]
  tab.click("Nibble no. 1")
  expect tab.is_visible("That's the cutter!") and tab.count(css("dialog")) == 0
}
