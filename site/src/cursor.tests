import test_tabs { BrowserTab, css, open_tab }
import ./player { chosen_way, cuts, is_iced, is_waiting, open_count, stamp_count, status }

test "the keyboard moves over the slab, cuts, stamps and ices" with test_tabs {
  tab = open_tab("/")
  tab.focus(css("#board"))
  for key in ["up", "enter", "right", "space", "shift+right"] { tab.press(key) }
  expect cuts(tab) == "M3.50 -0.50v1" and is_iced(tab, [(2, 0), (3, 0)])
  expect tab.texts(css(".commentary")) == ["Row 1, column 4, cherry, iced, border up, border right"]
}

fn spoken_after(tab: BrowserTab, keys: [Str]) -> Text {
  for key in keys { tab.press(key) }
  tab.texts(css(".commentary")).join("")
}

test "the keyboard opens a stamp, leaves a square waiting and settles it, and is told of each"
    with test_tabs {
  tab = open_tab("/")
  tab.focus(css("#board"))
  expect spoken_after(tab, ["down", "down", "left", "p"])
    == "Row 3, column 2, chip, picked, border down"
  expect stamp_count(tab) == 0 and tab.is_disabled("Undo")
  expect spoken_after(tab, ["left", "enter", "right"])
    == "Row 3, column 2, chip, iced, open stamp, 2 ways fit, picked, border down"
  expect spoken_after(tab, ["right", "right", "right", "p", "right", "enter"])
    == "Row 3, column 6, plain, iced, waiting to join the cutter, border right, border down"
  expect is_waiting(tab, [(4, 2), (5, 2)]) and status(tab).ends_with("waits to join the cutter.")
  expect spoken_after(tab, ["enter"]) == "Row 3, column 6, plain, border right, border down"
  expect spoken_after(tab, ["enter", "left", "enter"]) == "Row 3, column 5, chip, iced, border down"
  expect chosen_way(tab) == "Turned right"
    and tab.is_visible("1 up: Dough")
    and open_count(tab) == 1
}
