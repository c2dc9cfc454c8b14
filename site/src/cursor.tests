import test_tabs { css, open_tab }
import ./player { cuts, is_iced }

test "the keyboard moves over the slab, cuts, stamps and ices" with test_tabs {
  tab = open_tab("/")
  tab.focus(css("#board"))
  for key in ["up", "enter", "right", "space", "shift+right"] { tab.press(key) }
  expect cuts(tab) == "M3.50 -0.50v1" and is_iced(tab, [(2, 0), (3, 0)])
  expect tab.texts(css(".commentary")) == ["Row 1, column 4, cherry, iced, border up, border right"]
}
