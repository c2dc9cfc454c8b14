// Open stamps and waiting squares on the page, on Nibble no. 1.
import test_tabs { BrowserTab, css, open_tab }
import ./player { is_iced, is_waiting, store_work }
import ./rules/grid { Offset, Square }
import ./rules/samples { stamp_of }
import ./rules/tray { first_tray }
import ./rules/work { Work }

with test_tabs

// The cutter has "1 left". Cookie C is open in two ways, and D in four, with (5,2) waiting.
fn open_c_and_d() -> BrowserTab {
  var work = Work {}
  work.sketch.set(Offset(-1, 0), :dough, 4)
  work.put(stamp_of(1, 2, [:upright, :flipped_around], []))
  work.put(stamp_of(4, 2, [:right, :around, :flipped, :flipped_right], [Square(5, 2)]))
  tab = open_tab("/")
  store_work(tab, first_tray, work)
  tab
}

test "a saved open stamp has a question mark for a flag, and its waiting square is drawn apart" {
  tab = open_c_and_d()
  tab.reload()
  expect tab.texts(css("#board .question")) == ["?", "?"] and tab.count(css("#board .pointer")) == 0
  expect is_iced(tab, [(1, 2), (0, 2)]) and tab.count(css(".waiting")) == 1
  expect is_iced(tab, [(4, 2)]) and is_waiting(tab, [(4, 2), (5, 2)])
}
