// Open stamps and waiting squares on the page, on Nibble no. 1.
import test_tabs { BrowserTab, css, open_tab }
import ./player {
  chosen_way, click_at, drag_along, is_iced, is_waiting, leave_a_square_waiting, open_count,
  red_count, red_stamp_first, saved_work, square_count, stamp_count, status, store_work,
  waiting_count, way_count,
}
import ./rules/grid { Offset, Square }
import ./rules/samples { stamp_of }
import ./rules/tray { first_tray }
import ./rules/work { Work }

with test_tabs

// The cutter has "1 left". Cookie C is open in two ways, and D in four, with (5,2) waiting.
fn open_c_and_d() -> BrowserTab {
  var work = Work()
  work.sketch.set(Offset(-1, 0), :dough, 4)
  work.put(stamp_of(1, 2, [:upright, :flipped_around], []))
  work.put(stamp_of(4, 2, [:right, :around, :flipped, :flipped_left], [Square(5, 2)]))
  tab = open_tab("/")
  store_work(tab, first_tray, work)
  tab
}

test "a saved open stamp has a question mark for a flag, and its waiting square is drawn apart" {
  tab = open_c_and_d()
  tab.reload()
  expect tab.texts(css("#board .question")) == ["?", "?"] and tab.count(css("#board .pointer")) == 0
  expect is_iced(tab, [(1, 2), (0, 2)]) and waiting_count(tab) == 1
  expect is_iced(tab, [(4, 2)]) and is_waiting(tab, [(4, 2), (5, 2)])
}

test "a click picks an open stamp, and Stamp it lights and counts its own ways that fit" {
  tab = open_c_and_d()
  click_at(tab, 1.0, 2.0)
  expect way_count(tab) == "Open: 2 ways" and open_count(tab) == 2
  expect tab.is_visible("Upright") and tab.is_visible("Flipped and turned around")
  expect tab.count(css(".ruled-out")) == 6 and tab.count(css(".way[aria-pressed=true]")) == 0
  tab.click("1 left, 1 up")
  expect way_count(tab) == "Open: 1 way" and open_count(tab) == 2
}

test "a click takes a waiting square off, and leaves the cutter alone" {
  tab = open_c_and_d()
  click_at(tab, 5.0, 2.0)
  expect waiting_count(tab) == 0 and way_count(tab) == "Open: 4 ways"
  expect square_count(tab) == "2 of 4 squares" and tab.is_visible("1 left: Dough")
}

test "a click on an open stamp's other icing takes that square from the cutter" {
  tab = open_c_and_d()
  click_at(tab, 0.0, 2.0)
  expect square_count(tab) == "1 of 4 squares" and open_count(tab) == 2
}

test "a second click settles it in its first way, and its waiting square joins, in one step" {
  tab = open_c_and_d()
  for _ in 0..2 { click_at(tab, 4.0, 2.0) }
  expect chosen_way(tab) == "Turned right" and tab.is_visible("1 up: Dough")
  expect square_count(tab) == "3 of 4 squares" and waiting_count(tab) == 0
  tab.click("Undo")
  expect way_count(tab) == "Open: 4 ways" and is_waiting(tab, [(4, 2), (5, 2)])
  tab.click("Flipped")
  expect chosen_way(tab) == "Flipped" and open_count(tab) == 1
  expect square_count(tab) == "2 of 4 squares" and waiting_count(tab) == 0
}

test "choosing a way that doesn't fit drops the waiting square" {
  tab = open_c_and_d()
  click_at(tab, 4.0, 2.0)
  tab.click("Turned left, doesn't fit")
  expect is_iced(tab, [(4, 2), (4, 3)]) and waiting_count(tab) == 0
  expect square_count(tab) == "2 of 4 squares"
}

test "a cut through an open stamp makes it red until it's mended" {
  tab = open_c_and_d()
  click_at(tab, 0.5, 2.0)
  click_at(tab, 1.0, 2.0)
  expect tab.attribute(css(".misfit"), "data-chip") == "1,2"
  expect way_count(tab) == "Blocked on this chip"
  tab.click("Stamp others")
  expect status(tab) == red_stamp_first and stamp_count(tab) == 2
  click_at(tab, 0.5, 2.0)
  expect way_count(tab) == "Open: 2 ways" and red_count(tab) == 0
}

test "a red open stamp is turned without its waiting square, and keeps to its own ways if it can" {
  tab = open_c_and_d()
  click_at(tab, 4.5, 2.0)
  for _ in 0..2 { click_at(tab, 4.0, 2.0) }
  expect chosen_way(tab) == "Turned right" and square_count(tab) == "2 of 4 squares"
  click_at(tab, 0.5, 2.0)
  for _ in 0..2 { click_at(tab, 1.0, 2.0) }
  expect is_iced(tab, [(1, 2), (1, 1)]) and tab.count(css(".misfit, .question")) == 0
}

test "Stamp others settles the open stamps that have one way left, and leaves the rest open" {
  tab = open_c_and_d()
  tab.click("Stamp others")
  expect status(tab).contains("more than one way") and open_count(tab) == 2
  for control in ["1 left, 1 up", "Stamp others"] { tab.click(control) }
  expect is_iced(tab, [(1, 2), (0, 2), (0, 1)])
  expect open_count(tab) == 1 and is_waiting(tab, [(4, 2), (5, 2)])
}

test "a stamp that's in the way of an open one gets the blame" {
  tab = open_c_and_d()
  var work = saved_work(tab, first_tray)
  work.put(stamp_of(3, 1, [:around, :flipped], [Square(5, 2)]))
  store_work(tab, first_tray, work)
  drag_along(tab, [(4.0, 2.0), (3.0, 2.0)])
  expect status(tab).starts_with("Another stamp is in the way")
  expect way_count(tab) == "Blocked on this chip" and saved_work(tab, first_tray) == work
}

test "choosing a way twice lifts an open stamp, and the square that joined the cutter stays" {
  tab = open_tab("/")
  leave_a_square_waiting(tab)
  for _ in 0..2 { tab.click("Turned right") }
  expect stamp_count(tab) == 1 and is_iced(tab, [(1, 2), (0, 2)])
  expect square_count(tab) == "3 of 4 squares" and tab.is_visible("1 up: Dough")
  for _ in 0..2 { tab.click("Undo") }
  expect way_count(tab) == "Open: 4 ways" and is_waiting(tab, [(4, 2), (5, 2)])
  expect square_count(tab) == "2 of 4 squares"
}
