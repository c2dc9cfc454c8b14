// Putting down, picking, turning, settling and lifting a stamp, on Nibble no. 1.
import test_tabs { css, open_tab }
import ./player {
  chosen_way, click_at, drag_along, ice_foot_of_c, ice_stem_of_c, is_iced, is_waiting,
  leave_a_square_waiting, open_c_and_d, open_count, red_count, red_stamp_first, square_count,
  stamp_count, status, waiting_count, way_count,
}

with test_tabs

test "what's added to one cookie shows on another, and a wrong flip can be turned" {
  tab = open_tab("/")
  ice_stem_of_c(tab)
  tab.click("Upright")
  click_at(tab, 2.0, 0.0)
  expect is_iced(tab, [(2, 0), (3, 0), (1, 0)])
  ice_foot_of_c(tab)
  expect is_iced(tab, [(2, 0), (3, 0), (1, 0), (1, -1)])
  expect tab.attribute(css(".misfit"), "data-chip") == "2,0"
  expect status(tab).starts_with("A stamp with a red edge")
  click_at(tab, 2.0, 0.0)
  expect is_iced(tab, [(2, 0), (3, 0), (1, 0), (1, 1)]) and red_count(tab) == 0
}

test "a cutter that can't fit a chip isn't stamped on it" {
  tab = open_tab("/")
  drag_along(tab, [(1.0, 2.0), (1.0, 1.0), (2.0, 1.0)])
  click_at(tab, 4.0, 2.0)
  expect status(tab).starts_with("Your cutter doesn't fit") and stamp_count(tab) == 1
}

test "a stamp that fits is picked by one click, and turned by the next" {
  tab = open_tab("/")
  ice_stem_of_c(tab)
  tab.click("Upright")
  click_at(tab, 2.0, 0.0)
  click_at(tab, 1.0, 2.0)
  expect chosen_way(tab) == "Upright"
  expect way_count(tab) == "Fits this chip 2 ways"
  click_at(tab, 1.0, 2.0)
  expect chosen_way(tab) == "Flipped and turned around"
}

test "the panel sets any orientation, and lifts the one that's set" {
  tab = open_tab("/")
  expect tab.is_disabled("Upright") and tab.is_disabled("Copy borders")
  ice_stem_of_c(tab)
  tab.click("Turned right, doesn't fit")
  expect is_iced(tab, [(1, 2), (1, 3), (1, 1)])
  tab.click("Turned right, doesn't fit")
  expect stamp_count(tab) == 0
}

test "a chip's flag shows how its stamp is turned and flipped" {
  tab = open_tab("/")
  click_at(tab, 1.0, 2.0)
  tab.click("Flipped and turned right")
  expect tab.attribute(css("#board .pointer"), "transform")
    == "translate(1 2) rotate(90) scale(-1 1)"
}

test "a saved open stamp has a question mark for a flag, and its waiting square is drawn apart" {
  tab = open_c_and_d()
  tab.reload()
  expect tab.texts(css("#board .question")) == ["?", "?"] and tab.count(css("#board .pointer")) == 0
  expect is_iced(tab, [(1, 2), (0, 2)]) and waiting_count(tab) == 1
  expect is_iced(tab, [(4, 2)]) and is_waiting(tab, [(4, 2), (5, 2)])
}

test "a click picks an open stamp, and Stamp it lights and counts its own ways that fit" {
  tab = open_c_and_d()
  click_at(tab, 1.0, 2.0)
  expect way_count(tab) == "Open: 2 ways" and open_count(tab) == 2
  expect tab.is_visible("Upright") and tab.is_visible("Flipped and turned around")
  expect tab.count(css(".ruled-out")) == 6 and tab.count(css(".way[aria-pressed=true]")) == 0
  tab.click("1 left, 1 up")
  expect way_count(tab) == "Open: 1 way" and open_count(tab) == 2
}

test "a second click settles an open stamp in its first way, and its waiting square joins, in one step" {
  tab = open_c_and_d()
  for _ in 0..2 { click_at(tab, 4.0, 2.0) }
  expect chosen_way(tab) == "Turned right" and tab.is_visible("1 up: Dough")
  expect square_count(tab) == "3 of 4 squares" and waiting_count(tab) == 0
  tab.click("Undo")
  expect way_count(tab) == "Open: 4 ways" and is_waiting(tab, [(4, 2), (5, 2)])
  tab.click("Flipped")
  expect chosen_way(tab) == "Flipped" and open_count(tab) == 1
  expect square_count(tab) == "2 of 4 squares" and waiting_count(tab) == 0
}

test "a drag picks its cookie, so one click then settles its open stamp" {
  tab = open_tab("/")
  leave_a_square_waiting(tab)
  click_at(tab, 4.0, 2.0)
  expect chosen_way(tab) == "Turned right" and tab.is_visible("1 up: Dough")
  expect square_count(tab) == "3 of 4 squares"
  tab.click("Undo")
  expect open_count(tab) == 2 and is_waiting(tab, [(4, 2), (5, 2)])
  tab.click("Flipped")
  expect open_count(tab) == 1 and waiting_count(tab) == 0
  expect square_count(tab) == "2 of 4 squares"
}

test "choosing a way that doesn't fit drops the waiting square" {
  tab = open_c_and_d()
  click_at(tab, 4.0, 2.0)
  tab.click("Turned left, doesn't fit")
  expect is_iced(tab, [(4, 2), (4, 3)]) and waiting_count(tab) == 0
  expect square_count(tab) == "2 of 4 squares"
}

test "a cut through an open stamp makes it red until it's mended" {
  tab = open_c_and_d()
  click_at(tab, 0.5, 2.0)
  click_at(tab, 1.0, 2.0)
  expect tab.attribute(css(".misfit"), "data-chip") == "1,2"
  expect way_count(tab) == "Blocked on this chip"
  tab.click("Stamp others")
  expect status(tab) == red_stamp_first and stamp_count(tab) == 2
  click_at(tab, 0.5, 2.0)
  expect way_count(tab) == "Open: 2 ways" and red_count(tab) == 0
}

test "a red open stamp is turned without its waiting square, and keeps to its own ways if it can" {
  tab = open_c_and_d()
  click_at(tab, 4.5, 2.0)
  for _ in 0..2 { click_at(tab, 4.0, 2.0) }
  expect chosen_way(tab) == "Turned right" and square_count(tab) == "2 of 4 squares"
  click_at(tab, 0.5, 2.0)
  for _ in 0..2 { click_at(tab, 1.0, 2.0) }
  expect is_iced(tab, [(1, 2), (1, 1)]) and tab.count(css(".misfit, .question")) == 0
}

test "choosing a way twice lifts an open stamp, and the square that joined the cutter stays" {
  tab = open_tab("/")
  leave_a_square_waiting(tab)
  for _ in 0..2 { tab.click("Turned right") }
  expect stamp_count(tab) == 1 and is_iced(tab, [(1, 2), (0, 2)])
  expect square_count(tab) == "3 of 4 squares" and tab.is_visible("1 up: Dough")
  for _ in 0..2 { tab.click("Undo") }
  expect way_count(tab) == "Open: 4 ways" and is_waiting(tab, [(4, 2), (5, 2)])
  expect square_count(tab) == "2 of 4 squares"
}
