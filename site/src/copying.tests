// Copying a cookie that has been cut out, and Copy borders.
import test_tabs { BrowserTab, css, open_tab }
import ./player {
  chosen_way, click_at, cut_out_c, drag_along, ice_foot_of_c, ice_stem_of_c, open_count, red_count,
  saved_work, settle_a_upright, square_count, stamp_count, status, tally, way_count,
}
import ./rules/grid { Offset }
import ./rules/tray { first_tray }

with test_tabs

test "a cookie that has been cut out is copied by a click on its chip" {
  tab = open_tab("/")
  cut_out_c(tab)
  click_at(tab, 1.0, 2.0)
  expect square_count(tab) == "4 of 4 squares"
  click_at(tab, 4.0, 2.0)
  click_at(tab, 2.0, 0.0)
  expect status(tab).starts_with("Every cookie matches")
}

test "a cookie is copied the way up that keeps the Not here marks" {
  tab = open_tab("/")
  for square in ["1 left", "Cherry", "1 right", "Not here", "1 left, 1 up"] { tab.click(square) }
  cut_out_c(tab)
  click_at(tab, 1.0, 2.0)
  expect tab.is_visible("1 left, 1 up: Not here") and tab.is_visible("1 left, 1 down: Dough")
}

test "a cutter that sticks out of the cookie being copied is told so, and not that it's full" {
  tab = open_tab("/")
  cut_out_c(tab)
  tab.click("2 up")
  click_at(tab, 1.0, 2.0)
  expect square_count(tab) == "2 of 4 squares"
  expect status(tab) == "Your cutter sticks out of this cookie. Take a square away, or turn it."
}

test "a cookie that's cut out isn't copied until the nick in it is mended" {
  tab = open_tab("/?size=snack&tray=4")
  for (x, y) in [(1.5, 0.0), (1.5, 1.0), (1.5, 2.0), (0.5, 2.0), (0.0, 1.5)] { click_at(tab, x, y) }
  click_at(tab, 1.0, 0.5)
  expect tally(tab) == "1 of 6 cut out"
  click_at(tab, 0.0, 1.0)
  expect status(tab) == "A cookie can't cross a border."
  expect stamp_count(tab) == 0 and square_count(tab) == "1 of 5 squares"
  click_at(tab, 1.0, 0.5)
  click_at(tab, 0.0, 1.0)
  expect chosen_way(tab) == "Upright" and square_count(tab) == "5 of 5 squares"
}

test "a cookie that's copied after it's cut out settles, and opens a stamp that would have gone wrong" {
  tab = settle_a_upright()
  cut_out_c(tab)
  click_at(tab, 1.0, 2.0)
  expect chosen_way(tab) == "Upright" and square_count(tab) == "4 of 4 squares"
  expect open_count(tab) == 1 and red_count(tab) == 0
}

test "a cut beside one cookie is copied onto another" {
  tab = open_tab("/")
  click_at(tab, 3.5, 0.0)
  ice_stem_of_c(tab)
  click_at(tab, 2.0, 0.0)
  beyond_cherry_of_c = "M2.50 1.50v1"
  expect not (tab.attribute(css(".borders"), "d") else "").contains(beyond_cherry_of_c)
  tab.click("Copy borders")
  expect (tab.attribute(css(".borders"), "d") else "").contains(beyond_cherry_of_c)
  tab.click("Copy borders")
  expect status(tab).starts_with("The cutter already has")
}

test "a stamp with a cut through it isn't said to have all its cookie's borders" {
  tab = open_tab("/")
  ice_stem_of_c(tab)
  ice_foot_of_c(tab)
  click_at(tab, 1.5, 2.0)
  tab.click("Copy borders")
  expect status(tab) == "A cookie can't cross a border."
}

fn gaps(tab: BrowserTab) -> Set<Offset> { Set.of(saved_work(tab, first_tray).sketch.gaps) }

test "Copy borders takes from an open stamp only what holds in all its ways" {
  tab = settle_a_upright()
  drag_along(tab, [(4.0, 2.0), (3.0, 2.0)])
  tab.click("Copy borders")
  expect gaps(tab) == Set.of([Offset(2, 0), Offset(1, -1), Offset(1, 1)])
  expect way_count(tab) == "Open: 2 ways" and open_count(tab) == 1
  tab.click("Copy borders")
  expect status(tab)
    == "The cutter already has all the borders that hold whichever way this cookie lies."
}

test "if the choice is free, Copy borders goes by the first way" {
  tab = open_tab("/")
  drag_along(tab, [(1.0, 2.0), (2.0, 2.0)])
  tab.click("Copy borders")
  expect gaps(tab) == Set.of([Offset(2, 0), Offset(1, -1), Offset(1, 1), Offset(0, 1)])
  expect chosen_way(tab) == "Upright"
}
