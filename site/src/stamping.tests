import random
import test_tabs { css, open_tab }
import ./player {
  chosen_way, click_at, cut_out_c, cuts, drag_along, hold_along, ice_foot_of_c, ice_stem_of_c,
  is_iced, is_picked, red_count, red_stamp_first, saved_work, square_count, stamp_count,
  stamp_nibble_5_wrongly, stamp_stems, status, store_work, tally, way_count,
}
import ./rules/careful { careful_work, has_no_mistake, slip }
import ./rules/tray { Tray }

with test_tabs

test "dragging from a chip ices its cookie and builds the cutter" {
  tab = open_tab("/")
  ice_stem_of_c(tab)
  expect is_iced(tab, [(1, 2), (2, 2), (0, 2)])
  expect tab.is_visible("1 right: Cherry") and tab.is_visible("1 left: Dough")
  click_at(tab, 0.0, 1.0)
  expect tab.is_visible("1 left, 1 up: Dough") and tally(tab) == "1 of 4 cut out"
  click_at(tab, 0.0, 1.0)
  expect is_iced(tab, [(1, 2), (2, 2), (0, 2)])
}

test "what's added to one cookie shows on another, and a wrong flip can be turned" {
  tab = open_tab("/")
  ice_stem_of_c(tab)
  tab.click("Upright")
  click_at(tab, 2.0, 0.0)
  expect is_iced(tab, [(2, 0), (3, 0), (1, 0)])
  ice_foot_of_c(tab)
  expect is_iced(tab, [(2, 0), (3, 0), (1, 0), (1, -1)])
  expect tab.attribute(css(".misfit"), "data-chip") == "2,0"
  expect status(tab).starts_with("A stamp with a red edge")
  click_at(tab, 2.0, 0.0)
  expect is_iced(tab, [(2, 0), (3, 0), (1, 0), (1, 1)]) and red_count(tab) == 0
}

test "icing stops at a second cherry, and says why" {
  tab = open_tab("/")
  hold_along(tab, [(1.0, 2.0), (5.0, 2.0)])
  expect status(tab) == "A cookie has only one cherry."
  tab.pointer_up()
  expect is_iced(tab, [(1, 2), (2, 2)])
}

test "a cookie that has been cut out is copied by a click on its chip" {
  tab = open_tab("/")
  cut_out_c(tab)
  click_at(tab, 1.0, 2.0)
  expect square_count(tab) == "4 of 4 squares"
  click_at(tab, 4.0, 2.0)
  click_at(tab, 2.0, 0.0)
  expect status(tab).starts_with("Every cookie matches")
}

test "a cookie is copied the way up that keeps the Not here marks" {
  tab = open_tab("/")
  for square in ["1 left", "Cherry", "1 right", "Not here", "1 left, 1 up"] { tab.click(square) }
  cut_out_c(tab)
  click_at(tab, 1.0, 2.0)
  expect tab.is_visible("1 left, 1 up: Not here") and tab.is_visible("1 left, 1 down: Dough")
}

test "a cutter that sticks out of the cookie being copied is told so, and not that it's full" {
  tab = open_tab("/")
  cut_out_c(tab)
  tab.click("2 up")
  click_at(tab, 1.0, 2.0)
  expect square_count(tab) == "2 of 4 squares"
  expect status(tab) == "Your cutter sticks out of this cookie. Take a square away, or turn it."
}

test "a stamp with a cut through it isn't said to have all its cookie's borders" {
  tab = open_tab("/")
  ice_stem_of_c(tab)
  ice_foot_of_c(tab)
  click_at(tab, 1.5, 2.0)
  tab.click("Copy borders")
  expect status(tab) == "A cookie can't cross a border."
}

test "a cutter that can't fit a chip isn't stamped on it" {
  tab = open_tab("/")
  drag_along(tab, [(1.0, 2.0), (1.0, 1.0), (2.0, 1.0)])
  click_at(tab, 4.0, 2.0)
  expect status(tab).starts_with("Your cutter doesn't fit") and stamp_count(tab) == 1
}

test "a stamp that fits is picked by one click, and turned by the next" {
  tab = open_tab("/")
  ice_stem_of_c(tab)
  tab.click("Upright")
  click_at(tab, 2.0, 0.0)
  click_at(tab, 1.0, 2.0)
  expect chosen_way(tab) == "Upright"
  expect way_count(tab) == "Fits this chip 2 ways"
  click_at(tab, 1.0, 2.0)
  expect chosen_way(tab) == "Flipped and turned around"
}

test "the panel sets any orientation, and lifts the one that's set" {
  tab = open_tab("/")
  expect tab.is_disabled("Upright") and tab.is_disabled("Copy borders")
  ice_stem_of_c(tab)
  tab.click("Turned right, doesn't fit")
  expect is_iced(tab, [(1, 2), (1, 3), (1, 1)])
  tab.click("Turned right, doesn't fit")
  expect stamp_count(tab) == 0
}

test "the others are stamped only once their orientation is known" {
  tab = open_tab("/")
  ice_stem_of_c(tab)
  tab.click("Stamp others")
  expect stamp_count(tab) == 1 and status(tab).contains("more than one way")
  ice_foot_of_c(tab)
  tab.click("Stamp others")
  expect status(tab).starts_with("Every cookie matches")
}

test "a cut beside one cookie is copied onto another" {
  tab = open_tab("/")
  click_at(tab, 3.5, 0.0)
  ice_stem_of_c(tab)
  click_at(tab, 2.0, 0.0)
  beyond_cherry_of_c = "M2.50 1.50v1"
  expect not (tab.attribute(css(".borders"), "d") else "").contains(beyond_cherry_of_c)
  tab.click("Copy borders")
  expect (tab.attribute(css(".borders"), "d") else "").contains(beyond_cherry_of_c)
  tab.click("Copy borders")
  expect status(tab).starts_with("The cutter already has")
}

test "a drag that's refused isn't taken for a click" {
  tab = open_tab("/")
  ice_stem_of_c(tab)
  drag_along(tab, [(2.0, 2.0), (3.0, 2.0)])
  expect is_iced(tab, [(1, 2), (2, 2), (0, 2)])
  expect status(tab) == "A cookie has only one cherry."
}

test "nor is a drag across the squares that starts off center" {
  tab = open_tab("/")
  ice_stem_of_c(tab)
  drag_along(tab, [(2.0, 2.4), (3.0, 2.0), (4.0, 2.0)])
  expect is_iced(tab, [(1, 2), (2, 2), (0, 2)])
  drag_along(tab, [(1.4, 1.0), (4.0, 1.0)])
  expect cuts(tab) == ""
}

test "a chip's flag shows how its stamp is turned and flipped" {
  tab = open_tab("/")
  click_at(tab, 1.0, 2.0)
  tab.click("Flipped and turned right")
  expect tab.attribute(css("#board .pointer"), "transform")
    == "translate(1 2) rotate(90) scale(-1 1)"
}

test "if the cutter can't fit some chip, stamping the others picks that one and stamps none" {
  tab = open_tab("/")
  drag_along(tab, [(1.0, 2.0), (1.0, 1.0), (2.0, 1.0)])
  tab.click("Stamp others")
  expect stamp_count(tab) == 1 and is_picked(tab, Square(2, 0))
  expect way_count(tab) == "Doesn't fit this chip"
}

test "with no cherry placed, stamping the others puts down just the stamps that it counts" {
  tab = open_tab("/")
  for square in ["1 left", "1 left, 1 up"] { tab.click(square) }
  tab.click("Stamp others")
  expect status(tab) == "Stamped 2 cookies where the cutter fits only one way."
  expect stamp_count(tab) == 2
  expect is_iced(tab, [(2, 0), (1, 0), (1, 1)]) and is_iced(tab, [(3, 1), (4, 1), (4, 0)])
  tab.click("Undo")
  expect stamp_count(tab) == 0 and tab.is_visible("1 left, 1 up: Dough")
}

test "stamping the others waits for a red stamp to be turned, and leaves nothing to undo" {
  tab = open_tab("/?size=nibble&tray=5")
  stamp_nibble_5_wrongly(tab)
  expect tab.attribute(css(".misfit"), "data-chip") == "0,2"
  tab.click("Stamp others")
  expect status(tab) == red_stamp_first and stamp_count(tab) == 1
  tab.click("Undo")
  expect chosen_way(tab) == "Upright"
  tab.click("Stamp others")
  expect status(tab) == "Stamped 1 cookie where the cutter fits only one way."
}

test "a red stamp is spoken of even when every chip has a stamp" {
  tab = open_tab("/")
  stamp_stems(tab, 4)
  tab.click("1 left, 1 down")
  tab.click("Stamp others")
  expect status(tab) == red_stamp_first and stamp_count(tab) == 4
}

test "whatever the work is like, stamping the others is held up just when a stamp is drawn red" {
  set_time_limit(2m)
  tray = Tray { serving: each(:nibble, :snack), number: each(1, 5) }
  puzzle = tray.puzzle()
  var rng = random.new(tray.number), seen = Set<Bool>()
  tab = open_tab("/?size={tray.serving.name}&tray={tray.number}")
  for round in 0..40 {
    var work = careful_work(puzzle, edit rng)
    for _ in 0..round % 3 { slip(edit work, puzzle.slab, edit rng) }
    store_work(tab, tray, work)
    if tab.is_disabled("Hint") { continue }
    has_red = red_count(tab) > 0
    tab.click("Stamp others")
    if has_red {
      expect saved_work(tab, tray) == work and not has_no_mistake(work, puzzle)
    }

    expect (status(tab) == red_stamp_first) == has_red
    seen.add(has_red)
  }

  expect seen.size == 2
}

test "a cookie that's cut out isn't copied until the nick in it is mended" {
  tab = open_tab("/?size=snack&tray=4")
  for (x, y) in [(1.5, 0.0), (1.5, 1.0), (1.5, 2.0), (0.5, 2.0), (0.0, 1.5)] { click_at(tab, x, y) }
  click_at(tab, 1.0, 0.5)
  expect tally(tab) == "1 of 6 cut out"
  click_at(tab, 0.0, 1.0)
  expect status(tab) == "A cookie can't cross a border."
  expect stamp_count(tab) == 0 and square_count(tab) == "1 of 5 squares"
  click_at(tab, 1.0, 0.5)
  click_at(tab, 0.0, 1.0)
  expect chosen_way(tab) == "Upright" and square_count(tab) == "5 of 5 squares"
}
