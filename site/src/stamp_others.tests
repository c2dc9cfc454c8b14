// Stamp others, which settles each chip where the cutter fits only one way.
import random
import test_tabs { BrowserTab, css, open_tab }
import ./player {
  chosen_way, click_at, drag_along, ice_foot_of_c, ice_stem_of_c, is_iced, is_picked, is_waiting,
  nibble_5, open_c_and_d, open_count, red_count, red_stamp_first, saved_work, square_count,
  stamp_count, stamp_nibble_5_wrongly, stamp_stems, status, store_work, tally, way_count,
  whole_but_undecided,
}
import ./rules/careful { careful_work, has_no_mistake, slip }
import ./rules/grid { Square }
import ./rules/tray { Tray }

with test_tabs

test "Stamp others stamps a chip only once its orientation is known" {
  tab = open_tab("/")
  ice_stem_of_c(tab)
  tab.click("Stamp others")
  expect stamp_count(tab) == 1 and status(tab).contains("more than one way")
  ice_foot_of_c(tab)
  tab.click("Stamp others")
  expect status(tab).starts_with("Every cookie matches")
}

test "if the cutter can't fit some chip, Stamp others picks that one and stamps none" {
  tab = open_tab("/")
  drag_along(tab, [(1.0, 2.0), (1.0, 1.0), (2.0, 1.0)])
  tab.click("Stamp others")
  expect stamp_count(tab) == 1 and is_picked(tab, Square(2, 0))
  expect way_count(tab) == "Doesn't fit this chip"
}

test "with no cherry placed, Stamp others puts down just the stamps that it counts" {
  tab = open_tab("/")
  for square in ["1 left", "1 left, 1 up"] { tab.click(square) }
  tab.click("Stamp others")
  expect status(tab) == "Stamped 2 cookies where the cutter fits only one way."
  expect stamp_count(tab) == 2
  expect is_iced(tab, [(2, 0), (1, 0), (1, 1)]) and is_iced(tab, [(3, 1), (4, 1), (4, 0)])
  tab.click("Undo")
  expect stamp_count(tab) == 0 and tab.is_visible("1 left, 1 up: Dough")
}

test "Stamp others settles the open stamps that have one way left, and leaves the rest open" {
  tab = open_c_and_d()
  tab.click("Stamp others")
  expect status(tab).contains("more than one way") and open_count(tab) == 2
  for control in ["1 left, 1 up", "Stamp others"] { tab.click(control) }
  expect is_iced(tab, [(1, 2), (0, 2), (0, 1)])
  expect open_count(tab) == 1 and is_waiting(tab, [(4, 2), (5, 2)])
}

fn ice_top_left_of_nibble_5(tab: BrowserTab) {
  drag_along(tab, [(0.0, 2.0), (0.0, 1.0), (1.0, 1.0), (0.0, 1.0), (0.0, 0.0)])
}

test "a whole cutter that fits each bare chip several ways says so, with nothing to undo" {
  tab = open_tab(nibble_5)
  ice_top_left_of_nibble_5(tab)
  tab.click("Stamp others")
  expect status(tab) == "Stamped 1 cookie where the cutter fits only one way."
  saved = tab.stored(:local, "diary") else panic("the move was saved")
  tab.click("Stamp others")
  expect status(tab) == whole_but_undecided and tally(tab) == "2 of 4 cut out"
  expect tab.stored(:local, "diary") == saved
  tab.click("Undo")
  expect tally(tab) == "1 of 4 cut out"
}

test "when Stamp others can't decide, clicking a chip as it says to solves the slab" {
  tab = open_tab(nibble_5)
  ice_top_left_of_nibble_5(tab)
  for _ in 0..2 { tab.click("Stamp others") }
  expect status(tab) == whole_but_undecided
  (column, clicks) = each((1.0, 1), (2.0, 2))
  for _ in 0..clicks { click_at(tab, column, 2.0) }
  expect status(tab) == "Every cookie matches, toppings and all."
}

test "Stamp others asks for more of a cutter that's a square short" {
  tab = open_tab(nibble_5)
  drag_along(tab, [(0.0, 2.0), (0.0, 0.0)])
  tab.click("Stamp others")
  expect square_count(tab) == "3 of 4 squares" and stamp_count(tab) == 1
  expect status(tab)
    == "The cutter still fits each bare chip in more than one way. Add to it first."
}

test "a whole cutter is stamped for as long as some chip takes it in only one way" {
  tab = open_tab("/?size=snack&tray=7")
  drag_along(tab, [(1.0, 1.0), (1.0, 2.0), (0.0, 2.0), (1.0, 2.0), (1.0, 4.0)])
  for stamped in ["2 cookies", "1 cookie"] {
    tab.click("Stamp others")
    expect status(tab) == "Stamped {stamped} where the cutter fits only one way."
  }

  tab.click("Stamp others")
  expect status(tab) == whole_but_undecided and tally(tab) == "4 of 6 cut out"
}

test "Stamp others says the same of a whole cutter that's wrong as of a right one" {
  tab = open_tab("/?size=nibble&tray=13")
  for square in ["1 right", "1 right, 1 up", "1 right, 1 down"] { tab.click(square) }
  tab.click("Stamp others")
  expect status(tab) == whole_but_undecided and stamp_count(tab) == 0
}

test "Stamp others waits for a red stamp to be turned, and leaves nothing to undo" {
  tab = open_tab("/?size=nibble&tray=5")
  stamp_nibble_5_wrongly(tab)
  expect tab.attribute(css(".misfit"), "data-chip") == "0,2"
  tab.click("Stamp others")
  expect status(tab) == red_stamp_first and stamp_count(tab) == 1
  tab.click("Undo")
  expect chosen_way(tab) == "Upright"
  tab.click("Stamp others")
  expect status(tab) == "Stamped 1 cookie where the cutter fits only one way."
}

test "Stamp others speaks of a red stamp even when every chip has a stamp" {
  tab = open_tab("/")
  stamp_stems(tab, 4)
  tab.click("1 left, 1 down")
  tab.click("Stamp others")
  expect status(tab) == red_stamp_first and stamp_count(tab) == 4
}

test "whatever the work is like, Stamp others is held up just when a stamp is drawn red" {
  set_time_limit(2m)
  tray = Tray { serving: each(:nibble, :snack), number: each(1, 5) }
  puzzle = tray.puzzle()
  var rng = random.new(tray.number), seen = Set<Bool>()
  tab = open_tab("/?size={tray.serving.name}&tray={tray.number}")
  for round in 0..40 {
    var work = careful_work(puzzle, edit rng)
    for _ in 0..round % 3 { slip(edit work, puzzle.slab, edit rng) }
    store_work(tab, tray, work)
    if tab.is_disabled("Hint") { continue }
    has_red = red_count(tab) > 0
    tab.click("Stamp others")
    if has_red {
      expect saved_work(tab, tray) == work and not has_no_mistake(work, puzzle)
    }

    expect (status(tab) == red_stamp_first) == has_red
    seen.add(has_red)
  }

  expect seen.size == 2
}
