// Icing, which never guesses which way a cookie lies: what joins the cutter, what waits, and when a
// whole cookie settles. Most of these play Nibble no. 1.
import test_tabs { css, open_tab }
import ./player {
  chosen_way, click_at, drag_along, ice_stem_of_c, is_iced, is_picked, is_waiting,
  leave_a_square_waiting, mark_cutter, open_c_and_d, open_count, red_count, saved_work,
  settle_a_upright, solved, square_count, status, store_work, tally, waiting_count, way_count,
}
import ./rules/grid { Square }
import ./rules/samples { pose_at, stamp_of }
import ./rules/tray { Tray, first_tray }

with test_tabs

const waits =
  "This cookie could still lie more than one way, so that icing waits to join the cutter."

test "dragging from a chip ices its cookie and builds the cutter" {
  tab = open_tab("/")
  ice_stem_of_c(tab)
  expect is_iced(tab, [(1, 2), (2, 2), (0, 2)])
  expect tab.is_visible("1 right: Cherry") and tab.is_visible("1 left: Dough")
  click_at(tab, 0.0, 1.0)
  expect tab.is_visible("1 left, 1 up: Dough") and tally(tab) == "1 of 4 cut out"
  click_at(tab, 0.0, 1.0)
  expect is_iced(tab, [(1, 2), (2, 2), (0, 2)])
}

test "with each chip joined to its cherry, icing one cookie whole parts them all" {
  tab = open_tab("/")
  for pair in [
    [(2.0, 0.0), (3.0, 0.0)],
    [(3.0, 1.0), (2.0, 1.0)],
    [(1.0, 2.0), (2.0, 2.0)],
    [(4.0, 2.0), (3.0, 2.0)],
  ] {
    drag_along(tab, pair)
  }

  expect open_count(tab) == 4 and way_count(tab) == "Open: 2 ways"
  expect square_count(tab) == "2 of 4 squares"
  drag_along(tab, [(2.0, 0.0), (1.0, 0.0), (1.0, 1.0)])
  expect status(tab) == solved
}

test "a free choice settles one stamp, and another stays open until it's iced" {
  tab = open_tab("/")
  drag_along(tab, [(2.0, 0.0), (3.0, 0.0)])
  drag_along(tab, [(1.0, 2.0), (2.0, 2.0)])
  drag_along(tab, [(2.0, 0.0), (1.0, 0.0), (1.0, 1.0)])
  expect chosen_way(tab) == "Upright"
  expect tab.is_visible("1 left: Dough") and tab.is_visible("1 left, 1 down: Dough")
  expect open_count(tab) == 1 and red_count(tab) == 0 and is_iced(tab, [(1, 2), (2, 2), (0, 2)])

  // A drag that's refused doesn't settle it, though only one way fits.
  drag_along(tab, [(1.0, 2.0), (1.0, 1.0)])
  expect status(tab) == "That square is already in another cookie." and open_count(tab) == 1
  drag_along(tab, [(1.0, 2.0), (0.0, 2.0), (0.0, 1.0)])
  expect chosen_way(tab) == "Flipped and turned around" and open_count(tab) == 0
  tab.click("Stamp others")
  expect status(tab) == solved
}

test "a square with no one place in the cutter waits, through a reload, until it's clicked" {
  tab = open_tab("/")
  leave_a_square_waiting(tab)
  expect is_waiting(tab, [(4, 2), (5, 2)]) and status(tab) == waits
  expect way_count(tab) == "Open: 4 ways"
  expect square_count(tab) == "2 of 4 squares" and tab.is_visible("1 left: Dough")
  tab.reload()
  expect is_waiting(tab, [(4, 2), (5, 2)]) and open_count(tab) == 2 and status(tab) == waits
  click_at(tab, 5.0, 2.0)
  expect waiting_count(tab) == 0 and status(tab) != waits
  expect square_count(tab) == "2 of 4 squares" and tab.is_visible("1 left: Dough")
}

test "a click takes a waiting square off, and leaves the cutter alone" {
  tab = open_c_and_d()
  click_at(tab, 5.0, 2.0)
  expect waiting_count(tab) == 0 and way_count(tab) == "Open: 4 ways"
  expect square_count(tab) == "2 of 4 squares" and tab.is_visible("1 left: Dough")
}

test "a click on an open stamp's other icing takes that square from the cutter" {
  tab = open_c_and_d()
  click_at(tab, 0.0, 2.0)
  expect square_count(tab) == "1 of 4 squares" and open_count(tab) == 2
}

test "a click on a square that two stamps show takes off the one that waits first" {
  tab = open_tab("/")
  drag_along(tab, [(1.0, 2.0), (0.0, 2.0)])
  drag_along(tab, [(4.0, 2.0), (4.0, 1.0)])
  click_at(tab, 3.0, 1.0)
  tab.click("Turned around, doesn't fit")
  expect red_count(tab) == 2
  expect is_waiting(tab, [(4, 2), (4, 1)]) and is_iced(tab, [(3, 1), (4, 1)])
  click_at(tab, 4.0, 1.0)
  expect waiting_count(tab) == 0 and is_picked(tab, Square(4, 2))
  expect red_count(tab) == 0 and square_count(tab) == "2 of 4 squares"
  click_at(tab, 4.0, 1.0)
  expect is_picked(tab, Square(3, 1)) and square_count(tab) == "1 of 4 squares"
}

test "a square stops waiting once the cutter covers it in every way" {
  tab = open_tab("/")
  leave_a_square_waiting(tab)
  tab.click("1 up")
  expect is_waiting(tab, [(4, 2), (5, 2)])
  tab.click("1 down")
  expect waiting_count(tab) == 0 and is_iced(tab, [(4, 2), (4, 1), (5, 2)])
}

test "a cookie that's iced whole settles, and opens a stamp that would have gone wrong" {
  tab = settle_a_upright()
  drag_along(tab, [(1.0, 2.0), (2.0, 2.0)])
  before = saved_work(tab, first_tray)
  drag_along(tab, [(1.0, 2.0), (0.0, 2.0), (0.0, 1.0)])
  expect chosen_way(tab) == "Upright"
  expect tab.is_visible("1 left: Dough") and tab.is_visible("1 left, 1 up: Dough")
  expect open_count(tab) == 1 and red_count(tab) == 0 and is_iced(tab, [(2, 0), (3, 0), (1, 0)])
  tab.click("Undo")
  expect saved_work(tab, first_tray) == before
  for control in ["Redo", "Stamp others"] { tab.click(control) }
  expect status(tab) == solved
}

test "a cookie stops waiting if the cutter grows until it's whole, in the same step of Undo" {
  tab = settle_a_upright()
  drag_along(tab, [(1.0, 2.0), (2.0, 2.0)])
  var work = saved_work(tab, first_tray)
  work.put(stamp_of(1, 2, [:upright, :flipped_around], [Square(0, 1)]))
  store_work(tab, first_tray, work)
  each(tab.click("1 left"), drag_along(tab, [(2.0, 0.0), (1.0, 0.0)]))
  expect is_iced(tab, [(1, 2), (2, 2), (0, 2), (0, 1)]) and waiting_count(tab) == 0
  expect open_count(tab) == 1 and red_count(tab) == 0 and tab.is_visible("1 left, 1 up: Dough")
  tab.click("Undo")
  expect saved_work(tab, first_tray) == work
}

type Remedy = mend | lift

test "a cookie that became whole while it was red settles as soon as it isn't, in the same step" {
  tray = Tray { serving: :nibble, number: 51 }
  tab = open_tab("/?size=nibble&tray=51")
  mark_cutter(tab, [], "1 right")
  click_at(tab, 3.0, 2.0)
  drag_along(tab, [(0.0, 2.0), (1.0, 2.0)])
  remedy = each(Remedy.mend, Remedy.lift)
  if remedy == :lift {
    click_at(tab, 1.0, 1.0)
    tab.click("Turned right, doesn't fit")
  } else {
    click_at(tab, 0.5, 2.0)
  }

  tab.click("2 left")
  before = saved_work(tab, tray)
  match remedy {
    :mend => click_at(tab, 0.5, 2.0)
    :lift => tab.click(css(".way[aria-pressed=true]"))
  }

  expect waiting_count(tab) == 0
  expect saved_work(tab, tray).state_of(Square(0, 2)) == :settled(pose_at(0, 2, :right))
  expect square_count(tab) == "4 of 4 squares" and tab.is_visible("1 up: Dough")
  tab.click("Undo")
  expect saved_work(tab, tray) == before and before.cuts.size == if remedy == :lift { 0 } else { 1 }
  expect waiting_count(tab) == 1 and square_count(tab) == "3 of 4 squares"
}

test "a cookie that became whole while it was red settles when a hint mends its cut" {
  tab = settle_a_upright()
  drag_along(tab, [(1.0, 2.0), (2.0, 2.0)])
  click_at(tab, 0.5, 2.0)
  var work = saved_work(tab, first_tray)
  work.put(stamp_of(1, 2, [:upright, :flipped_around], [Square(0, 2), Square(0, 1)]))
  store_work(tab, first_tray, work)
  tab.click("Hint")
  expect status(tab).ends_with("has been mended.") and waiting_count(tab) == 0
  expect is_iced(tab, [(1, 2), (2, 2), (0, 2), (0, 1)])
}
