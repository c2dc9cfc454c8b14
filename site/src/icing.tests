// Icing never guesses which way a cookie lies. Most of these play Nibble no. 1.
import test_tabs { BrowserTab, css, open_tab }
import ./player {
  chosen_way, click_at, cut_out_c, drag_along, is_iced, is_picked, is_waiting,
  leave_a_square_waiting, mark_cutter, open_count, red_count, red_stamp_first, saved_work,
  square_count, stamp_count, status, store_work, waiting_count, way_count,
}
import ./rules/grid { Offset, Square }
import ./rules/samples { pose_at, stamp_of }
import ./rules/tray { Tray, first_tray }

with test_tabs

const solved = "Every cookie matches, toppings and all."

const waits =
  "This cookie could still lie more than one way, so that icing waits to join the cutter."

// The cutter has its cherry at "1 right", and cookie A is settled.
fn settle_a_upright() -> BrowserTab {
  tab = open_tab("/")
  drag_along(tab, [(2.0, 0.0), (3.0, 0.0)])
  tab.click("Upright")
  tab
}

test "with each chip joined to its cherry, icing one cookie whole parts them all" {
  tab = open_tab("/")
  for pair in [
    [(2.0, 0.0), (3.0, 0.0)],
    [(3.0, 1.0), (2.0, 1.0)],
    [(1.0, 2.0), (2.0, 2.0)],
    [(4.0, 2.0), (3.0, 2.0)],
  ] {
    drag_along(tab, pair)
  }

  expect open_count(tab) == 4 and way_count(tab) == "Open: 2 ways"
  expect square_count(tab) == "2 of 4 squares"
  drag_along(tab, [(2.0, 0.0), (1.0, 0.0), (1.0, 1.0)])
  expect status(tab) == solved
}

test "a free choice settles one stamp, and another stays open until it's iced" {
  tab = open_tab("/")
  drag_along(tab, [(2.0, 0.0), (3.0, 0.0)])
  drag_along(tab, [(1.0, 2.0), (2.0, 2.0)])
  drag_along(tab, [(2.0, 0.0), (1.0, 0.0), (1.0, 1.0)])
  expect chosen_way(tab) == "Upright"
  expect tab.is_visible("1 left: Dough") and tab.is_visible("1 left, 1 down: Dough")
  expect open_count(tab) == 1 and red_count(tab) == 0 and is_iced(tab, [(1, 2), (2, 2), (0, 2)])

  // A drag that's refused doesn't settle it, though only one way fits.
  drag_along(tab, [(1.0, 2.0), (1.0, 1.0)])
  expect status(tab) == "That square is already in another cookie." and open_count(tab) == 1
  drag_along(tab, [(1.0, 2.0), (0.0, 2.0), (0.0, 1.0)])
  expect chosen_way(tab) == "Flipped and turned around" and open_count(tab) == 0
  tab.click("Stamp others")
  expect status(tab) == solved
}

test "a square with no one place in the cutter waits, through a reload, until it's clicked" {
  tab = open_tab("/")
  leave_a_square_waiting(tab)
  expect is_waiting(tab, [(4, 2), (5, 2)]) and status(tab) == waits
  expect way_count(tab) == "Open: 4 ways"
  expect square_count(tab) == "2 of 4 squares" and tab.is_visible("1 left: Dough")
  tab.reload()
  expect is_waiting(tab, [(4, 2), (5, 2)]) and open_count(tab) == 2 and status(tab) == waits
  click_at(tab, 5.0, 2.0)
  expect waiting_count(tab) == 0 and status(tab) != waits
  expect square_count(tab) == "2 of 4 squares" and tab.is_visible("1 left: Dough")
}

test "the drag picks its cookie, so one click settles it" {
  tab = open_tab("/")
  leave_a_square_waiting(tab)
  click_at(tab, 4.0, 2.0)
  expect chosen_way(tab) == "Turned right" and tab.is_visible("1 up: Dough")
  expect square_count(tab) == "3 of 4 squares"
  tab.click("Undo")
  expect open_count(tab) == 2 and is_waiting(tab, [(4, 2), (5, 2)])
  tab.click("Flipped")
  expect open_count(tab) == 1 and waiting_count(tab) == 0
  expect square_count(tab) == "2 of 4 squares"
}

test "the line says that icing waits even beside a burnt piece, and only of the picked cookie" {
  tab = open_tab("/")
  drag_along(tab, [(1.0, 2.0), (0.0, 2.0)])
  drag_along(tab, [(3.5, 0.5), (4.5, 0.5)])
  click_at(tab, 3.5, 0.0)
  expect status(tab).starts_with("The burnt piece")
  drag_along(tab, [(4.0, 2.0), (5.0, 2.0)])
  expect status(tab) == waits
  click_at(tab, 3.5, 0.0)
  click_at(tab, 1.0, 2.0)
  expect status(tab).starts_with("Click a chip")
}

test "a cookie that's iced whole settles, and opens a stamp that would have gone wrong" {
  tab = settle_a_upright()
  drag_along(tab, [(1.0, 2.0), (2.0, 2.0)])
  before = saved_work(tab, first_tray)
  drag_along(tab, [(1.0, 2.0), (0.0, 2.0), (0.0, 1.0)])
  expect chosen_way(tab) == "Upright"
  expect tab.is_visible("1 left: Dough") and tab.is_visible("1 left, 1 up: Dough")
  expect open_count(tab) == 1 and red_count(tab) == 0 and is_iced(tab, [(2, 0), (3, 0), (1, 0)])
  tab.click("Undo")
  expect saved_work(tab, first_tray) == before
  for control in ["Redo", "Stamp others"] { tab.click(control) }
  expect status(tab) == solved
}

test "so does one that's copied after it's cut out" {
  tab = settle_a_upright()
  cut_out_c(tab)
  click_at(tab, 1.0, 2.0)
  expect chosen_way(tab) == "Upright" and square_count(tab) == "4 of 4 squares"
  expect open_count(tab) == 1 and red_count(tab) == 0
}

test "a hint lifts a stamp with a wrong waiting square, and a cut makes another red for a while" {
  tab = open_tab("/")
  drag_along(tab, [(1.0, 2.0), (0.0, 2.0)])
  before = saved_work(tab, first_tray)
  drag_along(tab, [(4.0, 2.0), (4.0, 1.0)])
  expect is_waiting(tab, [(4, 2), (4, 1)])
  tab.click("Hint")
  expect status(tab) == "A waiting square belongs to another cookie, so this stamp has been lifted."
  expect saved_work(tab, first_tray) == before and stamp_count(tab) == 1
  click_at(tab, 0.5, 2.0)
  tab.click("Stamp others")
  expect red_count(tab) == 1 and status(tab) == red_stamp_first
  click_at(tab, 0.5, 2.0)
  click_at(tab, 1.0, 2.0)
  expect red_count(tab) == 0 and way_count(tab) == "Open: 2 ways"
}

test "icing on a red open stamp is refused, and a cutter that would fit isn't blamed" {
  tab = open_tab("/")
  drag_along(tab, [(1.0, 2.0), (0.0, 2.0)])
  tab.click("1 right")
  drag_along(tab, [(1.0, 2.0), (1.0, 1.0)])
  expect status(tab)
    == "None of this stamp's ways fits. Click its chip to turn it, or change the cutter."
  expect red_count(tab) == 1 and open_count(tab) == 1
}

fn gaps(tab: BrowserTab) -> Set<Offset> { Set.of(saved_work(tab, first_tray).sketch.gaps) }

test "Copy borders takes from an open stamp only what holds in all its ways" {
  tab = settle_a_upright()
  drag_along(tab, [(4.0, 2.0), (3.0, 2.0)])
  tab.click("Copy borders")
  expect gaps(tab) == Set.of([Offset(2, 0), Offset(1, -1), Offset(1, 1)])
  expect way_count(tab) == "Open: 2 ways" and open_count(tab) == 1
  tab.click("Copy borders")
  expect status(tab)
    == "The cutter already has all the borders that hold whichever way this cookie lies."
}

test "if the choice is free, Copy borders goes by the first way" {
  tab = open_tab("/")
  drag_along(tab, [(1.0, 2.0), (2.0, 2.0)])
  tab.click("Copy borders")
  expect gaps(tab) == Set.of([Offset(2, 0), Offset(1, -1), Offset(1, 1), Offset(0, 1)])
  expect chosen_way(tab) == "Upright"
}

test "a cookie stops waiting if the cutter grows until it's whole, in the same step of Undo" {
  tab = settle_a_upright()
  drag_along(tab, [(1.0, 2.0), (2.0, 2.0)])
  var work = saved_work(tab, first_tray)
  work.put(stamp_of(1, 2, [:upright, :flipped_around], [Square(0, 1)]))
  store_work(tab, first_tray, work)
  each(tab.click("1 left"), drag_along(tab, [(2.0, 0.0), (1.0, 0.0)]))
  expect is_iced(tab, [(1, 2), (2, 2), (0, 2), (0, 1)]) and waiting_count(tab) == 0
  expect open_count(tab) == 1 and red_count(tab) == 0 and tab.is_visible("1 left, 1 up: Dough")
  tab.click("Undo")
  expect saved_work(tab, first_tray) == work
}

type Remedy = mend | lift

test "a cookie that became whole while it was red settles as soon as it isn't, in the same step" {
  tray = Tray { serving: :nibble, number: 51 }
  tab = open_tab("/?size=nibble&tray=51")
  mark_cutter(tab, [], "1 right")
  click_at(tab, 3.0, 2.0)
  drag_along(tab, [(0.0, 2.0), (1.0, 2.0)])
  remedy = each(Remedy.mend, Remedy.lift)
  if remedy == :lift {
    click_at(tab, 1.0, 1.0)
    tab.click("Turned right, doesn't fit")
  } else {
    click_at(tab, 0.5, 2.0)
  }

  tab.click("2 left")
  before = saved_work(tab, tray)
  match remedy {
    :mend => click_at(tab, 0.5, 2.0)
    :lift => tab.click(css(".way[aria-pressed=true]"))
  }

  expect waiting_count(tab) == 0
  expect saved_work(tab, tray).state_of(Square(0, 2)) == :settled(pose_at(0, 2, :right))
  expect square_count(tab) == "4 of 4 squares" and tab.is_visible("1 up: Dough")
  tab.click("Undo")
  expect saved_work(tab, tray) == before and before.cuts.size == if remedy == :lift { 0 } else { 1 }
  expect waiting_count(tab) == 1 and square_count(tab) == "3 of 4 squares"
}

test "so does one whose cut is mended by a hint" {
  tab = settle_a_upright()
  drag_along(tab, [(1.0, 2.0), (2.0, 2.0)])
  click_at(tab, 0.5, 2.0)
  var work = saved_work(tab, first_tray)
  work.put(stamp_of(1, 2, [:upright, :flipped_around], [Square(0, 2), Square(0, 1)]))
  store_work(tab, first_tray, work)
  tab.click("Hint")
  expect status(tab).ends_with("has been mended.") and waiting_count(tab) == 0
  expect is_iced(tab, [(1, 2), (2, 2), (0, 2), (0, 1)])
}

test "a whole cookie that an older page left waiting opens as it was, and settles at the next move" {
  tab = settle_a_upright()
  drag_along(tab, [(1.0, 2.0), (2.0, 2.0)])
  var work = saved_work(tab, first_tray)
  work.put(stamp_of(1, 2, [:upright, :flipped_around], [Square(0, 2), Square(0, 1)]))
  store_work(tab, first_tray, work)
  tab.reload()
  click_at(tab, 1.0, 2.0)
  expect is_waiting(tab, [(1, 2), (2, 2), (0, 2), (0, 1)])
  click_at(tab, 4.5, 1.0)
  expect waiting_count(tab) == 0 and square_count(tab) == "4 of 4 squares"
}

test "a square stops waiting once the cutter covers it in every way" {
  tab = open_tab("/")
  leave_a_square_waiting(tab)
  tab.click("1 up")
  expect is_waiting(tab, [(4, 2), (5, 2)])
  tab.click("1 down")
  expect waiting_count(tab) == 0 and is_iced(tab, [(4, 2), (4, 1), (5, 2)])
}

test "a click on a square that two stamps show takes off the one that waits first" {
  tab = open_tab("/")
  drag_along(tab, [(1.0, 2.0), (0.0, 2.0)])
  drag_along(tab, [(4.0, 2.0), (4.0, 1.0)])
  click_at(tab, 3.0, 1.0)
  tab.click("Turned around, doesn't fit")
  expect red_count(tab) == 2
  expect is_waiting(tab, [(4, 2), (4, 1)]) and is_iced(tab, [(3, 1), (4, 1)])
  click_at(tab, 4.0, 1.0)
  expect waiting_count(tab) == 0 and is_picked(tab, Square(4, 2))
  expect red_count(tab) == 0 and square_count(tab) == "2 of 4 squares"
  click_at(tab, 4.0, 1.0)
  expect is_picked(tab, Square(3, 1)) and square_count(tab) == "1 of 4 squares"
}
