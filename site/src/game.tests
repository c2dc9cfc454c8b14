import random
import test_tabs { css, open_tab }
import ./player {
  click_at, cut_out_c, cuts, hold_along, ice_stem_of_c, is_iced, is_waiting, leave_a_square_waiting,
  open_count, square_count, status, tally, way_count,
}

with test_tabs

test "a whole drag is one step to undo, and starting over can be undone too" {
  tab = open_tab("/")
  expect tab.is_disabled("Undo") and tab.is_disabled("Start over")
  cut_out_c(tab)
  tab.press("ctrl+z")
  expect cuts(tab) == "" and tab.is_disabled("Undo")
  tab.click("Redo")
  tab.click("Start over")
  expect cuts(tab) == ""
  tab.click("Undo")
  expect tally(tab) == "1 of 4 cut out"
}

test "each tray keeps its own work, through a reload" {
  tab = open_tab("/")
  ice_stem_of_c(tab)
  tab.click("Next tray")
  expect tab.count(css(".stamp, .selected")) == 0 and tab.is_disabled("Undo")
  tab.reload()
  tab.click("Previous tray")
  expect is_iced(tab, [(1, 2), (2, 2), (0, 2)])
}

test "a visit resumes the tray that was played last" {
  tab = open_tab("/?size=snack&tray=3")
  tab.click("1 up")
  tab.visit("/")
  expect tab.is_visible("Snack no. 3") and tab.is_visible("1 up: Dough")
}

test "two tabs share a tray, and neither can undo the other's move" {
  (first, second) = (open_tab("/"), open_tab("/"))
  first.click("1 up")
  second.click("1 down")
  expect square_count(first) == "3 of 4 squares" and first.is_disabled("Undo")
  second.click("Snack")
  second.click("1 down")
  expect first.is_visible("Nibble no. 1")
}

test "starting over can still be undone after a move on another tray in another tab" {
  (first, second) = (open_tab("/"), open_tab("/?size=snack&tray=1"))
  first.click("1 up")
  first.click("Start over")
  second.click("1 down")
  first.click("Undo")
  expect first.is_visible("1 up: Dough") and second.is_visible("1 down: Dough")
}

type Press = mark | start_over | undo | redo

// What a tab should show, and where Undo and Redo should lead. Its work is one square, or nothing.
data Expected { is_marked: Bool = false, undos: Int = 0, redos: Int = 0 }

test "a tab keeps its steps until another changes the same tray, whoever moves when" {
  set_time_limit(2m)
  numbers = [1, 1, 2]
  tabs = numbers.map(number => open_tab("/?size=nibble&tray={number}"))
  var expected = List.filled(tabs.size, Expected {}), rng = random.new(each(1..=3))
  for _ in 0..40 {
    (mover, press) = (rng.below(tabs.size), Press.all[rng.below(4)])
    Expected { is_marked, undos, redos } = copy expected[mover]
    (label, undos_after, redos_after) = match press {
      :start_over if is_marked => ("Start over", undos + 1, 0)
      :undo if undos > 0 => ("Undo", undos - 1, redos + 1)
      :redo if redos > 0 => ("Redo", undos + 1, redos - 1)
      else => (if is_marked { "1 up: Dough" } else { "1 up" }, undos + 1, 0)
    }

    tabs[mover].click(label)
    for at, number in numbers {
      if number == numbers[mover] { expected[at] = Expected { is_marked: not is_marked } }
    }

    expected[mover] = Expected { is_marked: not is_marked, undos: undos_after, redos: redos_after }
    for at, tab in tabs {
      expect tab.is_visible("1 up: Dough") == expected[at].is_marked
      expect tab.is_disabled("Undo") == (expected[at].undos == 0)
      expect tab.is_disabled("Redo") == (expected[at].redos == 0)
    }
  }
}

test "an undo in the middle of a drag drops the drag" {
  tab = open_tab("/")
  click_at(tab, 3.5, 0.0)
  hold_along(tab, [(0.5, 1.5), (1.5, 1.5)])
  tab.press("ctrl+z")
  tab.pointer_up()
  expect cuts(tab) == ""
}

test "saved work that doesn't suit the slab is set aside" {
  tab = open_tab("/")
  tab.click("3 right")
  stored = tab.stored(:local, "diary") else panic("the move was saved")
  tab.store(
    :local,
    "diary",
    stored.replace(`"x":3`, each(`"x":4`, `"x":-9223372036854775808`, "oops")),
  )
  tab.reload()
  expect square_count(tab) == "1 of 4 squares"
}

test "a hint mends a wrong cut, shows where, and can be undone" {
  tab = open_tab("/")
  click_at(tab, 3.5, 0.0)
  click_at(tab, 1.5, 2.0)
  tab.click("Hint")
  expect cuts(tab) == "M3.50 -0.50v1" and status(tab).ends_with("has been mended.")
  expect tab.count(css(".spotlight[cy='2']")) == 2
  tab.click("Undo")
  expect cuts(tab) == "M3.50 -0.50v1 M1.50 1.50v1" and tab.count(css(".spotlight")) == 0
}

const waiting_square_saved = `{"works":[[{"serving":"nibble","number":1},{"cuts":[],"sketch":{"cutter":{"squares":[{"x":0,"y":0},{"x":-1,"y":0}]},"gaps":[]},"stamps":[],"open_stamps":[[{"x":1,"y":2},{"orientations":["upright","flipped_around"],"waiting":[]}],[{"x":4,"y":2},{"orientations":["right","around","flipped","flipped_left"],"waiting":[{"x":5,"y":2}]}]]}]],"jar":[],"last_played":{"serving":"nibble","number":1}}`

test "open stamps and a waiting square are saved as just this text" {
  tab = open_tab("/")
  leave_a_square_waiting(tab)
  expect tab.stored(:local, "diary") == waiting_square_saved
}

test "saved text with open stamps opens as it was left" {
  tab = open_tab("/")
  tab.store(:local, "diary", waiting_square_saved)
  tab.reload()
  expect open_count(tab) == 2 and is_waiting(tab, [(4, 2), (5, 2)])
  click_at(tab, 4.0, 2.0)
  expect way_count(tab) == "Open: 4 ways"
}
