// Undo, Redo and Start over, in one tab and in several.
import random
import test_tabs { open_tab }
import ./player { cut_out_c, cuts, square_count, tally }

with test_tabs

test "a whole drag is one step to undo, and starting over can be undone too" {
  tab = open_tab("/")
  expect tab.is_disabled("Undo") and tab.is_disabled("Start over")
  cut_out_c(tab)
  tab.press("ctrl+z")
  expect cuts(tab) == "" and tab.is_disabled("Undo")
  tab.click("Redo")
  tab.click("Start over")
  expect cuts(tab) == ""
  tab.click("Undo")
  expect tally(tab) == "1 of 4 cut out"
}

test "two tabs share a tray, and neither can undo the other's move" {
  (first, second) = (open_tab("/"), open_tab("/"))
  first.click("1 up")
  second.click("1 down")
  expect square_count(first) == "3 of 4 squares" and first.is_disabled("Undo")
  second.click("Snack")
  second.click("1 down")
  expect first.is_visible("Nibble no. 1")
}

test "starting over can still be undone after a move on another tray in another tab" {
  (first, second) = (open_tab("/"), open_tab("/?size=snack&tray=1"))
  first.click("1 up")
  first.click("Start over")
  second.click("1 down")
  first.click("Undo")
  expect first.is_visible("1 up: Dough") and second.is_visible("1 down: Dough")
}

type Press = mark | start_over | undo | redo

// What a tab should show, and where Undo and Redo should lead. Its work is one square, or nothing.
data Expected { is_marked: Bool = false, undos: Int = 0, redos: Int = 0 }

test "a tab keeps its steps until another changes the same tray, whoever moves when" {
  set_time_limit(2m)
  numbers = [1, 1, 2]
  tabs = numbers.map(number => open_tab("/?size=nibble&tray={number}"))
  var expected = List.filled(tabs.size, Expected {}), rng = random.new(each(1..=3))
  for _ in 0..40 {
    (mover, press) = (rng.below(tabs.size), Press.all[rng.below(4)])
    Expected { is_marked, undos, redos } = copy expected[mover]
    (label, undos_after, redos_after) = match press {
      :start_over if is_marked => ("Start over", undos + 1, 0)
      :undo if undos > 0 => ("Undo", undos - 1, redos + 1)
      :redo if redos > 0 => ("Redo", undos + 1, redos - 1)
      else => (if is_marked { "1 up: Dough" } else { "1 up" }, undos + 1, 0)
    }

    tabs[mover].click(label)
    for at, number in numbers {
      if number == numbers[mover] { expected[at] = Expected { is_marked: not is_marked } }
    }

    expected[mover] = Expected { is_marked: not is_marked, undos: undos_after, redos: redos_after }
    for at, tab in tabs {
      expect tab.is_visible("1 up: Dough") == expected[at].is_marked
      expect tab.is_disabled("Undo") == (expected[at].undos == 0)
      expect tab.is_disabled("Redo") == (expected[at].redos == 0)
    }
  }
}
