import random
import test_tabs { css, open_tab }
import ./player { square_count, status, store_work }
import ./rules/careful { offsets_within }
import ./rules/tray { Tray }
import ./rules/work { Work }

with test_tabs

test "the cutter is built a square at a time, up to a cookie's size" {
  tab = open_tab("/")
  for square in ["1 left", "1 left, 1 down", "Cherry", "1 right"] { tab.click(square) }
  expect square_count(tab) == "4 of 4 squares"
  squares = [Square(0, 0), Square(-1, 0), Square(-1, 1), Square(1, 0)]
  expect tab.attribute(css(".steel"), "d") == paths.outline(squares, 0.02)
  expect tab.attribute(css(".pad .cherry"), "transform") == "translate(1 0)"
  tab.click("Dough")
  tab.click("1 up")
  expect status(tab).starts_with("The cutter has all its squares")
  tab.click("1 left: Dough")
  expect square_count(tab) == "3 of 4 squares"
  expect not status(tab).starts_with("The cutter has all its squares")
}

test "a right click rules a square out, and the chip can't be changed" {
  tab = open_tab("/")
  tab.right_click("2 up")
  expect tab.is_visible("2 up: Not here") and tab.count(css(".pad .cross")) == 1
  tab.click("The chip")
  expect status(tab).starts_with("The chip stays")
}

test "the grid grows to hold the longest cutter" {
  tab = open_tab("/?size=giant&tray=1")
  expect not tab.is_visible("4 right")
  for x in 1..=6 { tab.click("{x} right") }
  expect square_count(tab) == "7 of 7 squares" and not tab.is_visible("7 right")
}

test "the grid doesn't shrink away from a square that's ruled out" {
  tab = open_tab("/?size=giant&tray=1")
  tab.click("3 down")
  tab.right_click("4 down")
  tab.click("3 down: Dough")
  tab.right_click("4 down: Not here")
  expect tab.count(css(".pad .cross")) == 0 and not tab.is_visible("4 down")
}

test "every mark has a square in the grid, wherever it is" {
  set_time_limit(2m)
  tray = Tray { serving: each(:snack, :giant), number: 1 }
  tab = open_tab("/?size={tray.serving.name}&tray=1")
  offsets = offsets_within(tray.serving.squares)
  var rng = random.new(1)
  for _ in 0..40 {
    var work = Work()
    for _ in 0..=rng.below(3) {
      (offset, mark) = (offsets[rng.below(offsets.size)], Mark.all[rng.below(3)])
      work.sketch.set(offset, mark, tray.serving.squares)
    }

    store_work(tab, tray, work)
    marks = work.sketch.size() - 1 + work.sketch.gaps.size
    expect tab.count(css(".cells button[aria-label*=':']")) == marks
  }
}

test "the arrow keys move around the cutter's squares" {
  tab = open_tab("/")
  tab.focus("The chip")
  for key in ["right", "up", "up", "up", "enter"] { tab.press(key) }
  expect tab.is_focused("1 right, 2 up: Dough")
}
