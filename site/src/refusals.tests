// A refusal is true of what's on the screen.
import random
import test_tabs { BrowserTab, css, open_tab }
import ./player {
  click_at, drag_along, hold_along, is_waiting, square_count, status, store_work, waiting_count,
}
import ./rules/careful { open_work }
import ./rules/tray { Tray }

with test_tabs

const full = "The cutter has all its squares. Take one away first."
const no_room = "With its waiting icing, this cookie has no room for that square."
const filled_by_drag = "With the icing from this drag, this cookie has no room for that square."

fn leave_no_room_on_nibble_28() -> BrowserTab {
  tab = open_tab("/?size=nibble&tray=28")
  drag_along(tab, [(2.0, 3.0), (1.0, 3.0)])
  drag_along(tab, [(1.0, 1.0), (1.0, 2.0)])
  drag_along(tab, [(2.0, 3.0), (3.0, 3.0)])
  tab
}

test "a cookie that its waiting icing fills has no room, though the cutter has" {
  tab = leave_no_room_on_nibble_28()
  each(drag_along(tab, [(1.0, 2.0), (2.0, 2.0)]), {
    click_at(tab, 1.0, 1.0)
    click_at(tab, 2.0, 2.0)
  })

  expect status(tab) == no_room and square_count(tab) == "3 of 4 squares"
  expect is_waiting(tab, [(1, 1), (1, 2)])
}

test "a cutter that has all its squares is still said to" {
  tab = open_tab("/")
  drag_along(tab, [(1.0, 2.0), (2.0, 2.0), (1.0, 2.0), (0.0, 2.0), (0.0, 1.0)])
  expect square_count(tab) == "4 of 4 squares"
  drag_along(tab, [(0.0, 1.0), (1.0, 1.0)])
  expect status(tab) == full
}

test "a drag that has filled its cookie hasn't filled the cutter until it's let go" {
  tab = open_tab("/")
  hold_along(tab, [(1.0, 2.0), (2.0, 2.0), (0.0, 2.0), (0.0, 1.0), (1.0, 1.0)])
  expect square_count(tab) == "1 of 4 squares"
  expect status(tab) == filled_by_drag
}

test "a refusal follows its drag, and goes if the drag is interrupted" {
  tab = leave_no_room_on_nibble_28()
  tab.finger_down(css("#board"), 1.0, 2.0)
  tab.finger_move(css("#board"), 2.0, 2.0)
  expect status(tab) == no_room

  // Going over the cookie's own squares lets its icing join the cutter.
  for y in [2.0, 1.0] { tab.finger_move(css("#board"), 1.0, y) }
  expect waiting_count(tab) == 0 and status(tab) == filled_by_drag
  tab.cancel_touch()
  expect status(tab).ends_with("that icing waits to join the cutter.")
}

test "wherever a drag wanders, what's said of room is true at each step, and after it" {
  set_time_limit(4m)
  tray = Tray { serving: :nibble, number: each(1, 28) }
  puzzle = tray.puzzle()
  slab = puzzle.slab
  var rng = random.new(tray.number), seen = Set<Text>()
  tab = open_tab("/?size=nibble&tray={tray.number}")
  for _ in 0..30 {
    store_work(tab, tray, open_work(puzzle, edit rng))
    if tab.is_disabled("Hint") { continue }
    chip = slab.chips()[rng.below(4)]
    var square = chip
    hold_along(tab, [(F64(chip.x), F64(chip.y))])
    for step in 0..=6 {
      // It keeps mostly to its own cookie, so as to fill it, and never goes far off the slab.
      near = square.neighbors()
        .filter(it => puzzle.answer.chip_of(it) == chip or slab.has(square) and rng.chance(0.3))
      square = near.get(rng.below(max(1, near.size))) else square
      if step < 6 {
        tab.point_at(css("#board"), F64(square.x), F64(square.y))
      } else {
        tab.pointer_up()
      }

      line = status(tab)
      seen.add(line)
      expect line != full or square_count(tab) == "4 of 4 squares"
      expect line != no_room
        or tab.count(css(".stamp[data-chip='{chip.x},{chip.y}'] .waiting")) == 1
      expect line != filled_by_drag or step < 6
    }
  }

  expect seen.has(full) and seen.has(filled_by_drag)
}

test "a drag from a loose piece can be too far from its chip, and one can meet a second chip" {
  tab = open_tab("/")
  tab.click("3 left")
  click_at(tab, 3.0, 1.0)
  drag_along(tab, [(0.0, 1.0), (0.0, 2.0)])
  expect status(tab) == "That's too far from the chip to be in the same cookie."
  drag_along(tab, [(3.0, 1.0), (3.0, 0.0)])
  drag_along(tab, [(3.0, 0.0), (2.0, 0.0)])
  expect status(tab) == "A cookie has only one chip."
  expect square_count(tab) == "3 of 4 squares" and tab.is_visible("1 up: Cherry")
}
