// A refusal is true of what's on the screen.
import test_tabs { BrowserTab, open_tab }
import ./player { click_at, drag_along, hold_along, is_waiting, square_count, status }

with test_tabs

const full = "The cutter has all its squares. Take one away first."
const no_room = "With its waiting icing, this cookie has no room for that square."

fn leave_no_room_on_nibble_28() -> BrowserTab {
  tab = open_tab("/?size=nibble&tray=28")
  drag_along(tab, [(2.0, 3.0), (1.0, 3.0)])
  drag_along(tab, [(1.0, 1.0), (1.0, 2.0)])
  drag_along(tab, [(2.0, 3.0), (3.0, 3.0)])
  tab
}

test "a cookie that its waiting icing fills has no room, though the cutter has" {
  tab = leave_no_room_on_nibble_28()
  each(drag_along(tab, [(1.0, 2.0), (2.0, 2.0)]), {
    click_at(tab, 1.0, 1.0)
    click_at(tab, 2.0, 2.0)
  })

  expect status(tab) == no_room and square_count(tab) == "3 of 4 squares"
  expect is_waiting(tab, [(1, 1), (1, 2)])
}

test "a cutter that has all its squares is still said to" {
  tab = open_tab("/")
  drag_along(tab, [(1.0, 2.0), (2.0, 2.0), (1.0, 2.0), (0.0, 2.0), (0.0, 1.0)])
  expect square_count(tab) == "4 of 4 squares"
  drag_along(tab, [(0.0, 1.0), (1.0, 1.0)])
  expect status(tab) == full
}

test "a drag that has filled its cookie hasn't filled the cutter until it's let go" {
  tab = open_tab("/")
  hold_along(tab, [(1.0, 2.0), (2.0, 2.0), (0.0, 2.0), (0.0, 1.0), (1.0, 1.0)])
  expect square_count(tab) == "1 of 4 squares" and status(tab) != full
}
