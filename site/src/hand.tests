// Which gesture a pointer makes: a click, a cut or icing.
import test_tabs { css, open_tab }
import ./player {
  click_at, cuts, drag_along, hold_along, ice_stem_of_c, is_iced, saved_work, status, store_work,
}
import ./rules/samples { pose_at, work_with }
import ./rules/tray { Tray, first_tray }

with test_tabs

// The knife cuts only from corner to corner, and icing starts only from a square's center.
test "wherever a drag starts off center, it changes nothing if it keeps clear of the corners" {
  set_time_limit(4m)
  tab = open_tab("/")
  ice_stem_of_c(tab)
  click_at(tab, 2.0, 0.0)
  saved = tab.stored(:local, "diary") else panic("the moves were saved")
  (across, down, comes_back) = each((0.4, 0.0, false), (0.0, 0.4, false), (-0.4, 0.0, true))
  for square in first_tray.puzzle().slab.squares() {
    (x, y) = (F64(square.x), F64(square.y))
    out = [(x + across, y + down), (x, y), (if x < 3.0 { x + 2.0 } else { x - 2.0 }, y)].list()
    drag_along(tab, if comes_back { out + out.reversed() } else { out })
    expect tab.stored(:local, "diary") == saved
  }
}

test "a drag that's refused isn't taken for a click" {
  tab = open_tab("/")
  ice_stem_of_c(tab)
  drag_along(tab, [(2.0, 2.0), (3.0, 2.0)])
  expect is_iced(tab, [(1, 2), (2, 2), (0, 2)])
  expect status(tab) == "A cookie has only one cherry."
}

test "a drag across the squares that starts off center isn't taken for a click" {
  tab = open_tab("/")
  ice_stem_of_c(tab)
  drag_along(tab, [(2.0, 2.4), (3.0, 2.0), (4.0, 2.0)])
  expect is_iced(tab, [(1, 2), (2, 2), (0, 2)])
  drag_along(tab, [(1.4, 1.0), (4.0, 1.0)])
  expect cuts(tab) == ""
}

test "a click still counts if the hand shakes" {
  tab = open_tab("/")
  drag_along(tab, [(1.4, 1.0), (1.7, 0.95), (1.3, 1.1)])
  expect cuts(tab) == "M1.50 0.50v1"
}

test "a click on a seam leaves the icing beside it alone" {
  tab = open_tab("/?size=nibble&tray=2")
  drag_along(tab, [(0.0, 1.0), (0.0, 2.0)])
  click_at(tab, 0.0, 2.47)
  expect is_iced(tab, [(0, 1), (0, 2)])
}

test "a click on either side of any line cuts just that line, or nothing if it's a seam" {
  set_time_limit(4m)
  tray = Tray { serving: :nibble, number: 10 }
  puzzle = tray.puzzle()
  tab = open_tab("/?size=nibble&tray=10")

  // This leaves the seam with a bare chip above it, and icing below.
  var work = work_with(puzzle.answer.cutter, [pose_at(0, 1, :flipped)])
  store_work(tab, tray, work)
  for edge in puzzle.slab.inner_edges() {
    for (near, far) in [(edge.first, edge.second), (edge.second, edge.first)] {
      click_at(tab, 0.55 * F64(near.x) + 0.45 * F64(far.x), 0.55 * F64(near.y) + 0.45 * F64(far.y))
      work.cuts = if near == edge.first and not puzzle.slab.seams.has(edge) { [edge] } else { [] }
      expect saved_work(tab, tray) == work
    }
  }
}

test "a touch that's interrupted cuts nothing" {
  tab = open_tab("/")
  tab.finger_down(css("#board"), 0.5, 1.5)
  tab.finger_move(css("#board"), 1.5, 1.5)
  expect cuts(tab) == "M0.50 1.50h1"
  tab.cancel_touch()
  expect cuts(tab) == ""
}

test "a second finger neither cuts nor ends the first one's stroke" {
  tab = open_tab("/")
  tab.finger_down(css("#board"), 0.5, 1.5)
  tab.finger_move(css("#board"), 1.5, 1.5)
  tab.finger_down(css("#board"), 3.5, 0.0, finger: 2)
  tab.finger_up(finger: 2)
  expect tab.is_disabled("Undo")
  tab.finger_up()
  expect cuts(tab) == "M0.50 1.50h1"
}

test "an undo in the middle of a drag drops the drag" {
  tab = open_tab("/")
  click_at(tab, 3.5, 0.0)
  hold_along(tab, [(0.5, 1.5), (1.5, 1.5)])
  tab.press("ctrl+z")
  tab.pointer_up()
  expect cuts(tab) == ""
}
