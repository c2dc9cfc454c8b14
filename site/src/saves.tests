// What the browser keeps between visits, including what an earlier page saved.
import test_tabs { css, open_tab }
import ./art/paths
import ./player {
  click_at, cuts, drag_along, ice_stem_of_c, is_iced, is_waiting, leave_a_square_waiting,
  open_count, saved_work, settle_a_upright, square_count, stamp_count, store_work, waiting_count,
  way_count,
}
import ./rules/grid { Square }
import ./rules/samples { below, right_of, stamp_of }
import ./rules/tray { first_tray }

with test_tabs

test "each tray keeps its own work, through a reload" {
  tab = open_tab("/")
  ice_stem_of_c(tab)
  tab.click("Next tray")
  expect tab.count(css(".stamp, .selected")) == 0 and tab.is_disabled("Undo")
  tab.reload()
  tab.click("Previous tray")
  expect is_iced(tab, [(1, 2), (2, 2), (0, 2)])
}

test "a visit resumes the tray that was played last" {
  tab = open_tab("/?size=snack&tray=3")
  tab.click("1 up")
  tab.visit("/")
  expect tab.is_visible("Snack no. 3") and tab.is_visible("1 up: Dough")
}

const waiting_square_saved = `{"works":[[{"serving":"nibble","number":1},{"cuts":[],"sketch":{"cutter":{"squares":[{"x":0,"y":0},{"x":-1,"y":0}]},"gaps":[]},"stamps":[],"open_stamps":[[{"x":1,"y":2},{"orientations":["upright","flipped_around"],"waiting":[]}],[{"x":4,"y":2},{"orientations":["right","around","flipped","flipped_left"],"waiting":[{"x":5,"y":2}]}]]}]],"jar":[],"last_played":{"serving":"nibble","number":1}}`

test "open stamps and a waiting square are saved as just this text" {
  tab = open_tab("/")
  leave_a_square_waiting(tab)
  expect tab.stored(:local, "diary") == waiting_square_saved
}

test "saved text with open stamps opens as it was left" {
  tab = open_tab("/")
  tab.store(:local, "diary", waiting_square_saved)
  tab.reload()
  expect open_count(tab) == 2 and is_waiting(tab, [(4, 2), (5, 2)])
  click_at(tab, 4.0, 2.0)
  expect way_count(tab) == "Open: 4 ways"
}

test "saved work that doesn't suit the slab is set aside" {
  tab = open_tab("/")
  tab.click("3 right")
  stored = tab.stored(:local, "diary") else panic("the move was saved")
  tab.store(
    :local,
    "diary",
    stored.replace(`"x":3`, each(`"x":4`, `"x":-9223372036854775808`, "oops")),
  )
  tab.reload()
  expect square_count(tab) == "1 of 4 squares"
}

// A diary in its first saved form, with Snack no. 3 under way and Nibble no. 1 solved.
const saved_game: [u8] = embed "golden/diary.json"

test "a game that was saved by an earlier page opens as it was left" {
  tab = open_tab("/")
  tab.store(:local, "diary", saved_game.utf8_lossy())
  tab.reload()
  expect tab.is_visible("Snack no. 3") and tab.is_visible("Cookie jar, 1")
  expect cuts(tab) == paths.lines([below(2, 1), right_of(2, 1)])
  for mark in ["1 up: Dough", "1 left, 1 down: Cherry", "2 up: Not here", "3 up: Not here"] {
    expect tab.is_visible(mark)
  }

  expect stamp_count(tab) == 3
  expect is_iced(tab, [(2, 1), (1, 1), (3, 0)])
  expect is_iced(tab, [(5, 1), (5, 0), (4, 2)])
  expect is_iced(tab, [(6, 1), (6, 0), (7, 2)])
  tab.visit("/?size=nibble&tray=1")
  expect tab.is_visible("That's the cutter!")
}

test "a jar that was saved by an earlier page counts toward repeats" {
  tab = open_tab("/?size=nibble&tray=721")
  tab.store(:local, "diary", saved_game.utf8_lossy())
  tab.reload()
  tab.click("Next tray")
  expect tab.is_visible("Nibble no. 723")
}

test "a whole cookie that an older page left waiting opens as it was, and settles at the next move" {
  tab = settle_a_upright()
  drag_along(tab, [(1.0, 2.0), (2.0, 2.0)])
  var work = saved_work(tab, first_tray)
  work.put(stamp_of(1, 2, [:upright, :flipped_around], [Square(0, 2), Square(0, 1)]))
  store_work(tab, first_tray, work)
  tab.reload()
  click_at(tab, 1.0, 2.0)
  expect is_waiting(tab, [(1, 2), (2, 2), (0, 2), (0, 1)])
  click_at(tab, 4.5, 1.0)
  expect waiting_count(tab) == 0 and square_count(tab) == "4 of 4 squares"
}
