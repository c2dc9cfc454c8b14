// Steps that the page tests share. Most of them play Nibble no. 1, whose slab and answer are:
//
//        012345    012345
//     0   .o*.      AAAB
//     1  ..*o..    CABBBD
//     2  .o**o.    CCCDDD
import json
import random { Rng }
import test_tabs { BrowserTab, css, open_tab }
import ./art/paths
import ./rules/diary { Diary }
import ./rules/grid { Direction, Offset, Square }
import ./rules/samples { stamp_of }
import ./rules/slab { Slab }
import ./rules/tray { Tray, first_tray }
import ./rules/work { Work }

pub fn hold_along(tab: BrowserTab, points: [(F64, F64)]) {
  tab.point_at(css("#board"), points[0].0, points[0].1)
  tab.pointer_down()
  for (x, y) in points[1..] { tab.point_at(css("#board"), x, y) }
}

pub fn drag_along(tab: BrowserTab, points: [(F64, F64)]) {
  hold_along(tab, points)
  tab.pointer_up()
}

pub fn click_at(tab: BrowserTab, x: F64, y: F64) { drag_along(tab, [(x, y)]) }

pub fn cut_out_c(tab: BrowserTab) {
  drag_along(tab, [(0.5, 0.5), (0.5, 1.5), (2.5, 1.5), (2.5, 2.5)])
}

pub fn cut_out_the_rest(tab: BrowserTab) {
  drag_along(tab, [(2.5, 1.5), (4.5, 1.5), (4.5, 0.5)])
  drag_along(tab, [(1.5, 1.5), (1.5, 0.5), (3.5, 0.5), (3.5, -0.5)])
}

pub fn cuts(tab: BrowserTab) -> Text? { tab.attribute(css(".cuts"), "d") }

pub fn status(tab: BrowserTab) -> Text { tab.texts(css(".status-line p")).join("") }

pub fn tally(tab: BrowserTab) -> Text { tab.texts(css(".tally")).join("") }

// Whether the icing on a chip's cookie is drawn over just these squares, of which the chip is
// first.
pub fn is_iced(tab: BrowserTab, squares: [(Int, Int)]) -> Bool {
  drawn = tab.attribute(css(".stamp[data-chip='{squares[0].0},{squares[0].1}'] .icing"), "d")
  drawn == paths.outline(squares.map(((x, y)) => Square(x, y)), 0.11, wobble: 0.015)
}

// Whether a chip's cookie has waiting icing, and with it shows just these squares.
pub fn is_waiting(tab: BrowserTab, squares: [(Int, Int)]) -> Bool {
  wet = css(".stamp[data-chip='{squares[0].0},{squares[0].1}'] .waiting")
  tab.count(wet) == 1
    and tab.attribute(wet, "d") == paths.outline(squares.map(((x, y)) => Square(x, y)), 0.19)
}

// Ices cookie C's chip, its cherry and the square behind the chip, which leaves out its foot.
pub fn ice_stem_of_c(tab: BrowserTab) { drag_along(tab, [(1.0, 2.0), (2.0, 2.0), (0.0, 2.0)]) }

pub fn ice_foot_of_c(tab: BrowserTab) { drag_along(tab, [(0.0, 2.0), (0.0, 1.0)]) }

pub const nibble_5 = "/?size=nibble&tray=5"

pub const solved = "Every cookie matches, toppings and all."

pub const whole_but_undecided =
  "The cutter is whole, but fits each bare chip in more than one way. Click a chip to try one."

// The page hears of it as if another tab had made the moves.
pub fn store_work(tab: BrowserTab, tray: Tray, work: Work) {
  var diary = Diary {}
  diary.record(tray, work)
  tab.store(:local, "diary", json.encode(diary))
}

pub fn saved_work(tab: BrowserTab, tray: Tray) -> Work {
  json.decode<Diary>(tab.stored(:local, "diary") else panic("it was stored")).works[tray]
}

// Marks squares in the cutter's panel, and leaves Dough as the brush.
pub fn mark_cutter(tab: BrowserTab, dough: [Str], cherry: Str) {
  for square in dough { tab.click(square) }
  for control in ["Cherry", cherry, "Dough"] { tab.click(control) }
}

pub fn stamp_count(tab: BrowserTab) -> Int { tab.count(css(".stamp")) }

pub const red_stamp_first =
  "A stamp with a red edge doesn't fit. Turn it, or change the cutter, before you stamp others."

// Draws the true cutter of Nibble no. 5, and turns its first stamp so that it's red.
pub fn stamp_nibble_5_wrongly(tab: BrowserTab) {
  mark_cutter(tab, ["1 up", "1 right, 1 up"], "2 up")
  click_at(tab, 0.0, 2.0)
  tab.click("Turned around, doesn't fit")
}

// Draws the cutter without its foot, and stamps this many cookies as they'd lie with the foot at
// "1 left, 1 up".
pub fn stamp_stems(tab: BrowserTab, count: Int) {
  mark_cutter(tab, ["1 left"], "1 right")
  for (x, y, way) in [
    (1.0, 2.0, "Upright"),
    (2.0, 0.0, "Flipped and turned around"),
    (3.0, 1.0, "Flipped"),
    (4.0, 2.0, "Flipped"),
  ][..count] {
    click_at(tab, x, y)
    if chosen_way(tab) != way { tab.click(way) }
  }
}

pub fn open_count(tab: BrowserTab) -> Int { tab.count(css("#board .question")) }

pub fn square_count(tab: BrowserTab) -> Text { tab.texts(css(".square-count")).join("") }

pub fn chosen_way(tab: BrowserTab) -> Text { tab.name_of(css(".way[aria-pressed=true]")) }

pub fn way_count(tab: BrowserTab) -> Text { tab.texts(css(".way-count")).join("") }

pub fn red_count(tab: BrowserTab) -> Int { tab.count(css(".misfit")) }

pub fn is_picked(tab: BrowserTab, chip: Square) -> Bool {
  tab.count(css(".selected[cx='{chip.x}'][cy='{chip.y}']")) == 1
}

// Gives the cutter "1 left". Cookie C is then open in two ways, and D in four, with (5,2) waiting.
pub fn leave_a_square_waiting(tab: BrowserTab) {
  drag_along(tab, [(1.0, 2.0), (0.0, 2.0)])
  drag_along(tab, [(4.0, 2.0), (5.0, 2.0)])
}

// Moves the keyboard's cursor a step at random, and keeps `cursor` on the same square.
pub fn wander(tab: BrowserTab, slab: Slab, edit cursor: Square, edit rng: Rng) {
  direction = Direction.all[rng.below(4)]
  tab.press_in(css("#board"), direction.name)
  if slab.has(cursor.step(direction)) { cursor = cursor.step(direction) }
}

pub fn waiting_count(tab: BrowserTab) -> Int { tab.count(css(".waiting")) }

// Stores the work that `leave_a_square_waiting` makes, so that no cookie is picked.
pub fn open_c_and_d() -> BrowserTab {
  var work = Work()
  work.sketch.set(Offset(-1, 0), :dough, 4)
  work.put(stamp_of(1, 2, [:upright, :flipped_around], []))
  work.put(stamp_of(4, 2, [:right, :around, :flipped, :flipped_left], [Square(5, 2)]))
  tab = open_tab("/")
  store_work(tab, first_tray, work)
  tab
}

// The cutter has its cherry at "1 right", and cookie A is settled.
pub fn settle_a_upright() -> BrowserTab {
  tab = open_tab("/")
  drag_along(tab, [(2.0, 0.0), (3.0, 0.0)])
  tab.click("Upright")
  tab
}
