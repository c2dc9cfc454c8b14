// A refusal is true of what's on the screen, and blames what's really in the way.
import random { Rng }
import test_tabs { BrowserTab, css, open_tab }
import ./player {
  chosen_way, click_at, drag_along, hold_along, is_iced, is_picked, is_waiting, mark_cutter,
  open_c_and_d, open_count, red_count, saved_work, square_count, stamp_count, status, store_work,
  waiting_count, way_count,
}
import ./rules/careful { careful_work, cut_around, has_no_mistake, open_work, slip }
import ./rules/grid { Square }
import ./rules/pieces { are_solution }
import ./rules/puzzle { Puzzle }
import ./rules/samples { stamp_of }
import ./rules/slab { Slab, Topping }
import ./rules/stamp_model { shape_of, ways_to_lie }
import ./rules/tray { Tray, first_tray }
import ./rules/work { Work }

with test_tabs

test "icing stops at a second cherry, and says why" {
  tab = open_tab("/")
  hold_along(tab, [(1.0, 2.0), (5.0, 2.0)])
  expect status(tab) == "A cookie has only one cherry."
  tab.pointer_up()
  expect is_iced(tab, [(1, 2), (2, 2)])
}

test "a drag from a loose piece can be too far from its chip, and one can meet a second chip" {
  tab = open_tab("/")
  tab.click("3 left")
  click_at(tab, 3.0, 1.0)
  drag_along(tab, [(0.0, 1.0), (0.0, 2.0)])
  expect status(tab) == "That's too far from the chip to be in the same cookie."
  drag_along(tab, [(3.0, 1.0), (3.0, 0.0)])
  drag_along(tab, [(3.0, 0.0), (2.0, 0.0)])
  expect status(tab) == "A cookie has only one chip."
  expect square_count(tab) == "3 of 4 squares" and tab.is_visible("1 up: Cherry")
}

const full = "The cutter has all its squares. Take one away first."
const no_room = "With its waiting icing, this cookie has no room for that square."
const filled_by_drag = "With the icing from this drag, this cookie has no room for that square."

fn leave_no_room_on_nibble_28() -> BrowserTab {
  tab = open_tab("/?size=nibble&tray=28")
  drag_along(tab, [(2.0, 3.0), (1.0, 3.0)])
  drag_along(tab, [(1.0, 1.0), (1.0, 2.0)])
  drag_along(tab, [(2.0, 3.0), (3.0, 3.0)])
  tab
}

test "a cookie that its waiting icing fills has no room, though the cutter has" {
  tab = leave_no_room_on_nibble_28()
  each(drag_along(tab, [(1.0, 2.0), (2.0, 2.0)]), {
    click_at(tab, 1.0, 1.0)
    click_at(tab, 2.0, 2.0)
  })

  expect status(tab) == no_room and square_count(tab) == "3 of 4 squares"
  expect is_waiting(tab, [(1, 1), (1, 2)])
}

test "a cutter that has all its squares is still said to" {
  tab = open_tab("/")
  drag_along(tab, [(1.0, 2.0), (2.0, 2.0), (1.0, 2.0), (0.0, 2.0), (0.0, 1.0)])
  expect square_count(tab) == "4 of 4 squares"
  drag_along(tab, [(0.0, 1.0), (1.0, 1.0)])
  expect status(tab) == full
}

test "a drag that has filled its cookie hasn't filled the cutter until it's let go" {
  tab = open_tab("/")
  hold_along(tab, [(1.0, 2.0), (2.0, 2.0), (0.0, 2.0), (0.0, 1.0), (1.0, 1.0)])
  expect square_count(tab) == "1 of 4 squares"
  expect status(tab) == filled_by_drag
}

test "a refusal follows its drag, and goes if the drag is interrupted" {
  tab = leave_no_room_on_nibble_28()
  tab.finger_down(css("#board"), 1.0, 2.0)
  tab.finger_move(css("#board"), 2.0, 2.0)
  expect status(tab) == no_room

  // Going over the cookie's own squares lets its icing join the cutter.
  for y in [2.0, 1.0] { tab.finger_move(css("#board"), 1.0, y) }
  expect waiting_count(tab) == 0 and status(tab) == filled_by_drag
  tab.cancel_touch()
  expect status(tab).ends_with("that icing waits to join the cutter.")
}

test "wherever a drag wanders, what's said of room is true at each step, and after it" {
  set_time_limit(4m)
  tray = Tray { serving: :nibble, number: each(1, 28) }
  puzzle = tray.puzzle()
  slab = puzzle.slab
  var rng = random.new(tray.number), seen = Set<Text>()
  tab = open_tab("/?size=nibble&tray={tray.number}")
  for _ in 0..30 {
    store_work(tab, tray, open_work(puzzle, edit rng))
    if tab.is_disabled("Hint") { continue }
    chip = slab.chips()[rng.below(4)]
    var square = chip
    hold_along(tab, [(F64(chip.x), F64(chip.y))])
    for step in 0..=6 {
      // It keeps mostly to its own cookie, so as to fill it, and never goes far off the slab.
      near = square.neighbors()
        .filter(it => puzzle.answer.chip_of(it) == chip or slab.has(square) and rng.chance(0.3))
      square = near.get(rng.below(max(1, near.size))) else square
      if step < 6 {
        tab.point_at(css("#board"), F64(square.x), F64(square.y))
      } else {
        tab.pointer_up()
      }

      line = status(tab)
      seen.add(line)
      expect line != full or square_count(tab) == "4 of 4 squares"
      expect line != no_room
        or tab.count(css(".stamp[data-chip='{chip.x},{chip.y}'] .waiting")) == 1
      expect line != filled_by_drag or step < 6
    }
  }

  expect seen.has(full) and seen.has(filled_by_drag)
}

const blames_a_stamp =
  "Another stamp is in the way on this chip. Turn that stamp, or change the cutter."

const blames_a_cut = "A cut is in the way on this chip. Mend it, or change the cutter."
const blames_dough = "Dough can't cover a cherry. Try making one of your Dough squares the cherry."
const blames_the_cutter = "Your cutter doesn't fit on this chip, however it's turned."

test "a wrong stamp that's in the way of a right cutter gets the blame" {
  tab = open_tab("/?size=nibble&tray=3")
  mark_cutter(tab, ["1 left", "1 left, 1 up"], "2 left")
  click_at(tab, 2.0, 2.0)
  expect chosen_way(tab) == "Upright"
  each(
    click_at(tab, 2.0, 1.0),
    drag_along(tab, [(2.0, 1.0), (3.0, 1.0)]),
    tab.click("Stamp others"),
  )
  expect status(tab) == blames_a_stamp and stamp_count(tab) == 1
  expect way_count(tab) == "Blocked on this chip"
}

test "a wrong cut that's in the way of a right cutter gets the blame" {
  tab = open_tab("/")
  mark_cutter(tab, ["1 left", "1 left, 1 up"], "1 right")
  click_at(tab, 1.5, 2.0)
  each(
    click_at(tab, 1.0, 2.0),
    drag_along(tab, [(1.0, 2.0), (0.0, 2.0)]),
    tab.click("Stamp others"),
  )
  expect status(tab) == blames_a_cut and stamp_count(tab) == 0
  expect way_count(tab) == "Blocked on this chip"
}

test "the right shape, drawn all in Dough, is asked for its cherry" {
  tab = open_tab("/")
  for square in ["1 left", "1 left, 1 up", "1 right"] { tab.click(square) }
  each(
    click_at(tab, 1.0, 2.0),
    drag_along(tab, [(1.0, 2.0), (0.0, 2.0)]),
    tab.click("Stamp others"),
  )
  expect status(tab) == blames_dough and stamp_count(tab) == 0
  for control in ["Cherry", "1 right: Dough", "Stamp others"] { tab.click(control) }
  expect status(tab) == "Every cookie matches, toppings and all."
}

test "a cutter that wouldn't fit even a clean slab gets the blame itself" {
  tab = open_tab("/")
  mark_cutter(tab, [], "3 right")
  click_at(tab, 1.0, 2.0)
  expect status(tab) == blames_the_cutter and stamp_count(tab) == 0
}

test "a stamp that's in the way of an open one gets the blame" {
  tab = open_c_and_d()
  var work = saved_work(tab, first_tray)
  work.put(stamp_of(3, 1, [:around, :flipped], [Square(5, 2)]))
  store_work(tab, first_tray, work)
  drag_along(tab, [(4.0, 2.0), (3.0, 2.0)])
  expect status(tab).starts_with("Another stamp is in the way")
  expect way_count(tab) == "Blocked on this chip" and saved_work(tab, first_tray) == work
}

test "icing on a red open stamp is refused, and a cutter that would fit isn't blamed" {
  tab = open_tab("/")
  drag_along(tab, [(1.0, 2.0), (0.0, 2.0)])
  tab.click("1 right")
  drag_along(tab, [(1.0, 2.0), (1.0, 1.0)])
  expect status(tab)
    == "None of this stamp's ways fits. Click its chip to turn it, or change the cutter."
  expect red_count(tab) == 1 and open_count(tab) == 1
}

// The line that a bare chip should get, or none if the cutter fits it.
fn blame_at(chip: Square, work: Work, slab: Slab) -> Text? {
  shape = shape_of(work)
  if not ways_to_lie(shape, chip, work, slab).is_empty() { return none }
  if not ways_to_lie(shape, chip, Work(cuts: work.cuts), slab).is_empty() { return blames_a_stamp }

  if not ways_to_lie(shape, chip, Work(), slab).is_empty() { return blames_a_cut }
  for at, (offset, topping) in shape {
    if topping != :plain or shape.any(it => it.1 == :cherry) { continue }
    var topped = copy shape
    topped[at] = (offset, Topping.cherry)
    if not ways_to_lie(topped, chip, Work(), slab).is_empty() { return blames_dough }
  }

  blames_the_cutter
}

// Careful work with a few slips. Its cherry may be drawn as Dough, and a cookie may be cut out.
fn troubled_work(puzzle: Puzzle, edit rng: Rng) -> Work {
  (slab, answer) = (puzzle.slab, puzzle.answer)
  var work = careful_work(puzzle, edit rng)
  for _ in 0..1 + rng.below(3) { slip(edit work, slab, edit rng) }
  if rng.chance(0.05) and work.sketch.cutter.cherry is some(cherry) {
    work.sketch.set(cherry, :dough, slab.cookie_size())
  }

  if rng.chance(0.5) {
    cut_around(answer.cutter.cookie(answer.poses[rng.below(answer.poses.size)]), edit work, slab)
  }

  work
}

// Draws work until it has a chip that should get this line. Stamp others picks the first chip that
// the cutter doesn't fit, so this does too.
fn work_that_earns(line: Str, puzzle: Puzzle, edit rng: Rng) -> (Work, Square) {
  slab = puzzle.slab
  loop {
    work = troubled_work(puzzle, edit rng)
    if not work.misfits(slab).is_empty() and rng.chance(0.9) { continue }
    chip = work.unsettled_chips(slab).first_where(it => blame_at(it, work, slab) is not none)
      else continue
    is_solved = are_solution(work.borders(slab), puzzle)
    if blame_at(chip, work, slab) == line and not is_solved { return (work, chip) }
  }
}

type Gesture = click | drag | stamp_others

test "however the cutter is put on a chip that it doesn't fit, the right thing gets the blame" {
  set_time_limit(4m)
  tray = Tray { serving: each(:nibble, :snack), number: each(1, 3) }
  puzzle = tray.puzzle()
  slab = puzzle.slab
  var rng = random.new(tray.number)
  tab = open_tab("/?size={tray.serving.name}&tray={tray.number}")
  for round in 0..48 {
    line = [blames_a_stamp, blames_a_cut, blames_dough, blames_the_cutter][round % 4]
    (work, chip) = work_that_earns(line, puzzle, edit rng)
    store_work(tab, tray, work)
    (x, y) = (F64(chip.x), F64(chip.y))
    match Gesture.all[round % 3] {
      :click => click_at(tab, x, y)
      :drag => {
        next = chip.neighbors().first_where(it => slab.has(it)) else panic("it's in a cookie")
        drag_along(tab, [(x, y), (F64(next.x), F64(next.y))])
      }
      :stamp_others if not work.misfits(slab).is_empty() => continue
      :stamp_others => tab.click("Stamp others")
    }

    is_right = has_no_mistake(Work(sketch: work.sketch), puzzle)
    expect status(tab) != blames_the_cutter or not is_right
    expect status(tab) == line and saved_work(tab, tray) == work
    is_blocked = line == blames_a_stamp or line == blames_a_cut
    expect way_count(tab)
      == if is_blocked { "Blocked on this chip" } else { "Doesn't fit this chip" }
    expect is_picked(tab, chip)
  }
}
