// When the cutter can't go on a chip, the message line blames what's really in the way.
import random { Rng }
import test_tabs { open_tab }
import ./player {
  chosen_way, click_at, cuts, drag_along, is_picked, mark_cutter, saved_work, stamp_count, status,
  store_work, way_count,
}
import ./rules/careful { careful_work, cut_around, has_no_mistake, slip }
import ./rules/grid { Square }
import ./rules/pieces { are_solution }
import ./rules/puzzle { Puzzle }
import ./rules/slab { Slab, Topping }
import ./rules/stamp_model { shape_of, ways_to_lie }
import ./rules/tray { Tray }
import ./rules/work { Work }

with test_tabs

const blames_a_stamp =
  "Another stamp is in the way on this chip. Turn that stamp, or change the cutter."

const blames_a_cut = "A cut is in the way on this chip. Mend it, or change the cutter."
const blames_dough = "Dough can't cover a cherry. Try making one of your Dough squares the cherry."
const blames_the_cutter = "Your cutter doesn't fit on this chip, however it's turned."

test "a wrong stamp that's in the way of a right cutter gets the blame" {
  tab = open_tab("/?size=nibble&tray=3")
  mark_cutter(tab, ["1 left", "1 left, 1 up"], "2 left")
  click_at(tab, 2.0, 2.0)
  expect chosen_way(tab) == "Upright"
  each(
    click_at(tab, 2.0, 1.0),
    drag_along(tab, [(2.0, 1.0), (3.0, 1.0)]),
    tab.click("Stamp others"),
  )
  expect status(tab) == blames_a_stamp and stamp_count(tab) == 1
  expect way_count(tab) == "Blocked on this chip"
}

test "a wrong cut that's in the way of a right cutter gets the blame" {
  tab = open_tab("/")
  mark_cutter(tab, ["1 left", "1 left, 1 up"], "1 right")
  click_at(tab, 1.5, 2.0)
  each(
    click_at(tab, 1.0, 2.0),
    drag_along(tab, [(1.0, 2.0), (0.0, 2.0)]),
    tab.click("Stamp others"),
  )
  expect status(tab) == blames_a_cut and stamp_count(tab) == 0
  expect way_count(tab) == "Blocked on this chip"
}

test "the right shape, drawn all in Dough, is asked for its cherry" {
  tab = open_tab("/")
  for square in ["1 left", "1 left, 1 up", "1 right"] { tab.click(square) }
  each(
    click_at(tab, 1.0, 2.0),
    drag_along(tab, [(1.0, 2.0), (0.0, 2.0)]),
    tab.click("Stamp others"),
  )
  expect status(tab) == blames_dough and stamp_count(tab) == 0
  for control in ["Cherry", "1 right: Dough", "Stamp others"] { tab.click(control) }
  expect status(tab) == "Every cookie matches, toppings and all."
}

test "a cutter that wouldn't fit even a clean slab gets the blame itself" {
  tab = open_tab("/")
  mark_cutter(tab, [], "3 right")
  click_at(tab, 1.0, 2.0)
  expect status(tab) == blames_the_cutter and stamp_count(tab) == 0
}

// The line that a bare chip should get, or none if the cutter fits it.
fn blame_at(chip: Square, work: Work, slab: Slab) -> Text? {
  shape = shape_of(work)
  if not ways_to_lie(shape, chip, work, slab).is_empty() { return none }
  if not ways_to_lie(shape, chip, Work(cuts: work.cuts), slab).is_empty() { return blames_a_stamp }

  if not ways_to_lie(shape, chip, Work(), slab).is_empty() { return blames_a_cut }
  for at, (offset, topping) in shape {
    if topping != :plain or shape.any(it => it.1 == :cherry) { continue }
    var topped = copy shape
    topped[at] = (offset, Topping.cherry)
    if not ways_to_lie(topped, chip, Work(), slab).is_empty() { return blames_dough }
  }

  blames_the_cutter
}

// Careful work with a few slips. Its cherry may be drawn as Dough, and a cookie may be cut out.
fn troubled_work(puzzle: Puzzle, edit rng: Rng) -> Work {
  (slab, answer) = (puzzle.slab, puzzle.answer)
  var work = careful_work(puzzle, edit rng)
  for _ in 0..1 + rng.below(3) { slip(edit work, slab, edit rng) }
  if rng.chance(0.05) and work.sketch.cutter.cherry is some(cherry) {
    work.sketch.set(cherry, :dough, slab.cookie_size())
  }

  if rng.chance(0.5) {
    cut_around(answer.cutter.cookie(answer.poses[rng.below(answer.poses.size)]), edit work, slab)
  }

  work
}

// Draws work until it has a chip that should get this line. Stamp others picks the first chip that
// the cutter doesn't fit, so this does too.
fn work_that_earns(line: Str, puzzle: Puzzle, edit rng: Rng) -> (Work, Square) {
  slab = puzzle.slab
  loop {
    work = troubled_work(puzzle, edit rng)
    if not work.misfits(slab).is_empty() and rng.chance(0.9) { continue }
    chip = work.unsettled_chips(slab).first_where(it => blame_at(it, work, slab) is not none)
      else continue
    is_solved = are_solution(work.borders(slab), puzzle)
    if blame_at(chip, work, slab) == line and not is_solved { return (work, chip) }
  }
}

type Gesture = click | drag | stamp_others

test "however the cutter is put on a chip that it doesn't fit, the right thing gets the blame" {
  set_time_limit(4m)
  tray = Tray { serving: each(:nibble, :snack), number: each(1, 3) }
  puzzle = tray.puzzle()
  slab = puzzle.slab
  var rng = random.new(tray.number)
  tab = open_tab("/?size={tray.serving.name}&tray={tray.number}")
  for round in 0..48 {
    line = [blames_a_stamp, blames_a_cut, blames_dough, blames_the_cutter][round % 4]
    (work, chip) = work_that_earns(line, puzzle, edit rng)
    store_work(tab, tray, work)
    (x, y) = (F64(chip.x), F64(chip.y))
    match Gesture.all[round % 3] {
      :click => click_at(tab, x, y)
      :drag => {
        next = chip.neighbors().first_where(it => slab.has(it)) else panic("it's in a cookie")
        drag_along(tab, [(x, y), (F64(next.x), F64(next.y))])
      }
      :stamp_others if not work.misfits(slab).is_empty() => continue
      :stamp_others => tab.click("Stamp others")
    }

    is_right = has_no_mistake(Work(sketch: work.sketch), puzzle)
    expect status(tab) != blames_the_cutter or not is_right
    expect status(tab) == line and saved_work(tab, tray) == work
    is_blocked = line == blames_a_stamp or line == blames_a_cut
    expect way_count(tab)
      == if is_blocked { "Blocked on this chip" } else { "Doesn't fit this chip" }
    expect is_picked(tab, chip)
  }
}
