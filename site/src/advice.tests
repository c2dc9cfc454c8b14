// What the message line says of the cutter is true. Above all, it never asks for more squares once
// the cutter has them all.
import random
import test_tabs { css, open_tab }
import ./player {
  click_at, cut_out_c, ice_foot_of_c, ice_stem_of_c, is_iced, nibble_5, saved_work, square_count,
  status, store_work, wander,
}
import ./rules/careful { careful_work, cut_around, offsets_within, slip }
import ./rules/copying
import ./rules/grid { Square }
import ./rules/hints { hint_for }
import ./rules/icing
import ./rules/moves
import ./rules/pose { Pose }
import ./rules/puzzle { Puzzle }
import ./rules/samples { first_trays, work_with }
import ./rules/settling
import ./rules/sketch { Mark }
import ./rules/slab { Slab }
import ./rules/stamp { Stamp }
import ./rules/tray { Tray }
import ./rules/work { Reach, Work }

with test_tabs

test "a cookie that's been cut out isn't to be copied into a whole cutter" {
  tab = open_tab("/")
  cut_out_c(tab)
  for square in ["1 up", "1 down"] { tab.click(square) }
  expect status(tab).ends_with("to copy it into the cutter.")
  tab.click("1 left")
  expect status(tab) == "That's a whole cutter. Does it fit on every chip?"
}

test "a square is to be dragged to only if that needs no more room in the cutter" {
  how_to_ice = "To ice a square, drag to it from its cookie's chip."
  tab = open_tab("/")
  ice_stem_of_c(tab)
  click_at(tab, 5.0, 1.0)
  expect status(tab) == how_to_ice
  ice_foot_of_c(tab)
  click_at(tab, 5.0, 1.0)
  expect status(tab) == how_to_ice

  // The one cookie that could have covered the square now lies another way.
  click_at(tab, 4.0, 2.0)
  tab.click("Upright, doesn't fit")
  click_at(tab, 1.0, 2.0)
  click_at(tab, 5.0, 1.0)
  expect status(tab)
    == "The cutter is whole. To cover that square, turn a stamp or change the cutter."
}

test "a square that only a loose piece covers is to be stamped, since a drag can't get there" {
  tab = open_tab("/")
  for square in ["1 left", "2 up", "Cherry", "1 right"] { tab.click(square) }
  click_at(tab, 1.0, 0.0)
  expect status(tab)
    == "The cutter is whole, but has a loose piece. To cover that square, click a chip."
  click_at(tab, 1.0, 2.0)
  expect is_iced(tab, [(1, 2), (0, 2), (1, 0), (2, 2)])
}

test "a hint that adds the last square doesn't say that the cutter needs another" {
  tab = open_tab(nibble_5)
  while square_count(tab) != "4 of 4 squares" { tab.click("Hint") }
  expect status(tab)
    == "The cutter needed another square, and every cookie had room for only one beside it."
}

// How each line begins that asks for no more squares. Any other has to be read, and added here,
// before it can be shown beside a whole cutter.
const suits_a_whole_cutter: List<Text> = [
  "That's a whole cutter.",
  "The cutter is whole",
  "The cutter already has",
  "Stamped ",
  "Every chip has a stamp",
  "Every cookie matches",
  "A stamp with a red edge",
  "The burnt piece",
  "The cookies that you've cut out don't",
  "Your cutter fits on this chip",
  "Your cutter covers",
  "This cookie is turned",
  "This cookie lies in none",
  "A waiting square belongs",
  "None of this stamp's ways fits",
  "Only this chip's cookie",
  "Only one cookie can take",
  "Every chip needs a cherry the same distance away",
  "The cutter needed another square",
  "A peek at the answer: this chip and this cherry",
  "A peek at the answer: every cookie has",
  "A peek at the answer: this cookie lies",
  "These two squares",
  "One square of your cutter was marked wrongly",
  "One square of your cutter doesn't suit",
  "The cutter has all its squares.",
  "Another stamp is in the way",
  "A cut is in the way",
  "Dough can't cover a cherry",
  "Your cutter doesn't fit",
  "Your cutter sticks out",
  "A cookie has only",
  "A cookie can't cross",
  "That square is already",
  "That's too far",
]

// A grown cutter is in one piece. A loosened one is the right one with a square moved, and a
// scattered one has its squares anywhere, so those are mostly in separate pieces.
type Build = right | grown | loosened | scattered

fn whole_cutter(build: Build, puzzle: Puzzle, edit rng: random.Rng) -> Work {
  limit = puzzle.slab.cookie_size()
  var work = if build is :right | :loosened { work_with(puzzle.answer.cutter, []) } else { Work() }
  if build == :loosened {
    work.sketch.set(work.sketch.cutter.squares[1 + rng.below(limit - 1)], none, limit)
  }

  while work.sketch.size() < limit {
    room = if build == :grown { work.sketch.frontier(limit) } else { offsets_within(min(limit, 4)) }
    mark =
      [Mark.dough, :dough, :dough, :cherry, :gap][rng.below(if build == :grown { 4 } else { 5 })]
    work.sketch.set(room[rng.below(room.size)], mark, limit)
  }

  work
}

// Some chips are stamped, in any orientation, and a cookie may be cut out.
fn work_with_whole_cutter(build: Build, puzzle: Puzzle, edit rng: random.Rng) -> Work {
  (slab, answer) = (puzzle.slab, puzzle.answer)
  var work = whole_cutter(build, puzzle, edit rng)
  for pose in answer.poses[..rng.below(3) * answer.poses.size / 2] {
    work.put(
      Stamp.settled(if rng.chance(0.3) { Pose.all_at(pose.chip)[rng.below(8)] } else { pose })
    )
  }

  if rng.chance(0.5) {
    cut_around(answer.cutter.cookie(answer.poses[0]), edit work, slab)
  }

  work
}

// A drag goes from square to square, and stops at the first that's refused. It may double back.
fn can_be_dragged_to(goal: Square, trail: [Square], work: Work, slab: Slab) -> Bool {
  var trial = copy work
  icing.ice(edit trial, slab, trail[0], trail) catch _ { return false }
  trail.has(goal)
    or trail
      .flat_map(square => square.neighbors())
      .any(next => not trail.has(next) and can_be_dragged_to(goal, trail + [next], work, slab))
}

fn is_iced_from_some_chip(work: Work, slab: Slab, square: Square) -> Bool {
  slab.chips().any(chip => can_be_dragged_to(square, [chip], work, slab))
}

fn is_stamped_from_some_chip(work: Work, slab: Slab, square: Square) -> Bool {
  work.unsettled_chips(slab).any(chip => {
    var trial = copy work
    for _ in 0..8 {
      settling.turn(edit trial, slab, chip) catch _ { return false }
      if not trial.stamps_over(square).is_empty() { return true }
    }

    false
  })
}

fn expect_no_call_for_more(line: Str) {
  expect suits_a_whole_cutter.any(start => line.starts_with(start))
}

test "whatever a whole cutter is like, and whatever is pressed, the line asks for no more squares" {
  set_time_limit(4m)
  tray = Tray { serving: each(:nibble, :snack), number: each(1..=8) }
  puzzle = tray.puzzle()
  slab = puzzle.slab
  var rng = random.new(tray.number), cursor = slab.chips()[0]
  tab = open_tab("/?size={tray.serving.name}&tray={tray.number}")
  tab.click("Stamp others")
  for round in 0..16 {
    // The work comes from another tab, while the last message is still up.
    store_work(tab, tray, work_with_whole_cutter(Build.all[round % 4], puzzle, edit rng))
    expect_no_call_for_more(status(tab))

    for _ in 0..6 {
      if tab.is_disabled("Hint") { break }
      if rng.chance(0.4) {
        for _ in 0..4 { wander(tab, slab, edit cursor, edit rng) }
        tab.press("enter")
      } else {
        // These are Stamp others, Copy borders and Hint.
        tab.press_in(css("#board"), ["s", "s", "c", "h"][rng.below(4)])
      }

      work = saved_work(tab, tray)
      if work.sketch.size() < slab.cookie_size() { break }
      if status(tab).starts_with("To ice a square") {
        expect is_iced_from_some_chip(work, slab, cursor)
      } else {
        expect_no_call_for_more(status(tab))
      }
    }
  }
}

// A hint is read after its step has been made, and that step may be the one that fills the cutter.
test "no hint that leaves the cutter whole asks for more squares" {
  set_time_limit(2m)
  for tray in first_trays(nibbles: 12, snacks: 12) {
    puzzle = tray.puzzle()
    var rng = random.new(tray.number)
    for round in 0..8 {
      var work = if round == 0 { Work() } else { careful_work(puzzle, edit rng) }
      while hint_for(work, puzzle) is some(hint) {
        moves.play(edit work, puzzle.slab, it => hint.step.apply(edit it, puzzle.slab))
        if work.sketch.size() == tray.serving.squares { expect_no_call_for_more(hint.text) }
      }
    }
  }
}

// The page is too slow for a click on every square, so this asks the rules what each would get.
test "each bare square is to be dragged to, or stamped, just when that would cover it" {
  set_time_limit(2m)
  var seen = Set<Reach>()
  for tray in first_trays(nibbles: 8, snacks: 8) {
    puzzle = tray.puzzle()
    slab = puzzle.slab
    var rng = random.new(tray.number)
    for round in 0..16 {
      work = work_with_whole_cutter(Build.all[round % 4], puzzle, edit rng)
      for square in slab.squares() {
        if slab.chips().has(square) or not work.stamps_over(square).is_empty() { continue }
        reach = work.reach_of(slab, square)
        expect (reach == :by_dragging) == is_iced_from_some_chip(work, slab, square)
        expect (reach != :out_of_reach) == is_stamped_from_some_chip(work, slab, square)
        seen.add(reach)
      }
    }
  }

  expect seen == Set.of(Reach.all)
}

// Whether the stamps would draw each border of this one with no help from the seams and cuts. A
// square that's too far from the chip can't be marked, so it's left out.
fn has_all_borders(pose: Pose, work: Work, slab: Slab) -> Bool {
  cookie = work.sketch.cutter.cookie(pose)
  var uncut = copy work
  uncut.cuts = []
  drawn = uncut.borders(Slab { ..slab, seams: [] })
  (slab.seams + work.cuts).all(edge => {
    sides = [edge.first, edge.second]
    drawn.has(edge)
      or not sides.any(side => cookie.has(side))
      or sides.any(side => pose.offset_of(side).distance() >= slab.cookie_size())
  })
}

test "whatever the work is like, what's said of the cutter on copying a cookie is true" {
  set_time_limit(4m)
  tray = Tray { serving: each(:nibble, :snack), number: each(1..=4) }
  puzzle = tray.puzzle()

  // The keyboard's cursor starts on this chip.
  (slab, chip) = (puzzle.slab, puzzle.slab.chips()[0])
  cookie = slab.squares().filter(square => puzzle.answer.chip_of(square) == chip)
  var rng = random.new(tray.number)
  tab = open_tab("/?size={tray.serving.name}&tray={tray.number}")
  for _ in 0..24 {
    var start = careful_work(puzzle, edit rng)
    for _ in 0..rng.below(4) { slip(edit start, slab, edit rng) }
    if rng.chance(0.6) { cut_around(cookie, edit start, slab) }
    store_work(tab, tray, start)
    for key in ["c", "enter", "c"] {
      if tab.is_disabled("Hint") { break }
      tab.press_in(css("#board"), key)
      (work, line) = (saved_work(tab, tray), status(tab))
      ways = if work.state_of(chip) is :settled(pose) {
        [pose].list()
      } else {
        work.ways_at(slab, chip)
      }

      expect work.sketch.size() == slab.cookie_size() or not line.starts_with("The cutter has all")
      if line.starts_with("The cutter already has") {
        expect has_all_borders(ways[0], work, slab)
      } else if line.starts_with("Your cutter sticks out") {
        piece = copying.cut_out_around(work, slab, chip) else panic("the cookie has been cut out")
        expect ways.all(way => work.sketch.cutter.cookie(way).any(square => not piece.has(square)))
      }
    }
  }
}
