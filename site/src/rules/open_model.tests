// Compares open stamps with a plain model of the rules in README.md, on right and wrong work.
import random { Rng }
import ./careful { careful_work, cut_around, open_slip, open_work, slip }
import ./copying
import ./grid { Edge, Offset, Square }
import ./hints { Step }
import ./icing
import ./moves
import ./pose { Pose }
import ./puzzle { Puzzle }
import ./reasons { cookie_with, shape_of, shown_on, waiting_on, ways_of, ways_to_lie, ways_with }
import ./refusal { Refusal }
import ./samples { first_trays, rng_for }
import ./sketch { Mark }
import ./slab { Slab }
import ./stamp { Stamp }
import ./work { Work }

// Work, without the order that things were done in.
data Picture {
  marks: Map<Offset, Mark>,
  ways: Map<Square, List<Pose>>,
  waiting: Map<Square, Set<Square>>,
}

fn picture_of(work: Work, slab: Slab) -> Picture {
  marked = work.sketch.cutter.squares + work.sketch.gaps
  Picture {
    marks: Map.of(marked, it => (it, work.sketch.mark_at(it) else panic("it's marked"))),
    ways: Map.of(slab.chips(), chip => (chip, ways_of(chip, work))),
    waiting: Map.of(slab.chips(), chip => (chip, Set.of(waiting_on(chip, work)))),
  }
}

fn Picture.marks_with(self, squares: [Square], way: Pose, slab: Slab) -> Map<Offset, Mark> {
  var marks = @marks
  for square in squares {
    marks[way.offset_of(square)] = if slab.toppings.get(square) == :cherry {
      :cherry
    } else {
      :dough
    }
  }

  marks
}

fn Picture.has_square(self, offset: Offset) -> Bool { @marks.get(offset) is some(:dough | :cherry) }

fn Picture.is_free(self, ways: [Pose]) -> Bool {
  axes = [Offset(1, 0), Offset(0, 1)]
  ways.all(a => ways.all(b => {
    @marks.all((offset, mark) => @marks.get(a.offset_of(b.place(offset))) == mark)
      and @ways.all(
        (chip, others) => chip == a.chip or others.all(one => others.any(other => {
          axes.all(axis => other.place(axis) == one.place(a.offset_of(b.place(axis))))
        }))
      )
  }))
}

type Outcome = refused | free | joined | waits | whole

fn model_icing(work: Work, slab: Slab, chip: Square, squares: [Square]) -> (Outcome, Picture) {
  before = picture_of(work, slab)
  iced = waiting_on(chip, work) + squares
  ways = ways_with(iced, shape_of(work), chip, work, slab)
  first = ways.first() else return (:refused, before)
  var after = copy before
  after.waiting[chip] = Set()
  if before.is_free(ways) {
    after.marks = before.marks_with(iced, first, slab)
    after.ways[chip] = ways.filter(way => before.marks_with(iced, way, slab) == after.marks)
    return (:free, after)
  }

  agreed = iced.filter(square => Set.of(ways.map(way => way.offset_of(square))).size == 1)
  after.marks = before.marks_with(agreed, first, slab)
  after.ways[chip] = ways
  shared = slab.squares().filter(square => ways.all(way => after.has_square(way.offset_of(square))))
  waiting = Set.of(iced.filter(square => not shared.has(square)))
  if waiting.size == 0 { return (:joined, after) }
  if shared.size + waiting.size < slab.cookie_size() {
    after.waiting[chip] = waiting
    return (:waits, after)
  }

  after.marks = before.marks_with(iced, first, slab)
  after.ways[chip] = [first]
  for other in slab.chips().filter(it => it != chip and not ways_of(it, work).is_empty()) {
    covering = Pose.all_at(other)
      .filter(way => shown_on(other, shape_of(work), work).all(square => {
        match slab.toppings.get(square) {
          some(:chip) => square == other
          some(:cherry) => after.marks.get(way.offset_of(square)) == :cherry
          some(:plain) => after.marks.get(way.offset_of(square)) == :dough
          none => false
        }
      }))

    if covering.is_empty() { continue }
    after.ways[other] = covering
    after.waiting[other] = Set()
  }

  (:whole, after)
}

fn any_work(round: Int, puzzle: Puzzle, edit rng: Rng) -> Work {
  var work = if round % 3 == 0 {
    careful_work(puzzle, edit rng)
  } else {
    open_work(puzzle, edit rng)
  }

  if round % 4 == 0 { slip(edit work, puzzle.slab, edit rng) }
  if round % 5 == 0 { open_slip(edit work, puzzle.slab, edit rng) }
  work
}

fn on_many_trays(check: fn(Work, Puzzle, edit Rng)) {
  for tray in first_trays(nibbles: 16, snacks: 8, feasts: 3) {
    puzzle = tray.puzzle()
    var rng = rng_for(tray)
    for round in 0..40 { check(any_work(round, puzzle, edit rng), puzzle, edit rng) }
  }
}

test "icing a chip that isn't settled does what the model does" {
  set_time_limit(4m)
  var seen = Map<Outcome, Int>()
  on_many_trays((work, puzzle, rng) => {
    slab = puzzle.slab
    for pose in puzzle.answer.poses.filter(it => not work.is_settled(it.chip)) {
      var squares = puzzle.answer.cutter.cookie(pose)[..1 + rng.below(slab.cookie_size())].list()
      if rng.chance(0.3) {
        squares.push(squares[rng.below(squares.size)].neighbors()[rng.below(4)])
      }

      (outcome, expected) = model_icing(work, slab, pose.chip, squares)
      seen.get_or_insert(outcome, 0) += 1
      var iced = copy work
      icing.ice(edit iced, slab, pose.chip, squares) catch _ {
        expect outcome == :refused
        continue
      }

      expect outcome != :refused and picture_of(iced, slab) == expected
    }
  })

  expect Outcome.all.all(outcome => (seen.get(outcome) else 0) >= 50)
}

// The chips of the cookies that are iced whole and aren't red, but have a square that waits.
fn whole_but_waiting(work: Work, slab: Slab) -> List<Square> {
  shape = shape_of(work)
  slab.chips().filter(
    chip => not waiting_on(chip, work).is_empty()
      and shown_on(chip, shape, work).size == slab.cookie_size()
      and not ways_to_lie(shape, chip, work, slab).is_empty()
  )
}

test "whatever is taken back, no cookie that's whole and isn't red goes on waiting" {
  set_time_limit(4m)
  var freed = 0
  on_many_trays((start, puzzle, rng) => {
    slab = puzzle.slab
    var work = copy start
    for _ in 0..2 { slip(edit work, slab, edit rng) }
    if not whole_but_waiting(work, slab).is_empty() { return }
    marked = (work.sketch.cutter.squares[1..] + work.sketch.gaps)
    steps = work.cuts.map(cut => Step.mend(cut))
      + marked.map(offset => Step.mark(offset, none))
      + work.all_stamps().map(stamp => Step.lift(stamp.chip))
    for step in steps {
      var after = copy work
      moves.play(edit after, slab, it => {
        step.apply(edit it, slab)
        freed += whole_but_waiting(it, slab).size
      })

      expect whole_but_waiting(after, slab).is_empty() and after.belongs_on(slab)
    }
  })

  expect freed >= 20
}

// Whether the work, as it stands, bears out the reason why these squares can't be iced.
fn is_true_of(refusal: Refusal, work: Work, slab: Slab, chip: Square, squares: [Square]) -> Bool {
  (shape, waiting) = (shape_of(work), waiting_on(chip, work))
  others = slab.chips().filter(it => it != chip)
  match refusal {
    :full => shape.size == slab.cookie_size()
    :no_room => not waiting.is_empty()
    :too_far =>
      squares.any(it => (it.x - chip.x).abs() + (it.y - chip.y).abs() >= slab.cookie_size())
    :off_slab => squares.any(it => not slab.has(it))
    :second_chip => squares.any(it => others.has(it))
    :second_cherry => squares.any(it => slab.toppings.get(it) == :cherry)
      and (shape.any(it => it.1 == :cherry) or waiting.any(it => slab.toppings.get(it) == :cherry))
    :border => (slab.seams + work.cuts).any(it => squares.has(it.first) or squares.has(it.second))
    :taken => others.any(other => shown_on(other, shape, work).any(it => squares.has(it)))
    :stamp_in_way | :cut_in_way | :dough_on_cherry | :no_fit | :no_way_left =>
      ways_to_lie(shape, chip, work, slab).is_empty()
    :sticks_out => squares.size > 1
    else => false
  }
}

test "when a square or a cut-out cookie is refused, the reason is true of the work" {
  set_time_limit(4m)
  var seen = Set<Refusal>()
  on_many_trays((work, puzzle, rng) => {
    slab = puzzle.slab
    pose = puzzle.answer.poses[rng.below(puzzle.answer.poses.size)]
    (chip, cookie) = (pose.chip, puzzle.answer.cutter.cookie(pose))
    for square in Set.of(cookie.flat_map(it => it.neighbors())) {
      var iced = copy work
      icing.ice(edit iced, slab, chip, [square]) catch refusal {
        expect is_true_of(refusal, work, slab, chip, [square])
        seen.add(refusal)
      }
    }

    // The cookie may have a nick in it.
    var cut_out = copy work
    cut_around(cookie, edit cut_out, slab)
    if rng.chance(0.5) {
      inside = slab.inner_edges().filter(it => cookie.has(it.first) and cookie.has(it.second))
      cut_out.set_cut(slab, inside[rng.below(inside.size)], true)
    }

    if copying.cut_out_around(cut_out, slab, chip) is some(squares) {
      var copied = copy cut_out
      copying.copy_cookie(edit copied, slab, chip, squares) catch refusal {
        expect is_true_of(refusal, cut_out, slab, chip, squares)
      }
    }
  })

  expect [Refusal.full, :no_room, :taken, :border, :second_cherry].all(it => seen.has(it))
}

// The gaps that a settled stamp would copy, unless it's refused or its cookie is cut out.
fn gaps_if_settled(way: Pose, work: Work, slab: Slab) -> Set<Offset>? {
  var settled = copy work
  settled.put(Stamp.settled(way))
  if copying.cut_out_around(settled, slab, way.chip) is not none { return none }
  copying.copy_borders(edit settled, slab, way.chip) catch _ { return none }
  Set.of(settled.sketch.gaps)
}

test "an open stamp copies the borders that each of its ways would, or a free choice's first" {
  set_time_limit(4m)
  var seen = Map<Bool, Int>()
  on_many_trays((work, puzzle, _) => {
    slab = puzzle.slab
    for chip in work.open_chips().filter(it => waiting_on(it, work).is_empty()) {
      ways = ways_of(chip, work)
      gaps = ways.filter_map(way => gaps_if_settled(way, work, slab))
      if gaps.size < ways.size or not work.misfits(slab).is_empty() { continue }
      is_free = picture_of(work, slab).is_free(ways)
      seen.get_or_insert(is_free, 0) += 1
      var copied = copy work
      copying.copy_borders(edit copied, slab, chip)
      expected = gaps[0].keys().filter(gap => is_free or gaps.all(it => it.has(gap)))
      expect Set.of(copied.sketch.gaps) == Set.of(expected)
      expect ways_of(chip, copied)
        == ways.filter(way => not is_free or gaps_if_settled(way, work, slab) == gaps[0])
    }
  })

  expect seen.size == 2
}

fn is_border(edge: Edge, work: Work, slab: Slab) -> Bool {
  shape = shape_of(work)
  if (slab.seams + work.cuts).has(edge) { return true }
  slab.chips().any(
    chip => not ways_of(chip, work).is_empty() and ways_of(chip, work).all(way => {
      cookie = cookie_with(waiting_on(chip, work), shape, way)
      [outside] = [edge.first, edge.second].filter(side => not cookie.has(side)) else return false
      cookie.size >= slab.cookie_size()
        or work.sketch.gaps.any(gap => way.place(gap) == outside)
        or slab.chips().any(other => shown_on(other, shape, work).has(outside))
    })
  )
}

test "the borders and the red stamps are the model's" {
  set_time_limit(4m)
  on_many_trays((work, puzzle, _) => {
    slab = puzzle.slab
    expect work.borders(slab) == slab.inner_edges().filter(edge => is_border(edge, work, slab))
    for chip in slab.chips() {
      is_red = not ways_of(chip, work).is_empty()
        and ways_to_lie(shape_of(work), chip, work, slab).is_empty()
      expect work.misfits(slab).has(chip) == is_red
    }
  })
}
