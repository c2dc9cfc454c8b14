// A careful player's work, and a plain way to tell that work has no mistake in it.
import random { Rng }
import ./cutter { Cutter }
import ./division { Division }
import ./grid { Offset, Square }
import ./model { in_order }
import ./pose { Orientation, Pose }
import ./puzzle { Puzzle }
import ./samples { first_trays, rng_for }
import ./sketch { Mark }
import ./slab { Slab }
import ./stamp { Stamp }
import ./work { Work }

// The answer, with its cutter drawn each of the eight ways up.
fn readings_of(answer: Division) -> List<Division> {
  cherry = answer.cutter.cherry else panic("the answer has a cherry")
  Orientation.all.map(orientation => {
    squares = answer.cutter.squares.map(offset => orientation.apply(offset))
    cutter = Cutter { squares, cherry: orientation.apply(cherry) }
    poses = answer.poses.flat_map(pose => Pose.all_at(pose.chip).filter(other => {
      in_order(cutter.cookie(other)) == in_order(answer.cutter.cookie(pose))
        and other.place(orientation.apply(cherry)) == pose.place(cherry)
    }))

    Division { cutter, poses }
  })
}

fn true_mark(cutter: Cutter, offset: Offset) -> Mark {
  if cutter.cherry == offset { :cherry } else if cutter.squares.has(offset) { :dough } else { :gap }
}

fn is_true(stamp: Stamp, reading: Division) -> Bool {
  stamp.ways.any(
    way => reading.poses.has(way) and stamp.waiting.all(it => reading.cutter.cookie(way).has(it))
  )
}

// A way up for which all the marks and stamps are right.
fn true_reading(work: Work, puzzle: Puzzle) -> Division? {
  marked = work.sketch.cutter.squares + work.sketch.gaps
  readings_of(puzzle.answer).first_where(reading => {
    marked.all(offset => work.sketch.mark_at(offset) == true_mark(reading.cutter, offset))
      and work.all_stamps().all(stamp => is_true(stamp, reading))
  })
}

pub fn has_no_mistake(work: Work, puzzle: Puzzle) -> Bool {
  work.cuts.all(cut => puzzle.answer.separates(cut)) and true_reading(work, puzzle) is not none
}

// Every offset that the cutter's panel offers, but for the chip's.
pub fn offsets_within(limit: Int) -> List<Offset> {
  var offsets = List<Offset>()
  for y in -limit..=limit {
    for x in -limit..=limit {
      if 0 < x.abs() + y.abs() < limit { offsets.push(Offset(x, y)) }
    }
  }

  offsets
}

// Some of the true marks, stamps and cuts, in no order. So the cutter may be in separate pieces, or
// lack its cherry.
pub fn careful_work(puzzle: Puzzle, edit rng: Rng) -> Work {
  (slab, limit) = (puzzle.slab, puzzle.slab.cookie_size())
  reading = readings_of(puzzle.answer)[rng.below(8)]
  (squares, gaps, stamps, cuts) =
    (rng.float(), share(edit rng) / 2.0, share(edit rng), share(edit rng))
  var work = Work()
  for offset in offsets_within(limit) {
    mark = true_mark(reading.cutter, offset)
    if rng.chance(if mark == :gap { gaps } else { squares }) {
      work.sketch.set(offset, mark, limit)
    }
  }

  for pose in reading.poses {
    if rng.chance(stamps) { work.put(Stamp.settled(pose)) }
  }

  for edge in slab.inner_edges() {
    if reading.separates(edge) and rng.chance(cuts) { work.set_cut(slab, edge, true) }
  }

  work
}

// Careful work in which some stamps are open. Each has its true way among others, which needn't
// fit, and some of its own squares may wait.
pub fn open_work(puzzle: Puzzle, edit rng: Rng) -> Work {
  var work = careful_work(puzzle, edit rng)
  reading = true_reading(work, puzzle) else panic("it's careful")
  (stamps, ways, squares) = (rng.float(), rng.float(), share(edit rng))
  for pose in reading.poses {
    if not rng.chance(stamps) { continue }
    mirrored = pose.after(:flipped_around)
    all = Pose.all_at(pose.chip).filter(way => way == pose or way == mirrored or rng.chance(ways))
    waiting = reading.cutter.cookie(pose).filter(
      square => not all.all(way => work.sketch.cutter.covers(way, square)) and rng.chance(squares)
    )
    work.put(Stamp { chip: pose.chip, ways: all, waiting })
  }

  work
}

// An open stamp at random, which may lack its true way, or have a wrong square waiting.
pub fn open_slip(edit work: Work, slab: Slab, edit rng: Rng) {
  chip = slab.chips()[rng.below(slab.chips().size)]
  ways = Pose.all_at(chip).filter(_ => rng.chance(0.5))
  waiting = chip.neighbors().filter(square => slab.has(square) and rng.chance(0.2))
  if ways.size > 1 { work.put(Stamp { chip, ways, waiting }) }
}

// Half the time, a player has done none of something.
fn share(edit rng: Rng) -> F64 { max(0.0, 2.0 * rng.float() - 1.0) }

pub fn cut_around(cookie: [Square], edit work: Work, slab: Slab) {
  for edge in slab.inner_edges() {
    if cookie.has(edge.first) != cookie.has(edge.second) { work.set_cut(slab, edge, true) }
  }
}

// One cut, stamp or mark at random, which is likely to be a mistake.
pub fn slip(edit work: Work, slab: Slab, edit rng: Rng) {
  (edges, chips, offsets) = (slab.inner_edges(), slab.chips(), offsets_within(3))
  match rng.below(3) {
    0 => work.set_cut(slab, edges[rng.below(edges.size)], true)
    1 => work.put(Stamp.settled(Pose.all_at(chips[rng.below(chips.size)])[rng.below(8)]))
    else => {
      (offset, mark) = (offsets[rng.below(offsets.size)], Mark.all[rng.below(3)])
      work.sketch.set(offset, mark, slab.cookie_size()) catch _ {}
    }
  }
}

// The cutter is drawn for one way up, and each stamp may lie as it would for another.
pub fn muddled_work(puzzle: Puzzle, edit rng: Rng) -> Work {
  var work = careful_work(puzzle, edit rng)
  readings = readings_of(puzzle.answer)
  for _ in 0..1 + rng.below(2) {
    stamps = rng.float()
    for pose in readings[rng.below(8)].poses {
      if rng.chance(stamps) { work.put(Stamp.settled(pose)) }
    }
  }

  work
}

// For each way up, how many marks and how many stamps have to go before the work has no mistake.
pub fn prices_of_repair(work: Work, puzzle: Puzzle) -> List<(Int, Int)> {
  marked = work.sketch.cutter.squares + work.sketch.gaps
  readings_of(puzzle.answer).map(
    reading => (
      marked.count(offset => work.sketch.mark_at(offset) != true_mark(reading.cutter, offset)),
      work.all_stamps().count(stamp => not is_true(stamp, reading)),
    )
  )
}

fn any_work(round: Int, puzzle: Puzzle, edit rng: Rng) -> Work {
  var work = if round % 3 == 0 {
    careful_work(puzzle, edit rng)
  } else {
    open_work(puzzle, edit rng)
  }

  if round % 4 == 0 { slip(edit work, puzzle.slab, edit rng) }
  if round % 5 == 0 { open_slip(edit work, puzzle.slab, edit rng) }
  work
}

// Runs a check on right and wrong work, 40 times on each of 27 trays.
pub fn on_many_trays(check: fn(Work, Puzzle, edit Rng)) {
  for tray in first_trays(nibbles: 16, snacks: 8, feasts: 3) {
    puzzle = tray.puzzle()
    var rng = rng_for(tray)
    for round in 0..40 { check(any_work(round, puzzle, edit rng), puzzle, edit rng) }
  }
}
