// The moves that carry knowledge between a cookie on the slab and the cutter. A move that fails may
// leave the work half changed, so callers make it on a copy.
import ./blame { obstacle, why_refused, why_stranded }
import ./division { Division }
import ./grid { Offset, Square }
import ./pieces { pieces_of }
import ./pose { Pose }
import ./refusal { Refusal }
import ./slab { Slab }
import ./stamp { Stamp }
import ./stamp_proofs { has_just_settled, has_right_shape, is_right_so_far, is_true_icing }
import ./work { Work }

// Makes a move. Any change may end some squares' wait, by making a cookie whole or no longer red.
pub fn play(edit work: Work, slab: Slab, move: fn(edit Work) fails Refusal) {
  // Whatever the move, it leaves no square waiting on a cookie that's iced whole and isn't red.
  claim if succeeds and work != old work {
    every stamp in work.all_stamps() {
      stamp.waiting.is_empty()
        or stamp.squares(work.sketch.cutter).size != slab.cookie_size()
        or work.misfits(slab).has(stamp.chip)
    }
  }

  before = copy work
  move(edit work)
  if work == before { return }
  loop {
    for stamp in work.all_stamps() { work.put(stamp.caught_up_with(work.sketch.cutter)) }
    whole = work.all_stamps().first_where(
      stamp => stamp.waits_whole(work.sketch.cutter, slab)
        and not work.misfits(slab).has(stamp.chip)
    ) else return
    take_in(edit work, slab, Stamp { ..whole, ways: work.fitting_ways(slab, whole) })
  }
}

// Adds squares of the slab to a chip's cookie. A chip that isn't settled keeps every way that fits
// with them. A refusal speaks of the work as it was, before any of these squares.
pub fn ice(edit work: Work, slab: Slab, chip: Square, squares: [Square]) {
  claim if fails :no_fit and slab.chips().has(chip) {
    every solution: Division { not has_right_shape(old work.sketch.cutter, slab, solution) }
  }

  // A player who has made no mistake can always ice a cookie's own squares.
  claim if fails and not (old work.stamps).has(chip) {
    every solution: Division { not is_true_icing(old work, slab, solution, chip, squares) }
  }

  // Nobody is told to take a square from a cutter that's short of one.
  claim if fails :full and squares.size == 1 { (old work).sketch.size() >= slab.cookie_size() }

  if work.pose_at(chip) is some(pose) { return spread(edit work, slab, pose, squares) }
  choices = work.choices_at(chip)
  var iced = Stamp { ..choices, ways: work.ways_at(slab, chip) }
  if iced.ways.is_empty() {
    proof stamp_proofs.true_icing_leaves_a_way(work, slab, chip, squares, work.choices_at(chip))
    fail why_stranded(work, slab, chip)
  }

  for square in squares {
    invariant every it in iced.waiting { work.choices_at(chip).waiting.has(it) or squares.has(it) }

    if iced.waiting.has(square) { continue }
    waiting = iced.waiting + [square]

    // A way that was left out for overruling a gap may be needed now, so this tries them all again.
    trial = Stamp { chip, ways: copy choices.ways, waiting }
    ways = work.fitting_ways(slab, trial)
    if ways.is_empty() {
      proof stamp_proofs.true_icing_leaves_a_way(work, slab, chip, squares, trial)
      fail why_refused(work, slab, chip, square)
    }

    iced = Stamp { chip, ways, waiting }
  }

  take_in(edit work, slab, iced)
}

// Puts down a stamp whose ways all fit, and moves as much of its icing as it can into the cutter.
fn take_in(edit work: Work, slab: Slab, iced: Stamp) {
  first = iced.ways[0]
  before = copy work
  if work.is_free_choice(iced.ways) {
    work.sketch.grow(iced.waiting, first, slab)
    ways = iced.ways.filter(
      way => before.sketch.cutter.grown_by(iced.waiting, way, slab).is_like(work.sketch.cutter)
    )
    return work.put(Stamp { chip: iced.chip, ways })
  }

  agreed = iced.waiting.filter(square => iced.place(first.offset_of(square)) == square)
  work.sketch.grow(agreed, first, slab)
  stamp = iced.caught_up_with(work.sketch.cutter)
  if not stamp.waits_whole(work.sketch.cutter, slab) { return work.put(stamp) }

  // The shape is known, but taking the first way may turn the cutter under the other stamps.
  work.sketch.grow(stamp.waiting, first, slab)
  for other in before.all_stamps() {
    reopen(edit work, slab, other.chip, other.squares(before.sketch.cutter))
  }

  work.stamp(first)
}

// Gives a chip every way that covers these squares, toppings and all, if there is one.
fn reopen(edit work: Work, slab: Slab, chip: Square, shown: [Square]) {
  cutter = work.sketch.cutter
  ways = Pose.all_at(chip).filter(way => shown.all(square => {
    cutter.covers(way, square)
      and slab.toppings.get(square) == cutter.topping(way.offset_of(square))
  }))

  if not ways.is_empty() { work.put(Stamp { chip, ways }) }
}

// Makes the cutter just like a cookie that has been cut out, without taking any square away.
pub fn copy_cookie(edit work: Work, slab: Slab, chip: Square, squares: [Square]) {
  claim if fails :no_fit and slab.chips().has(chip) {
    every solution: Division { not has_right_shape(old work.sketch.cutter, slab, solution) }
  }

  ways = if work.pose_at(chip) is some(pose) { [pose].list() } else { work.ways_at(slab, chip) }
  if ways.is_empty() { fail why_stranded(work, slab, chip) }
  if not ways.any(way => work.sketch.cutter.cookie(way).all(square => squares.has(square))) {
    fail Refusal.sticks_out
  }

  // A nick may lie between two squares that aren't iced yet, where `why_refused` wouldn't look.
  if work.cuts.any(cut => squares.has(cut.first) and squares.has(cut.second)) {
    fail Refusal.border
  }

  ice(edit work, slab, chip, squares)
}

// Ices a settled stamp. This never turns it, even if it's a misfit.
fn spread(edit work: Work, slab: Slab, pose: Pose, squares: [Square]) {
  claim if fails :full and squares.size == 1 { (old work).sketch.size() >= slab.cookie_size() }

  for at, square in squares {
    invariant at > 0 or identical(work, old work)

    if work.sketch.cutter.covers(pose, square) { continue }
    if obstacle(work, slab, pose, square) is some(refusal) { fail refusal }
    is_cherry = slab.toppings.get(square) == :cherry
    work.sketch.set(
      pose.offset_of(square),
      if is_cherry { :cherry } else { :dough },
      slab.cookie_size(),
    )
  }
}

// Takes the icing off a square that a stamp shows. Unless it was waiting, it leaves the cutter too.
pub fn scrape(edit work: Work, slab: Slab, stamp: Stamp, square: Square) {
  if stamp.waiting.has(square) {
    work.put(Stamp { ..stamp, waiting: stamp.waiting.filter(other => other != square) })
  } else {
    work.sketch.set(stamp.ways[0].offset_of(square), none, slab.cookie_size())
  }
}

// Gives a chip this one way. Its waiting squares join the cutter, unless the way doesn't fit.
pub fn settle(edit work: Work, slab: Slab, pose: Pose) {
  claim has_just_settled(work, old work, [pose], slab)

  if work.open_stamp_at(pose.chip) is some(stamp) and work.fitting_ways(slab, stamp).has(pose) {
    work.sketch.grow(stamp.waiting, pose, slab)
  }

  work.stamp(pose)
}

// Stamps a chip in the next orientation that fits. After the last, the stamp is lifted. An open
// stamp settles in its first.
pub fn turn(edit work: Work, slab: Slab, chip: Square) {
  claim if fails :no_fit and slab.chips().has(chip) {
    every solution: Division { not has_right_shape(old work.sketch.cutter, slab, solution) }
  }

  ways = work.ways_at(slab, chip)
  if work.open_stamp_at(chip) is some(stamp) {
    return settle(edit work, slab, ways.first() else return turn_misfit(edit work, slab, stamp))
  }

  current =
    work.pose_at(chip) else return work.stamp(ways.first() else fail why_stranded(work, slab, chip))
  next = if ways.find(current) is some(at) { at + 1 } else { 0 }
  if ways.get(next) is some(pose) { work.stamp(pose) } else { work.lift(chip) }
}

// An open stamp that's red starts again without its waiting squares, and tries its own ways first.
fn turn_misfit(edit work: Work, slab: Slab, stamp: Stamp) {
  work.lift(stamp.chip)
  pose = work.ways_at(slab, stamp.chip).min_by(way => not stamp.ways.has(way)) else return
  work.stamp(pose)
}

// What came of Stamp others. A chip is stranded if the cutter doesn't fit it in any way.
pub type Stamping = stamped(count: Int) | has_misfit | no_bare_chips | stranded(Square) | undecided

// Settles each bare chip or open stamp that has only one way that fits, unless some stamp is a
// misfit or some chip is stranded.
pub fn stamp_known(edit work: Work, slab: Slab) -> Stamping {
  spec before = old work
  spec known = before.known_poses(slab)
  claim (result == :has_misfit) == not before.misfits(slab).is_empty()
  claim if result != :has_misfit {
    (result is :stranded(_))
      == any chip in before.unsettled_chips(slab) { before.ways_at(slab, chip).is_empty() }
  }

  claim match result {
    :stamped(count) =>
      count == known.size and count > 0 and has_just_settled(work, before, known, slab)
    :has_misfit => identical(work, before)
    :stranded(chip) => identical(work, before)
      and before.unsettled_chips(slab).has(chip)
      and before.ways_at(slab, chip).is_empty()
    :no_bare_chips => identical(work, before) and before.unsettled_chips(slab).is_empty()
    :undecided =>
      identical(work, before) and known.is_empty() and not before.unsettled_chips(slab).is_empty()
  }

  // It never builds on a stamp that the player can see is wrong.
  claim if not before.misfits(slab).is_empty() { identical(work, before) }

  // It never leads a player astray, or objects to work that's right.
  claim every solution: Division {
    if is_right_so_far(before, slab, solution) {
      is_right_so_far(work, slab, solution) and result is not (:has_misfit | :stranded(_))
    }
  }

  if not work.misfits(slab).is_empty() { return :has_misfit }
  bare = work.unsettled_chips(slab)
  if bare.is_empty() { return :no_bare_chips }
  if bare.first_where(chip => work.ways_at(slab, chip).is_empty()) is some(chip) {
    prove every solution: Division { not is_right_so_far(work, slab, solution) } by {
      if is_right_so_far(work, slab, solution) {
        stamp_proofs.each_chip_keeps_its_true_way(work, slab, solution, chip)
      }
    }

    return :stranded(chip)
  }

  poses = work.known_poses(slab)
  if poses.is_empty() { return :undecided }

  for at, pose in poses {
    invariant has_just_settled(work, before, poses[..at], slab)

    settle(edit work, slab, pose)
  }

  prove every solution: Division {
    if is_right_so_far(before, slab, solution) { is_right_so_far(work, slab, solution) }
  } by {
    stamp_proofs.true_ways_keep_it_right(work, before, poses, slab, solution)
  }

  :stamped(poses.size)
}

// The squares of a chip's cookie, if it has been cut out.
pub fn cut_out_around(work: Work, slab: Slab, chip: Square) -> List<Square>? {
  pieces_of(slab, work.borders(slab))
    .first_where(piece => piece.squares.has(chip) and piece.is_cookie(slab))?.squares
}

// Puts all that's known of one cookie's borders into the cutter, and so onto every other stamp.
pub fn copy_borders(edit work: Work, slab: Slab, chip: Square) {
  var stamp = work.stamp_at(chip) else return
  cut = work.cut_slab(slab)
  cutter = work.sketch.cutter
  if stamp.ways.all(way => cutter.grown_by(stamp.waiting, way, slab).crosses_a_seam(cut, way)) {
    fail Refusal.border
  }

  if cut_out_around(work, slab, chip) is some(squares) {
    return copy_cookie(edit work, slab, chip, squares)
  }

  if work.is_free_choice(stamp.ways) {
    // Going by the first way gives any waiting squares their place too.
    if not stamp.waiting.is_empty() { ice(edit work, slab, chip, []) }
    ways = (work.stamp_at(chip) else panic("icing lifts no stamp")).ways
    first = gaps_around(work, slab, ways[0])
    stamp = Stamp { chip, ways: ways.filter(way => gaps_around(work, slab, way) == first) }
  }

  gaps = stamp.ways.map(way => gaps_around(work, slab, way))
  for offset in gaps[0] {
    if gaps.all(it => it.has(offset)) { work.sketch.set(offset, :gap, slab.cookie_size()) }
  }

  work.put(stamp)
}

// Where the cutter couldn't grow, if its cookie lay this way.
fn gaps_around(work: Work, slab: Slab, way: Pose) -> List<Offset> {
  work.sketch.frontier(slab.cookie_size())
    .filter(offset => obstacle(work, slab, way, way.place(offset)) is not none)
}
