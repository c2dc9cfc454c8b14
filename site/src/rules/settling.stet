// Giving a stamp one way: by choosing it, by a click on its chip, or by Stamp others.
import ./blame { why_stranded }
import ./division { Division }
import ./grid { Square }
import ./pose { Pose }
import ./slab { Slab }
import ./stamp { Stamp }
import ./stamp_proofs { has_just_settled, has_right_shape, is_right_so_far }
import ./work { Work }

// Gives a chip this one way. Its waiting squares join the cutter, unless the way doesn't fit.
pub fn settle(edit work: Work, slab: Slab, pose: Pose) {
  claim has_just_settled(work, old work, [pose], slab)

  if work.state_of(pose.chip) is :open(stamp) and work.fitting_ways(slab, stamp).has(pose) {
    work.sketch.grow(stamp.waiting, pose, slab)
  }

  work.put(Stamp.settled(pose))
}

// Stamps a chip in the next orientation that fits. After the last, the stamp is lifted. An open
// stamp settles in its first.
pub fn turn(edit work: Work, slab: Slab, chip: Square) {
  claim if fails :no_fit and slab.chips().has(chip) {
    every solution: Division { not has_right_shape(old work.sketch.cutter, slab, solution) }
  }

  ways = work.ways_at(slab, chip)
  match work.state_of(chip) {
    :bare => work.put(Stamp.settled(ways.first() else fail why_stranded(work, slab, chip)))
    :open(stamp) if ways.is_empty() => turn_misfit(edit work, slab, stamp)
    :open(_) => settle(edit work, slab, ways[0])
    :settled(current) => {
      next = if ways.find(current) is some(at) { at + 1 } else { 0 }
      if ways.get(next) is some(pose) { work.put(Stamp.settled(pose)) } else { work.lift(chip) }
    }
  }
}

// An open stamp that's red starts again without its waiting squares, and tries its own ways first.
fn turn_misfit(edit work: Work, slab: Slab, stamp: Stamp) {
  work.lift(stamp.chip)
  pose = work.ways_at(slab, stamp.chip).min_by(way => not stamp.ways.has(way)) else return
  work.put(Stamp.settled(pose))
}

// What came of Stamp others. A chip is stranded if the cutter doesn't fit it in any way.
pub type Stamping = stamped(count: Int) | has_misfit | no_bare_chips | stranded(Square) | undecided

// Settles each bare chip or open stamp that has only one way that fits, unless some stamp is a
// misfit or some chip is stranded.
pub fn stamp_known(edit work: Work, slab: Slab) -> Stamping {
  spec before = old work
  spec known = before.known_poses(slab)
  claim (result == :has_misfit) == not before.misfits(slab).is_empty()
  claim if result != :has_misfit {
    (result is :stranded(_))
      == any chip in before.unsettled_chips(slab) { before.ways_at(slab, chip).is_empty() }
  }

  claim match result {
    :stamped(count) =>
      count == known.size and count > 0 and has_just_settled(work, before, known, slab)
    :has_misfit => identical(work, before)
    :stranded(chip) => identical(work, before)
      and before.unsettled_chips(slab).has(chip)
      and before.ways_at(slab, chip).is_empty()
    :no_bare_chips => identical(work, before) and before.unsettled_chips(slab).is_empty()
    :undecided =>
      identical(work, before) and known.is_empty() and not before.unsettled_chips(slab).is_empty()
  }

  // It never leads a player astray, or objects to work that's right.
  claim every solution: Division {
    if is_right_so_far(before, slab, solution) {
      is_right_so_far(work, slab, solution) and result is not (:has_misfit | :stranded(_))
    }
  }

  if not work.misfits(slab).is_empty() { return :has_misfit }
  bare = work.unsettled_chips(slab)
  if bare.is_empty() { return :no_bare_chips }
  if bare.first_where(chip => work.ways_at(slab, chip).is_empty()) is some(chip) {
    prove every solution: Division { not is_right_so_far(work, slab, solution) } by {
      if is_right_so_far(work, slab, solution) {
        stamp_proofs.each_chip_keeps_its_true_way(work, slab, solution, chip)
      }
    }

    return :stranded(chip)
  }

  poses = work.known_poses(slab)
  if poses.is_empty() { return :undecided }

  for at, pose in poses {
    invariant has_just_settled(work, before, poses[..at], slab)

    settle(edit work, slab, pose)
  }

  prove every solution: Division {
    if is_right_so_far(before, slab, solution) { is_right_so_far(work, slab, solution) }
  } by {
    stamp_proofs.true_ways_keep_it_right(work, before, poses, slab, solution)
  }

  :stamped(poses.size)
}
