// Shows that stamping never leads a player astray. None of this is built.
import ./cutter { Cutter }
import ./division { Division }
import ./grid { Square }
import ./piece_proofs
import ./pose { Pose }
import ./rival_proofs { is_within }
import ./slab { Slab, squares_per_chip }
import ./work { Work }

// The cherry may be missing from the part, but then so is its square.
pub spec fn is_part_of(whole: Cutter, part: Cutter) -> Bool {
  every offset in part.squares {
    whole.squares.has(offset) and whole.topping(offset) == part.topping(offset)
  }
}

// The cutter is all or part of a solution's, though the cherry's square may be drawn as dough.
pub spec fn has_right_shape(cutter: Cutter, slab: Slab, solution: Division) -> Bool {
  solution.divides(slab)
    and is_within(cutter.squares, solution.cutter.squares)
    and (cutter.cherry is none or cutter.cherry == solution.cutter.cherry)
}

// The cuts, the cutter and the stamps all agree with a solution.
pub spec fn is_right_so_far(work: Work, slab: Slab, solution: Division) -> Bool {
  solution.divides(work.cut_slab(slab))
    and is_part_of(solution.cutter, work.sketch.cutter)
    and is_within(work.poses(), solution.poses)
}

// So if the cutter fits a chip in only one way, that's how its cookie really lies.
pub proof fn the_true_way_is_never_ruled_out(
  work: Work,
  slab: Slab,
  solution: Division,
  pose: Pose,
) {
  require is_right_so_far(work, slab, solution) and solution.poses.has(pose)
  claim work.ways_at(slab, pose.chip).has(pose)

  a_part_fits(solution.cutter, work.sketch.cutter, work.cut_slab(slab), pose)
  prove Pose.all_at(pose.chip).has(pose)
  prove every other in work.poses() {
    if other != pose { not work.sketch.cutter.overlaps(pose, other) }
  } by {
    prove not solution.cutter.overlaps(pose, other)
  }
}

proof fn a_part_fits(whole: Cutter, part: Cutter, slab: Slab, pose: Pose) {
  require whole.fits(slab, pose) and is_part_of(whole, part)
  claim part.fits(slab, pose)
}

pub proof fn a_right_shape_fits_every_chip(
  cutter: Cutter,
  slab: Slab,
  solution: Division,
  chip: Square,
) {
  require has_right_shape(cutter, slab, solution) and slab.toppings.get(chip) == :chip
  claim cutter.fits_somehow(slab, chip)
    or cutter.cherry is none and cutter.fits_with_a_cherry(slab, chip)

  rival_proofs.each_chip_has_a_pose(solution, slab, chip)
  if solution.poses.first_where(pose => pose.chip == chip) is some(pose) {
    prove Pose.all_at(chip).has(pose)
    if solution.cutter.cherry is some(cherry) and cutter.squares.has(cherry) {
      a_part_fits(solution.cutter, Cutter { ..cutter, cherry }, slab, pose)
    } else {
      a_part_fits(solution.cutter, cutter, slab, pose)
    }
  }
}

pub proof fn each_chip_keeps_its_true_way(
  work: Work,
  slab: Slab,
  solution: Division,
  chip: Square,
) {
  require is_right_so_far(work, slab, solution) and slab.toppings.get(chip) == :chip
  claim any pose in work.ways_at(slab, chip) { solution.poses.has(pose) }

  rival_proofs.each_chip_has_a_pose(solution, work.cut_slab(slab), chip)
  if solution.poses.first_where(pose => pose.chip == chip) is some(pose) {
    the_true_way_is_never_ruled_out(work, slab, solution, pose)
  }
}

// Whether these stamps have been put down, and nothing else has changed.
pub spec fn has_just_gained(work: Work, before: Work, poses: [Pose]) -> Bool {
  identical(work, Work { ..before, stamps: work.stamps })
    and (every pose in poses { work.stamps.get(pose.chip) == pose.orientation })
    and every chip: Square {
      work.stamps.get(chip) == before.stamps.get(chip) or any pose in poses { pose.chip == chip }
    }
}

pub proof fn true_stamps_keep_it_right(
  work: Work,
  before: Work,
  poses: [Pose],
  slab: Slab,
  solution: Division,
) {
  require is_right_so_far(before, slab, solution) and has_just_gained(work, before, poses)
  require is_within(poses, solution.poses)
  claim is_right_so_far(work, slab, solution)
}

// Borders are also drawn from the squares that are ruled out, and around a cutter that's whole.
pub spec fn has_no_mistake(work: Work, slab: Slab, solution: Division) -> Bool {
  is_right_so_far(work, slab, solution)
    and (every gap in work.sketch.gaps { not solution.cutter.squares.has(gap) })
    and work.sketch.cutter.squares.all_distinct(it => it)
    and solution.cutter.squares.size == squares_per_chip(slab)
}

pub spec fn are_in_different_cookies(a: Square, b: Square, solution: Division) -> Bool {
  every pose in solution.poses {
    not (solution.cutter.covers(pose, a) and solution.cutter.covers(pose, b))
  }
}

pub proof fn a_stamp_is_within_its_cookie(
  work: Work,
  slab: Slab,
  solution: Division,
  stamp: Pose,
  square: Square,
) {
  require is_right_so_far(work, slab, solution)
  require work.poses().has(stamp) and work.sketch.cutter.covers(stamp, square)
  claim every pose in solution.poses {
    if solution.cutter.covers(pose, square) { pose == stamp }
  } by {
    piece_proofs.a_square_has_one_cookie(solution, work.cut_slab(slab), stamp, pose, square)
  }
}
