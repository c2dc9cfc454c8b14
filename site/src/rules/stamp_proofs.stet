// Shows that stamping never leads a player astray. None of this is built.
import ./cutter { Cutter }
import ./division { Division }
import ./grid { Edge, Offset, Square }
import ./piece_proofs
import ./pose { Pose }
import ./rival_proofs { is_within }
import ./slab { Slab, squares_per_chip }
import ./stamp { Stamp }
import ./work { Work }

// The cherry may be missing from the part, but then so is its square.
pub spec fn is_part_of(whole: Cutter, part: Cutter) -> Bool {
  every offset in part.squares {
    whole.squares.has(offset) and whole.topping(offset) == part.topping(offset)
  }
}

// The cutter is all or part of a solution's, though the cherry's square may be drawn as dough.
pub spec fn has_right_shape(cutter: Cutter, slab: Slab, solution: Division) -> Bool {
  solution.divides(slab)
    and is_within(cutter.squares, solution.cutter.squares)
    and (cutter.cherry is none or cutter.cherry == solution.cutter.cherry)
}

// The way is a solution's, and its cookie has all the squares that wait.
pub spec fn is_true_way(way: Pose, waiting: [Square], solution: Division) -> Bool {
  solution.poses.has(way) and every square in waiting { solution.cutter.covers(way, square) }
}

// The cuts, the cutter and the stamps all agree with a solution. Which of an open stamp's ways fit
// also depends on the gaps and on a cookie's size.
pub spec fn is_right_so_far(work: Work, slab: Slab, solution: Division) -> Bool {
  solution.divides(slab)
    and run_between_cookies(work.cuts, solution)
    and is_part_of(solution.cutter, work.sketch.cutter)
    and is_within(work.settled_poses(), solution.poses)
    and (every chip, open in work.open_stamps {
      any orientation in open.orientations {
        is_true_way(Pose { chip, orientation }, open.waiting, solution)
      }
    })
    and (work.open_stamps.is_empty() or has_right_limits(work, slab, solution))
}

spec fn run_between_cookies(cuts: [Edge], solution: Division) -> Bool {
  every cut in cuts { are_in_different_cookies(cut.first, cut.second, solution) }
}

// The squares that are ruled out, and the size that makes a cutter whole, are the solution's.
pub spec fn has_right_limits(work: Work, slab: Slab, solution: Division) -> Bool {
  (every gap in work.sketch.gaps { not solution.cutter.squares.has(gap) })
    and work.sketch.cutter.squares.all_distinct(it => it)
    and solution.cutter.squares.size == squares_per_chip(slab)
}

pub proof fn each_stamp_has_its_true_way(work: Work, slab: Slab, solution: Division, stamp: Stamp) {
  require is_right_so_far(work, slab, solution) and work.all_stamps().has(stamp)
  claim any way in stamp.ways {
    way.chip == stamp.chip and is_true_way(way, stamp.waiting, solution)
  }

  claim stamp.waiting.is_empty() or has_right_limits(work, slab, solution)
}

pub proof fn the_true_way_is_a_choice(work: Work, slab: Slab, solution: Division, pose: Pose) {
  require is_right_so_far(work, slab, solution) and solution.poses.has(pose)
  claim work.choices_at(pose.chip).has(pose)
  claim is_true_way(pose, work.waiting_on(pose.chip), solution)

  prove Pose.all_at(pose.chip).has(pose)
  prove every other in solution.poses {
    if other.chip == pose.chip { other == pose }
  } by {
    piece_proofs.a_square_has_one_cookie(solution, slab, pose, other, pose.chip)
  }
}

// Adding a cookie's own squares to the cutter, in its true way, keeps the cutter right.
pub proof fn true_squares_keep_it_a_part(
  work: Work,
  slab: Slab,
  solution: Division,
  way: Pose,
  squares: [Square],
) {
  require is_right_so_far(work, slab, solution) and is_true_way(way, squares, solution)
  claim is_part_of(solution.cutter, work.sketch.cutter.grown_by(squares, way, slab))

  covered_squares_have_its_toppings(solution.cutter, slab, way, squares)
}

proof fn covered_squares_have_its_toppings(
  cutter: Cutter,
  slab: Slab,
  pose: Pose,
  squares: [Square],
) {
  require cutter.fits(slab, pose)
  claim every square in squares {
    if cutter.covers(pose, square) {
      slab.toppings.get(square) == cutter.topping(pose.offset_of(square))
    }
  }
}

// No true icing, waiting or new, costs a cookie the way that it really lies.
pub proof fn the_true_way_fits(
  work: Work,
  slab: Slab,
  solution: Division,
  stamp: Stamp,
  way: Pose,
) {
  require is_right_so_far(work, slab, solution) and is_true_way(way, stamp.waiting, solution)
  require stamp.ways.has(way) and way.chip == stamp.chip
  require stamp.waiting.is_empty() or has_right_limits(work, slab, solution)
  claim work.fitting_ways(slab, stamp).has(way)

  grown = work.sketch.cutter.grown_by(stamp.waiting, way, slab)
  true_squares_keep_it_a_part(work, slab, solution, way, stamp.waiting)
  a_part_fits(solution.cutter, grown, slab, way)
  prove every cut in work.cuts {
    not (grown.covers(way, cut.first) and grown.covers(way, cut.second))
  }

  prove not grown.crosses_a_seam(work.cut_slab(slab), way)
  prove grown.fits(work.cut_slab(slab), way)
  if not stamp.waiting.is_empty() { a_part_could_be_a_cookie(solution.cutter, grown) }
  prove every other in work.all_stamps() {
    every square in grown.cookie(way) {
      if other.shows(work.sketch.cutter, square) { other.chip == way.chip }
    }
  } by {
    a_stamp_is_within_its_cookie(work, slab, solution, other, square)
  }
}

pub proof fn a_right_stamp_fits(work: Work, slab: Slab, solution: Division, stamp: Stamp) {
  require is_right_so_far(work, slab, solution) and work.all_stamps().has(stamp)
  claim not work.fitting_ways(slab, stamp).is_empty()

  each_stamp_has_its_true_way(work, slab, solution, stamp)
  prove every way in stamp.ways {
    if way.chip == stamp.chip and is_true_way(way, stamp.waiting, solution) {
      work.fitting_ways(slab, stamp).has(way)
    }
  } by {
    the_true_way_fits(work, slab, solution, stamp, way)
  }
}

proof fn a_part_could_be_a_cookie(whole: Cutter, part: Cutter) {
  require whole.is_sound() and is_part_of(whole, part) and part.squares.all_distinct(it => it)
  claim part.could_be_a_cookie(whole.squares.size)

  pigeonhole(part.squares, it => it, whole.squares)
  prove every at in 0..whole.squares.size { whole.squares[at].distance() < whole.squares.size } by {
    rival_proofs.each_square_is_near_the_chip(whole, at)
  }
}

// So if the cutter fits a chip in only one way, that's how its cookie really lies.
pub proof fn the_true_way_is_never_ruled_out(
  work: Work,
  slab: Slab,
  solution: Division,
  pose: Pose,
) {
  require is_right_so_far(work, slab, solution) and solution.poses.has(pose)
  claim work.ways_at(slab, pose.chip).has(pose)

  the_true_way_is_a_choice(work, slab, solution, pose)
  chip = pose.chip
  trial = Stamp { chip, ways: work.choices_at(chip), waiting: work.waiting_on(chip) }
  the_true_way_fits(work, slab, solution, trial, pose)
}

proof fn a_part_fits(whole: Cutter, part: Cutter, slab: Slab, pose: Pose) {
  require whole.fits(slab, pose) and is_part_of(whole, part)
  claim part.fits(slab, pose)
}

pub proof fn a_right_shape_fits_every_chip(
  cutter: Cutter,
  slab: Slab,
  solution: Division,
  chip: Square,
) {
  require has_right_shape(cutter, slab, solution) and slab.toppings.get(chip) == :chip
  claim cutter.fits_somehow(slab, chip)
    or cutter.cherry is none and cutter.fits_with_a_cherry(slab, chip)

  rival_proofs.each_chip_has_a_pose(solution, slab, chip)
  if solution.poses.first_where(pose => pose.chip == chip) is some(pose) {
    prove Pose.all_at(chip).has(pose)
    if solution.cutter.cherry is some(cherry) and cutter.squares.has(cherry) {
      a_part_fits(solution.cutter, Cutter { ..cutter, cherry }, slab, pose)
    } else {
      a_part_fits(solution.cutter, cutter, slab, pose)
    }
  }
}

pub proof fn each_chip_keeps_its_true_way(
  work: Work,
  slab: Slab,
  solution: Division,
  chip: Square,
) {
  require is_right_so_far(work, slab, solution) and slab.toppings.get(chip) == :chip
  claim any pose in work.ways_at(slab, chip) { solution.poses.has(pose) }

  rival_proofs.each_chip_has_a_pose(solution, slab, chip)
  if solution.poses.first_where(pose => pose.chip == chip) is some(pose) {
    the_true_way_is_never_ruled_out(work, slab, solution, pose)
  }
}

// Whether these chips have been settled, and nothing else has changed but for the marks under their
// waiting squares.
pub spec fn has_just_settled(work: Work, before: Work, poses: [Pose], slab: Slab) -> Bool {
  identical(work.cuts, before.cuts)
    and (every pose in poses {
      work.stamps.get(pose.chip) == pose.orientation and not work.open_stamps.has(pose.chip)
    })
    and (every chip: Square {
      work.stamps.get(chip) == before.stamps.get(chip)
          and work.open_stamps.get(chip) == before.open_stamps.get(chip)
        or any pose in poses { pose.chip == chip }
    })
    and (identical(work.sketch, before.sketch)
      or any pose in poses { before.open_stamps.has(pose.chip) })
    and (if before.sketch.cutter.squares.all_distinct(it => it) {
      work.sketch.cutter.squares.all_distinct(it => it)
    })
    and every offset: Offset {
      work.sketch.mark_at(offset) == before.sketch.mark_at(offset) or any pose in poses {
        waits_at(before, pose, offset) and matches_slab(work.sketch.cutter, pose, offset, slab)
      }
    }
}

spec fn waits_at(work: Work, pose: Pose, offset: Offset) -> Bool {
  work.open_stamps.get(pose.chip) is some(open)
    and any square in open.waiting { pose.offset_of(square) == offset }
}

spec fn matches_slab(cutter: Cutter, pose: Pose, offset: Offset, slab: Slab) -> Bool {
  cutter.squares.has(offset) and slab.toppings.get(pose.place(offset)) == cutter.topping(offset)
}

pub proof fn true_ways_keep_it_right(
  work: Work,
  before: Work,
  poses: [Pose],
  slab: Slab,
  solution: Division,
) {
  require is_right_so_far(before, slab, solution) and has_just_settled(work, before, poses, slab)
  require is_within(poses, solution.poses)
  claim is_right_so_far(work, slab, solution)

  cutter = work.sketch.cutter
  prove every pose in poses {
    every offset in cutter.squares {
      if waits_at(before, pose, offset) and matches_slab(cutter, pose, offset, slab) {
        solution.cutter.squares.has(offset)
          and solution.cutter.topping(offset) == cutter.topping(offset)
      }
    }
  } by {
    a_waiting_square_is_true(before, slab, solution, pose, offset)
  }

  prove every offset in cutter.squares {
    if work.sketch.mark_at(offset) == before.sketch.mark_at(offset) {
      before.sketch.cutter.squares.has(offset)
        and before.sketch.cutter.topping(offset) == cutter.topping(offset)
    }
  }

  prove is_part_of(solution.cutter, cutter)
  prove every gap in work.sketch.gaps { before.sketch.gaps.has(gap) }
  prove every chip, open in work.open_stamps { before.open_stamps.get(chip) == open }
  prove work.open_stamps.is_empty() or not before.open_stamps.is_empty()
}

proof fn a_waiting_square_is_true(
  work: Work,
  slab: Slab,
  solution: Division,
  pose: Pose,
  offset: Offset,
) {
  require is_right_so_far(work, slab, solution) and solution.poses.has(pose)
  claim if waits_at(work, pose, offset) { matches_slab(solution.cutter, pose, offset, slab) }

  the_true_way_is_a_choice(work, slab, solution, pose)
}

// Borders are also drawn from the squares that are ruled out, and around a cutter that's whole.
pub spec fn has_no_mistake(work: Work, slab: Slab, solution: Division) -> Bool {
  is_right_so_far(work, slab, solution) and has_right_limits(work, slab, solution)
}

pub spec fn are_in_different_cookies(a: Square, b: Square, solution: Division) -> Bool {
  every pose in solution.poses {
    not (solution.cutter.covers(pose, a) and solution.cutter.covers(pose, b))
  }
}

pub proof fn a_stamp_is_within_its_cookie(
  work: Work,
  slab: Slab,
  solution: Division,
  stamp: Stamp,
  square: Square,
) {
  require is_right_so_far(work, slab, solution) and work.all_stamps().has(stamp)
  claim every pose in solution.poses {
    if stamp.shows(work.sketch.cutter, square) and solution.cutter.covers(pose, square) {
      pose.chip == stamp.chip
    }
  }

  each_stamp_has_its_true_way(work, slab, solution, stamp)
  if not stamp.shows(work.sketch.cutter, square) { return }

  no_two_cookies_cover(square, solution, slab)
}

pub proof fn no_two_cookies_cover(square: Square, solution: Division, slab: Slab) {
  require solution.divides(slab)
  claim every a in solution.poses {
    every b in solution.poses {
      if solution.cutter.covers(a, square) and solution.cutter.covers(b, square) { a == b }
    }
  } by {
    piece_proofs.a_square_has_one_cookie(solution, slab, a, b, square)
  }
}

// The work has no mistake, and the squares are all in this chip's cookie.
pub spec fn is_true_icing(
  work: Work,
  slab: Slab,
  solution: Division,
  chip: Square,
  squares: [Square],
) -> Bool {
  has_no_mistake(work, slab, solution)
    and any way in solution.poses { way.chip == chip and is_true_way(way, squares, solution) }
}

pub proof fn true_icing_leaves_a_way(
  work: Work,
  slab: Slab,
  chip: Square,
  squares: [Square],
  waiting: List<Square>,
) {
  require every square in waiting { work.waiting_on(chip).has(square) or squares.has(square) }

  spec trial = Stamp { chip, ways: work.choices_at(chip), waiting }
  claim every solution: Division {
    if is_true_icing(work, slab, solution, chip, squares) {
      not work.fitting_ways(slab, trial).is_empty()
    }
  } by {
    prove every way in solution.poses {
      if way.chip == chip and is_true_way(way, squares, solution) {
        work.fitting_ways(slab, trial).has(way)
      }
    } by {
      the_true_way_is_a_choice(work, slab, solution, way)
      the_true_way_fits(work, slab, solution, trial, way)
    }
  }
}
