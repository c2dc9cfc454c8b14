// The lemmas that show that the search in rivals.stet misses nothing. None of this is built.
import ./cutter { Cutter, chip_offset, max_squares }
import ./division { Division }
import ./grid { Offset, Square }
import ./pose { Pose }
import ./slab { Slab }

pub spec fn is_rival(other: Division, slab: Slab, answer: Division) -> Bool {
  other.divides(slab)
    and any square in slab.squares() { other.chip_of(square) != answer.chip_of(square) }
}

pub spec fn is_within<T: Equal>(few: [T], many: [T]) -> Bool {
  every item in few { many.has(item) }
}

pub spec fn extends(whole: Cutter, part: Cutter, gaps: [Offset]) -> Bool {
  whole.cherry == part.cherry
    and is_within(part.squares, whole.squares)
    and every gap in gaps { not whole.squares.has(gap) }
}

// They differ only in the order of their squares.
pub spec fn are_alike(a: Cutter, b: Cutter) -> Bool {
  a.cherry == b.cherry and is_within(a.squares, b.squares) and is_within(b.squares, a.squares)
}

pub spec fn is_walled_in(part: Cutter, gaps: [Offset]) -> Bool {
  every square in part.squares {
    every next: Offset {
      if square.touches(next) { part.squares.has(next) or gaps.has(next) }
    }
  }
}

// Whether `whole` is `placed` with some of these poses added.
pub spec fn finishes(whole: Division, placed: Division, poses: [Pose]) -> Bool {
  are_alike(whole.cutter, placed.cutter)
    and is_within(placed.poses, whole.poses)
    and every pose in whole.poses { placed.poses.has(pose) or poses.has(pose) }
}

pub proof fn a_part_fits(whole: Cutter, part: Cutter, slab: Slab, pose: Pose) {
  require whole.fits(slab, pose)
    and whole.cherry == part.cherry
    and is_within(part.squares, whole.squares)
  claim part.fits(slab, pose)
}

pub proof fn each_chip_has_a_pose(division: Division, slab: Slab, chip: Square) {
  require division.divides(slab) and slab.toppings.get(chip) == :chip
  claim any pose in division.poses { pose.chip == chip }
}

pub proof fn each_square_is_near_the_chip(cutter: Cutter, at: Int) {
  require cutter.is_sound() and 0 <= at < cutter.squares.size
  claim cutter.squares[at].x.abs() + cutter.squares[at].y.abs() <= at
  decreases at

  if at == 0 { return }
  prove every earlier in 0..at {
    cutter.squares[earlier].x.abs() + cutter.squares[earlier].y.abs() < at
  } by {
    each_square_is_near_the_chip(cutter, earlier)
  }
}

proof fn nothing_gets_past_the_wall(whole: Cutter, part: Cutter, gaps: [Offset], at: Int) {
  require whole.is_sound() and extends(whole, part, gaps) and 0 <= at < whole.squares.size
  require part.squares.has(chip_offset) and is_walled_in(part, gaps)
  claim part.squares.has(whole.squares[at])
  decreases at

  if at == 0 { return }
  prove every earlier in 0..at { part.squares.has(whole.squares[earlier]) } by {
    nothing_gets_past_the_wall(whole, part, gaps, earlier)
  }
}

pub proof fn a_covered_square_is_settled(
  whole: Division,
  placed: Division,
  slab: Slab,
  square: Square,
) {
  require whole.divides(slab) and are_alike(whole.cutter, placed.cutter)
  require is_within(placed.poses, whole.poses) and placed.chip_of(square) is not none
  claim whole.chip_of(square) == placed.chip_of(square)
}

pub proof fn the_cherry_is_in_reach(division: Division, slab: Slab) {
  require division.divides(slab)
  claim division.cutter.cherry is some(cherry)
    and cherry.x.abs() < max_squares
    and cherry.y.abs() < max_squares
    and every pose in division.poses { slab.toppings.get(pose.place(cherry)) == :cherry }

  if division.cutter.cherry is some(cherry) and division.cutter.squares.find(cherry) is some(at) {
    each_square_is_near_the_chip(division.cutter, at)
  }
}

pub proof fn a_finished_part_is_the_whole(whole: Cutter, part: Cutter, gaps: [Offset]) {
  require whole.is_sound() and extends(whole, part, gaps)
  require part.squares.has(chip_offset) and part.squares.all_distinct(it => it)
  require part.squares.size >= max_squares or is_walled_in(part, gaps)
  claim are_alike(whole, part)

  if part.squares.size >= max_squares {
    pigeonhole(part.squares, it => it, whole.squares)
  } else {
    prove every at in 0..whole.squares.size { part.squares.has(whole.squares[at]) } by {
      nothing_gets_past_the_wall(whole, part, gaps, at)
    }
  }
}

pub proof fn cookies_stay_apart(whole: Division, cutter: Cutter, slab: Slab, a: Pose, b: Pose) {
  require whole.divides(slab) and are_alike(whole.cutter, cutter)
  require whole.poses.has(a) and whole.poses.has(b) and a != b
  claim not cutter.overlaps(a, b)

  prove not whole.cutter.overlaps(a, b)
}

pub proof fn some_cookie_covers(whole: Division, cutter: Cutter, slab: Slab, square: Square) {
  require whole.divides(slab) and are_alike(whole.cutter, cutter) and slab.squares().has(square)
  claim any pose in whole.poses { cutter.covers(pose, square) }
}
