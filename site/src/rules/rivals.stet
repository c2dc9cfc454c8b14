// Searches for a rival: a division of a slab, by any cutter, that isn't the setter's answer.
//
// It chooses where the cherry is, then grows the cutter a square at a time, and then tries to cover
// the slab with it. The poses that still fit are passed down, so most cutters are dropped early.
import ./cutter { Cutter, chip_offset, max_squares }
import ./division { Division }
import ./grid { Offset, Square }
import ./pose { Pose }
import ./rival_proofs { are_alike, extends, finishes, is_rival, is_walled_in, is_within }
import ./slab { Slab }

type Search { slab: Slab, answer: Division, chips: List<Square> }
  claim every chip in @chips { @slab.toppings.get(chip) == :chip }

pub fn find_rival(slab: Slab, answer: Division) -> Division? {
  claim if result is none {
    every other: Division { not is_rival(other, slab, answer) }
  }

  search = Search { slab, answer, chips: slab.chips() }
  poses = search.chips.flat_map(chip => Pose.all_at(chip))
  prove every pose: Pose {
    if slab.toppings.get(pose.chip) == :chip { poses.has(pose) }
  } by {
    prove Pose.all_at(pose.chip).has(pose)
  }

  prove every other: Division {
    if other.divides(slab) { is_within(other.poses, poses) }
  }

  cherries = offsets_in_reach()
  for at, cherry in cherries {
    invariant every other: Division {
      if other.cutter.cherry is some(tried) and cherries[..at].has(tried) {
        not is_rival(other, slab, answer)
      }
    }

    if search.aim(cherry, poses) is some(rival) { return rival }
  }

  prove every other: Division {
    if other.divides(slab) { not is_rival(other, slab, answer) }
  } by {
    rival_proofs.the_cherry_is_in_reach(other, slab)
  }

  none
}

fn offsets_in_reach() -> List<Offset> {
  claim every offset: Offset {
    if offset.x.abs() < max_squares and offset.y.abs() < max_squares { result.has(offset) }
  }

  var offsets = List<Offset>()
  for y in 1 - max_squares..max_squares {
    invariant every offset: Offset {
      if offset.x.abs() < max_squares and -max_squares < offset.y < y { offsets.has(offset) }
    }

    for x in 1 - max_squares..max_squares { offsets.push(Offset(x, y)) }
  }

  offsets
}

// Tries each cutter that has its cherry here.
fn Search.aim(self, cherry: Offset, poses: [Pose]) -> Division? {
  claim if result is none {
    every other: Division {
      if other.cutter.cherry == cherry and is_within(other.poses, poses) {
        not is_rival(other, @slab, @answer)
      }
    }
  }

  start = Cutter { squares: [chip_offset], cherry }
  aimed = poses.filter(pose => @slab.toppings.get(pose.place(cherry)) == :cherry)

  @grow(start, [], aimed)
}

// Tries each cutter that has all of `part` and none of `gaps`.
fn Search.grow(self, part: Cutter, gaps: [Offset], poses: [Pose]) -> Division? {
  proved require part.squares.has(chip_offset) and part.squares.all_distinct(it => it)
  claim if result is none {
    every other: Division {
      if extends(other.cutter, part, gaps) and is_within(other.poses, poses) {
        not is_rival(other, @slab, @answer)
      }
    }
  }

  fitting = @fitting(part, poses) else return none
  if part.squares.size < max_squares and undecided(part, gaps) is some(next) {
    larger = Cutter { ..part, squares: copy part.squares + [next] }
    more_gaps = gaps + [next]

    // A cutter either has the square or hasn't, so the two branches leave none out.
    prove every whole: Cutter {
      if extends(whole, part, gaps) {
        extends(whole, larger, gaps) or extends(whole, part, more_gaps)
      }
    }

    if @grow(larger, gaps, fitting) is some(rival) { return rival }
    return @grow(part, more_gaps, fitting)
  }

  empty = Division { cutter: copy part, poses: [] }
  prove every other: Division {
    if other.divides(@slab)
        and extends(other.cutter, part, gaps)
        and is_within(other.poses, fitting) {
      finishes(other, empty, fitting) and part.has_cherry()
    }
  } by {
    rival_proofs.a_finished_part_is_the_whole(other.cutter, part, gaps)
  }

  if part.has_cherry() { @cover(empty, fitting) } else { none }
}

// The poses in which `part` fits, or none if that leaves some chip without a cookie.
fn Search.fitting(self, part: Cutter, poses: [Pose]) -> List<Pose>? {
  claim every other: Division {
    if other.divides(@slab) and extends(other.cutter, part, []) and is_within(other.poses, poses) {
      result is some(kept) and is_within(other.poses, kept)
    }
  }

  fitting = poses.filter(pose => part.fits(@slab, pose))
  prove every other: Division {
    if other.divides(@slab) and extends(other.cutter, part, []) and is_within(other.poses, poses) {
      is_within(other.poses, fitting)
    }
  } by {
    prove every pose in other.poses { part.fits(@slab, pose) } by {
      rival_proofs.a_part_fits(other.cutter, part, @slab, pose)
    }
  }

  stranded =
    @chips.first_where(chip => not fitting.any(pose => pose.chip == chip)) else return fitting
  prove every other: Division {
    if other.divides(@slab) { not is_within(other.poses, fitting) }
  } by {
    rival_proofs.each_chip_has_a_pose(other, @slab, stranded)
  }

  none
}

// A square beside the cutter that has been neither added nor ruled out.
fn undecided(part: Cutter, gaps: [Offset]) -> Offset? {
  claim if result is some(next) { not part.squares.has(next) }
  claim if result is none { is_walled_in(part, gaps) }

  for square in part.squares {
    for next in square.neighbors() {
      if not part.squares.has(next) and not gaps.has(next) { return next }
    }

    prove every next: Offset {
      if square.touches(next) { square.neighbors().has(next) }
    }
  }

  none
}

// Tries each way to finish a division with `poses`, none of which overlaps what's been placed.
fn Search.cover(self, placed: Division, poses: [Pose]) -> Division? {
  claim if result is none {
    every other: Division {
      if finishes(other, placed, poses) { not is_rival(other, @slab, @answer) }
    }
  }

  bare = @slab.squares().first_where(square => placed.chip_of(square) is none) else {
    if not placed.agrees_with(@answer, @slab) { return placed }
    prove every other: Division {
      if other.divides(@slab) and finishes(other, placed, poses) {
        not is_rival(other, @slab, @answer)
      }
    } by {
      prove every square in @slab.squares() { other.chip_of(square) == placed.chip_of(square) } by {
        rival_proofs.a_covered_square_is_settled(other, placed, @slab, square)
      }
    }

    return none
  }

  for at, pose in poses {
    invariant every other: Division {
      if finishes(other, placed, poses) and is_rival(other, @slab, @answer) {
        every tried in poses[..at] {
          not (other.poses.has(tried) and placed.cutter.covers(tried, bare))
        }
      }
    }

    if not placed.cutter.covers(pose, bare) { continue }
    further = Division { ..placed, poses: copy placed.poses + [pose] }
    clear = poses.filter(other => not placed.cutter.overlaps(pose, other))
    prove every other: Division {
      if other.divides(@slab) and finishes(other, placed, poses) and other.poses.has(pose) {
        finishes(other, further, clear)
      }
    } by {
      prove every next in other.poses {
        if next != pose { not placed.cutter.overlaps(pose, next) }
      } by {
        rival_proofs.cookies_stay_apart(other, placed.cutter, @slab, pose, next)
      }
    }

    if @cover(further, clear) is some(rival) { return rival }
  }

  prove every other: Division {
    if other.divides(@slab) and finishes(other, placed, poses) {
      any pose in other.poses { poses.has(pose) and placed.cutter.covers(pose, bare) }
    }
  } by {
    rival_proofs.some_cookie_covers(other, placed.cutter, @slab, bare)
  }

  none
}
