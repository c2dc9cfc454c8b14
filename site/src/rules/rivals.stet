// Searches for a rival: a division of a slab, by any cutter, that isn't the setter's answer.
//
// It chooses where the cherry is, then grows the cutter a square at a time, and then tries to cover
// the slab with it. The poses that still fit are passed down, so most cutters are dropped early.
import ./cutter { Cutter, chip_offset, max_squares }
import ./division { Division }
import ./grid { Offset, Square }
import ./pose { Pose }
import ./slab { Slab }

type Search { slab: Slab, answer: Division, chips: List<Square> }

pub fn find_rival(slab: Slab, answer: Division) -> Division? {
  search = Search { slab, answer, chips: slab.chips() }
  poses = search.chips.flat_map(chip => Pose.all_at(chip))
  for y in 1 - max_squares..max_squares {
    for x in 1 - max_squares..max_squares {
      cherry = Offset(x, y)
      aimed = poses.filter(pose => slab.toppings.get(pose.place(cherry)) == :cherry)
      start = Cutter { squares: [chip_offset], cherry }
      if search.grow(start, [], aimed) is some(rival) { return rival }
    }
  }

  none
}

// Tries each cutter that has all of `part` and none of `gaps`.
fn Search.grow(self, part: Cutter, gaps: [Offset], poses: [Pose]) -> Division? {
  fitting = poses.filter(pose => part.fits(@slab, pose))
  if not @chips.all(chip => fitting.any(pose => pose.chip == chip)) { return none }

  if part.squares.size < max_squares and undecided(part, gaps) is some(next) {
    larger = Cutter { ..part, squares: copy part.squares + [next] }
    if @grow(larger, gaps, fitting) is some(rival) { return rival }
    return @grow(part, gaps + [next], fitting)
  }

  if not (part.cherry is some(cherry) and part.squares[1..].has(cherry)) { return none }
  @cover(Division { cutter: copy part, poses: [] }, fitting)
}

// A square beside the cutter that has been neither added nor ruled out.
fn undecided(part: Cutter, gaps: [Offset]) -> Offset? {
  for square in part.squares {
    for next in square.neighbors() {
      if not part.squares.has(next) and not gaps.has(next) { return next }
    }
  }

  none
}

// Tries each way to finish a division with `poses`, none of which overlaps what's been placed.
fn Search.cover(self, placed: Division, poses: [Pose]) -> Division? {
  bare = @slab.squares().first_where(square => placed.chip_of(square) is none)
    else return if placed.agrees_with(@answer, @slab) { none } else { placed }

  for pose in poses {
    if not placed.cutter.covers(pose, bare) { continue }
    further = Division { ..placed, poses: copy placed.poses + [pose] }
    clear = poses.filter(other => not placed.cutter.overlaps(pose, other))
    if @cover(further, clear) is some(rival) { return rival }
  }

  none
}
