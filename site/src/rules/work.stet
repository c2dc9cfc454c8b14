// All that the player has done on a slab. A stamp holds only a pose, so whatever is added to the
// sketch shows at once on every cookie that has been stamped.
import ./division { Division }
import ./grid { Edge, Square }
import ./pose { Orientation, Pose }
import ./rival_proofs { is_within }
import ./sketch { Sketch }
import ./slab { Slab, is_inner }
import ./stamp_proofs { are_in_different_cookies, has_no_mistake, is_right_so_far }

// `stamps` has the orientation that's been chosen for each chip.
pub data Work {
  cuts: List<Edge> = [],
  sketch: Sketch = Sketch(),
  stamps: Map<Square, Orientation> = Map(),
}

// Saved work may have been edited, or made on a slab that another version of the page baked.
pub fn Work.belongs_on(self, slab: Slab) -> Bool {
  (edges, chips, size) = (slab.inner_edges(), slab.chips(), slab.cookie_size())
  marks = @sketch.cutter.squares + @sketch.gaps
  @cuts.all(cut => edges.has(cut))
    and @stamps.all((chip, _) => chips.has(chip))
    and @sketch.size() <= size
    and marks.all(
      mark => -size < mark.x < size and -size < mark.y < size and mark.distance() < size
    )
}

pub fn Work.set_cut(edit self, slab: Slab, edge: Edge, is_cut: Bool) {
  if not is_cut {
    @cuts.retain(other => other != edge)
  } else if slab.can_cut(edge) and not @cuts.has(edge) {
    @cuts.push(edge)
  }
}

pub fn Work.stamp(edit self, pose: Pose) { @stamps[pose.chip] = pose.orientation }

pub fn Work.lift(edit self, chip: Square) { @stamps.retain((other, _) => other != chip) }

pub fn Work.pose_at(self, chip: Square) -> Pose? {
  Pose { chip, orientation: try @stamps.get(chip) }
}

pub fn Work.poses(self) -> List<Pose> {
  claim every pose: Pose {
    result.has(pose) == (@stamps.get(pose.chip) == pose.orientation)
  }

  @stamps.map((chip, orientation) => Pose { chip, orientation })
}

pub fn Work.poses_over(self, square: Square) -> List<Pose> {
  @poses().filter(pose => @sketch.cutter.covers(pose, square))
}

// The slab with the player's cuts counted as seams, since no cookie may cross either.
pub fn Work.cut_slab(self, slab: Slab) -> Slab { Slab { ..slab, seams: slab.seams + @cuts } }

// Each square lands on its own topping and on no other stamp, and no seam or cut runs between two.
spec fn lies_clear(pose: Pose, work: Work, slab: Slab) -> Bool {
  cutter = work.sketch.cutter
  (every offset in cutter.squares {
    slab.toppings.get(pose.place(offset)) == cutter.topping(offset)
      and every other in work.poses() {
        other.chip == pose.chip or not cutter.covers(other, pose.place(offset))
      }
  })
    and every edge in slab.seams + work.cuts {
      not (cutter.covers(pose, edge.first) and cutter.covers(pose, edge.second))
    }
}

// The poses on a chip that fit the slab, the cuts and the other chips' stamps.
pub fn Work.ways_at(self, slab: Slab, chip: Square) -> List<Pose> {
  claim every way in result { way.chip == chip and lies_clear(way, self, slab) }

  cutter = @sketch.cutter
  cut = @cut_slab(slab)
  others = @poses().filter(pose => pose.chip != chip)
  Pose.all_at(chip).filter(
    pose => cutter.fits(cut, pose) and not others.any(other => cutter.overlaps(pose, other))
  )
}

// The stamps that can't be right as they are.
pub fn Work.misfits(self, slab: Slab) -> List<Pose> {
  claim every pose in @poses() { result.has(pose) or lies_clear(pose, self, slab) }
  claim every solution: Division {
    if is_right_so_far(self, slab, solution) { result.is_empty() }
  }

  prove every solution: Division {
    if is_right_so_far(self, slab, solution) {
      every pose in @poses() { @ways_at(slab, pose.chip).has(pose) }
    }
  } by {
    prove every pose in @poses() { @ways_at(slab, pose.chip).has(pose) } by {
      stamp_proofs.the_true_way_is_never_ruled_out(self, slab, solution, pose)
    }
  }

  @poses().filter(pose => not @ways_at(slab, pose.chip).has(pose))
}

// Whether the cutter has all its squares, be they right or wrong.
pub fn Work.has_whole_cutter(self, slab: Slab) -> Bool { @sketch.size() == slab.cookie_size() }

pub fn Work.bare_chips(self, slab: Slab) -> List<Square> {
  claim every square: Square {
    result.has(square) == (slab.toppings.get(square) == :chip and not @stamps.has(square))
  }

  slab.chips().filter(chip => not @stamps.has(chip))
}

// The cookies that have no stamp yet, and can lie only one way.
pub fn Work.known_poses(self, slab: Slab) -> List<Pose> {
  claim every pose in result {
    @bare_chips(slab).has(pose.chip) and @ways_at(slab, pose.chip) == [pose]
  }

  claim every chip in @bare_chips(slab) {
    if @ways_at(slab, chip) is [only] { result.has(only) }
  }

  @bare_chips(slab)
    .filter_map(chip => if @ways_at(slab, chip) is [only] { some(only) } else { none })
}

// How a bare square could come to be iced. A drag can't jump to a loose piece of a whole cutter.
pub type Reach = by_dragging | by_stamping | out_of_reach

pub fn Work.reach_of(self, slab: Slab, square: Square) -> Reach {
  if not @has_whole_cutter(slab) { return :by_dragging }
  covering = @bare_chips(slab)
    .flat_map(chip => @ways_at(slab, chip))
    .filter(way => @sketch.cutter.covers(way, square))
  if covering.is_empty() { return :out_of_reach }
  joined = @sketch.joined_to_chip()
  if covering.any(way => joined.has(way.offset_of(square))) { :by_dragging } else { :by_stamping }
}

// A border is a seam, a cut, or a side of a stamped cookie that's known to end there.
pub fn Work.borders(self, slab: Slab) -> List<Edge> {
  claim every edge in slab.seams + @cuts { result.has(edge) == is_inner(edge, slab) }
  claim if @stamps.is_empty() { is_within(result, slab.seams + @cuts) }

  // What's known of one cookie can be stamped onto the others, and never draws a false border.
  claim every solution: Division {
    if has_no_mistake(self, slab, solution) {
      every edge in result { are_in_different_cookies(edge.first, edge.second, solution) }
    }
  }

  slab.inner_edges().filter(edge => {
    slab.seams.has(edge)
      or @cuts.has(edge)
      or @ends_between(slab, edge.first, edge.second)
      or @ends_between(slab, edge.second, edge.first)
  })
}

fn Work.ends_between(self, slab: Slab, inside: Square, outside: Square) -> Bool {
  claim if @stamps.is_empty() { not result }
  claim every solution: Division {
    if result and has_no_mistake(self, slab, solution) {
      are_in_different_cookies(inside, outside, solution)
    }
  }

  stamp = @poses_over(inside).first_where(pose => match @sketch.mark_at(pose.offset_of(outside)) {
    some(mark) => mark == :gap
    none => @has_whole_cutter(slab) or not @poses_over(outside).is_empty()
  }) else return false

  prove every solution: Division {
    if has_no_mistake(self, slab, solution) { are_in_different_cookies(inside, outside, solution) }
  } by {
    pigeonhole(@sketch.cutter.squares, it => it, solution.cutter.squares)
    if @poses_over(outside).first() is some(other) {
      stamp_proofs.a_stamp_is_within_its_cookie(self, slab, solution, other, outside)
    }

    stamp_proofs.a_stamp_is_within_its_cookie(self, slab, solution, stamp, inside)
    prove not solution.cutter.covers(stamp, outside)
  }

  true
}
