// All that the player has done on a slab. A stamp holds poses and no shape, so whatever is added to
// the sketch shows at once on every cookie that has been stamped.
import json { Json }
import ./division { Division }
import ./grid { Edge, Square }
import ./pose { Orientation, Pose }
import ./rival_proofs { is_within }
import ./sketch { Sketch }
import ./slab { Slab, is_inner }
import ./stamp { Stamp }
import ./stamp_proofs { are_in_different_cookies, has_no_mistake, is_right_so_far, is_true_way }

// `stamps` and `open_stamps` are the saved form, which only this file, the proofs and the tests'
// plain model should read. All else asks whether a chip is bare, open or settled. The open ones are
// saved apart, so that a save from before there were any still reads as it did.
pub type Work {
  pub cuts: List<Edge> = [],
  pub sketch: Sketch = Sketch(),
  internal stamps: Map<Square, Orientation> = Map(),
  internal open_stamps: Map<Square, OpenStamp> = Map(),
}

pub Work is Json

internal data OpenStamp { orientations: List<Orientation>, waiting: List<Square> = [] }

// A chip has no stamp, or one that could still lie several ways, or one that lies just one way.
pub type ChipState = bare | open(Stamp) | settled(Pose)

// Work with no stamps.
pub fn Work.new(take cuts: List<Edge> = [], take sketch: Sketch = Sketch()) -> Work {
  Work { cuts, sketch }
}

// Saved work may have been edited, or made on a slab that another version of the page baked.
pub fn Work.belongs_on(self, slab: Slab) -> Bool {
  (edges, chips, size) = (slab.inner_edges(), slab.chips(), slab.cookie_size())
  marks = @sketch.cutter.squares + @sketch.gaps
  @cuts.all(cut => edges.has(cut))
    and @stamps.all((chip, _) => chips.has(chip))
    and @open_stamps.all(
      (chip, open) => chips.has(chip) and not @stamps.has(chip) and open.belongs_at(chip, slab)
    )
    and @sketch.size() <= size
    and marks.all(
      mark => -size < mark.x < size and -size < mark.y < size and mark.distance() < size
    )
}

fn OpenStamp.belongs_at(self, chip: Square, slab: Slab) -> Bool {
  @orientations.size > 1
    and @orientations == Orientation.all.filter(it => @orientations.has(it))
    and Set.of(@waiting).size == @waiting.size
    and @waiting.all(square => slab.has(square) and square != chip)
}

pub fn Work.set_cut(edit self, slab: Slab, edge: Edge, is_cut: Bool) {
  if not is_cut {
    @cuts.retain(other => other != edge)
  } else if slab.can_cut(edge) and not @cuts.has(edge) {
    @cuts.push(edge)
  }
}

// Puts down a stamp, in place of any that's on its chip.
pub fn Work.put(edit self, stamp: Stamp) {
  require stamp.is_open() or stamp.ways.size == 1 and stamp.waiting.is_empty()

  if stamp.is_open() {
    @stamps.retain((other, _) => other != stamp.chip)
    orientations = stamp.ways.map(way => way.orientation)
    @open_stamps[stamp.chip] = OpenStamp { orientations, waiting: stamp.waiting }
  } else {
    @open_stamps.retain((other, _) => other != stamp.chip)
    @stamps[stamp.chip] = stamp.ways[0].orientation
  }
}

pub fn Work.lift(edit self, chip: Square) {
  @stamps.retain((other, _) => other != chip)
  @open_stamps.retain((other, _) => other != chip)
}

fn OpenStamp.at(self, chip: Square) -> Stamp {
  Stamp {
    chip,
    ways: @orientations.map(orientation => Pose { chip, orientation }),
    waiting: @waiting,
  }
}

pub fn Work.state_of(self, chip: Square) -> ChipState {
  if @stamps.get(chip) is some(orientation) { return :settled(Pose { chip, orientation }) }
  if @open_stamps.get(chip) is some(open) { :open(open.at(chip)) } else { :bare }
}

pub fn Work.is_bare(self, chip: Square) -> Bool { not @is_open(chip) and not @is_settled(chip) }

pub fn Work.is_open(self, chip: Square) -> Bool { @open_stamps.has(chip) }

pub fn Work.is_settled(self, chip: Square) -> Bool { @stamps.has(chip) }

pub fn Work.stamp_at(self, chip: Square) -> Stamp? {
  match @state_of(chip) {
    :bare => none
    :open(stamp) => stamp
    :settled(pose) => Stamp.settled(pose)
  }
}

// Squares wait only on an open stamp.
pub fn Work.waiting_on(self, chip: Square) -> List<Square> {
  @open_stamps.get(chip)?.waiting else []
}

pub fn Work.open_chips(self) -> List<Square> { @open_stamps.keys() }

pub fn Work.settled_poses(self) -> List<Pose> {
  claim every pose: Pose {
    result.has(pose) == (@stamps.get(pose.chip) == pose.orientation)
  }

  @stamps.map((chip, orientation) => Pose { chip, orientation })
}

pub fn Work.all_stamps(self) -> List<Stamp> {
  @settled_poses().map(pose => Stamp.settled(pose))
    + @open_stamps.map((chip, open) => open.at(chip))
}

pub fn Work.stamps_over(self, square: Square) -> List<Stamp> {
  @all_stamps().filter(stamp => stamp.shows(@sketch.cutter, square))
}

// The slab with the player's cuts counted as seams, since no cookie may cross either.
pub fn Work.cut_slab(self, slab: Slab) -> Slab { Slab { ..slab, seams: slab.seams + @cuts } }

// Each square lands on its own topping and on no other stamp, and no seam or cut runs between two.
spec fn lies_clear(pose: Pose, waiting: [Square], work: Work, slab: Slab) -> Bool {
  cutter = work.sketch.cutter.grown_by(waiting, pose, slab)
  (every offset in cutter.squares {
    slab.toppings.get(pose.place(offset)) == cutter.topping(offset)
      and every other in work.all_stamps() {
        other.chip == pose.chip or not other.shows(work.sketch.cutter, pose.place(offset))
      }
  })
    and every edge in slab.seams + work.cuts {
      not (cutter.covers(pose, edge.first) and cutter.covers(pose, edge.second))
    }
}

// The ways that a chip has to choose from: an open stamp's own, or else all eight.
pub fn Work.choices_at(self, chip: Square) -> List<Pose> {
  if @open_stamps.get(chip) is some(open) { open.at(chip).ways } else { Pose.all_at(chip) }
}

// The choices on a chip that fit the slab, the cuts and the other chips' stamps.
pub fn Work.ways_at(self, slab: Slab, chip: Square) -> List<Pose> {
  claim every way in result {
    way.chip == chip and lies_clear(way, @waiting_on(chip), self, slab)
  }

  @fitting_ways(slab, Stamp { chip, ways: @choices_at(chip), waiting: @waiting_on(chip) })
}

// The ways of a stamp in which the cutter and the waiting squares fit, and make no more than a
// cookie. Those that put a waiting square on a gap count only if there's no other.
pub fn Work.fitting_ways(self, slab: Slab, stamp: Stamp) -> List<Pose> {
  claim every way in result {
    stamp.ways.has(way) and if way.chip == stamp.chip { lies_clear(way, stamp.waiting, self, slab) }
  }

  cutter = @sketch.cutter
  cut = @cut_slab(slab)
  others = @all_stamps().filter(other => other.chip != stamp.chip)
  fitting = stamp.ways.filter(way => {
    grown = cutter.grown_by(stamp.waiting, way, slab)
    grown.fits(cut, way)
      and (stamp.waiting.is_empty() or grown.could_be_a_cookie(slab.cookie_size()))
      and not grown.cookie(way).any(square => others.any(other => other.shows(cutter, square)))
  })

  keeping =
    fitting.filter(way => not stamp.waiting.any(square => @sketch.gaps.has(way.offset_of(square))))
  if keeping.is_empty() { fitting } else { keeping }
}

// The chips whose stamps can't be right as they are.
pub fn Work.misfits(self, slab: Slab) -> List<Square> {
  claim every stamp in @all_stamps() { result.has(stamp.chip) or has_clear_way(stamp, self, slab) }

  claim every solution: Division {
    if is_right_so_far(self, slab, solution) { result.is_empty() }
  }

  var chips = List<Square>()
  for stamp in @all_stamps() {
    if @fitting_ways(slab, stamp).first() is some(way) {
      prove way.chip == stamp.chip
        and stamp.ways.has(way)
        and lies_clear(way, stamp.waiting, self, slab)
      continue
    }

    prove every solution: Division { not is_right_so_far(self, slab, solution) } by {
      if is_right_so_far(self, slab, solution) {
        stamp_proofs.a_right_stamp_fits(self, slab, solution, stamp)
      }
    }

    chips.push(stamp.chip)
  }

  chips
}

spec fn has_clear_way(stamp: Stamp, work: Work, slab: Slab) -> Bool {
  any way in stamp.ways { lies_clear(way, stamp.waiting, work, slab) }
}

// Whether the cutter has all its squares, be they right or wrong.
pub fn Work.has_whole_cutter(self, slab: Slab) -> Bool { @sketch.size() == slab.cookie_size() }

// The chips that are bare, or have an open stamp.
pub fn Work.unsettled_chips(self, slab: Slab) -> List<Square> {
  claim every square: Square {
    result.has(square) == (slab.toppings.get(square) == :chip and not @stamps.has(square))
  }

  slab.chips().filter(chip => not @is_settled(chip))
}

// The cookies that aren't settled yet, and can lie only one way.
pub fn Work.known_poses(self, slab: Slab) -> List<Pose> {
  claim every pose in result {
    @unsettled_chips(slab).has(pose.chip) and @ways_at(slab, pose.chip) == [pose]
  }

  claim every chip in @unsettled_chips(slab) {
    if @ways_at(slab, chip) is [only] { result.has(only) }
  }

  claim every solution: Division {
    if is_right_so_far(self, slab, solution) { is_within(result, solution.poses) }
  }

  known = @unsettled_chips(slab)
    .filter_map(chip => if @ways_at(slab, chip) is [only] { some(only) } else { none })

  // A chip's true way is among those that fit, so an only way is the true one.
  prove every solution: Division {
    if is_right_so_far(self, slab, solution) {
      every pose in known { solution.poses.has(pose) }
    }
  } by {
    prove every pose in known { solution.poses.has(pose) } by {
      stamp_proofs.each_chip_keeps_its_true_way(self, slab, solution, pose.chip)
    }
  }

  known
}

// Whether holding the cutter another way leaves every mark, and every stamp's set of ways, as it
// is.
pub fn Work.is_unchanged_by(self, turn: Orientation) -> Bool {
  (@sketch.cutter.squares + @sketch.gaps).all(
    offset => @sketch.mark_at(turn.apply(offset)) == @sketch.mark_at(offset)
  ) and @all_stamps().all(stamp => stamp.ways.all(way => stamp.ways.has(way.after(turn))))
}

// Whether these ways on one chip differ only in how the cutter is held, so that any may be taken.
pub fn Work.is_free_choice(self, ways: [Pose]) -> Bool {
  first = ways[0]
  var rest = self
  rest.lift(first.chip)
  Orientation.all.all(turn => not ways.has(first.after(turn)) or rest.is_unchanged_by(turn))
}

// How a bare square could come to be iced. A drag can't jump to a loose piece of a whole cutter.
pub type Reach = by_dragging | by_stamping | out_of_reach

pub fn Work.reach_of(self, slab: Slab, square: Square) -> Reach {
  if not @has_whole_cutter(slab) { return :by_dragging }
  covering = @unsettled_chips(slab)
    .flat_map(chip => @ways_at(slab, chip))
    .filter(way => @sketch.cutter.covers(way, square))
  if covering.is_empty() { return :out_of_reach }
  joined = @sketch.joined_to_chip()
  if covering.any(way => joined.has(way.offset_of(square))) { :by_dragging } else { :by_stamping }
}

// A border is a seam, a cut, or a line where a stamped cookie is known to end, in all its ways.
pub fn Work.borders(self, slab: Slab) -> List<Edge> {
  claim every edge in slab.seams + @cuts { result.has(edge) == is_inner(edge, slab) }
  claim if @stamps.is_empty() and @open_stamps.is_empty() { is_within(result, slab.seams + @cuts) }

  // What's known of one cookie can be stamped onto the others, and never draws a false border.
  claim every solution: Division {
    if has_no_mistake(self, slab, solution) {
      every edge in result { are_in_different_cookies(edge.first, edge.second, solution) }
    }
  }

  stamps = @all_stamps()
  prove every solution: Division {
    if has_no_mistake(self, slab, solution) {
      every stamp in stamps {
        any way in stamp.ways { is_true_way(way, stamp.waiting, solution) }
      }
    }
  } by {
    prove every stamp in stamps {
      any way in stamp.ways { is_true_way(way, stamp.waiting, solution) }
    } by {
      stamp_proofs.each_stamp_has_its_true_way(self, slab, solution, stamp)
    }
  }

  slab.inner_edges().filter(edge => {
    slab.seams.has(edge)
      or @cuts.has(edge)
      or stamps.any(stamp => stamp.ways.all(way => @ends_at(slab, way, stamp.waiting, edge)))
  })
}

// Whether a cookie would be known to end at an edge, if it lay this way.
fn Work.ends_at(self, slab: Slab, way: Pose, waiting: [Square], edge: Edge) -> Bool {
  claim every solution: Division {
    if result and has_no_mistake(self, slab, solution) and is_true_way(way, waiting, solution) {
      are_in_different_cookies(edge.first, edge.second, solution)
    }
  }

  cutter = @sketch.cutter
  has_first = waiting.has(edge.first) or cutter.covers(way, edge.first)
  has_second = waiting.has(edge.second) or cutter.covers(way, edge.second)
  if has_first == has_second { return false }
  (inside, outside) = if has_first { (edge.first, edge.second) } else { (edge.second, edge.first) }
  grown = cutter.grown_by(waiting, way, slab)
  is_shut_out = @sketch.gaps.has(way.offset_of(outside))
    or grown.squares.size >= slab.cookie_size()
    or @stamps_over(outside).any(other => other.chip != way.chip)
  if not is_shut_out { return false }

  prove every solution: Division {
    if has_no_mistake(self, slab, solution) and is_true_way(way, waiting, solution) {
      are_in_different_cookies(inside, outside, solution)
    }
  } by {
    stamp_proofs.true_squares_keep_it_a_part(self, slab, solution, way, waiting)
    pigeonhole(grown.squares, it => it, solution.cutter.squares)
    if @stamps_over(outside).first_where(other => other.chip != way.chip) is some(other) {
      stamp_proofs.a_stamp_is_within_its_cookie(self, slab, solution, other, outside)
    }

    prove solution.cutter.covers(way, inside) and not solution.cutter.covers(way, outside)
    stamp_proofs.no_two_cookies_cover(inside, solution, slab)
  }

  true
}
