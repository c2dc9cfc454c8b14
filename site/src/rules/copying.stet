// Copying the borders around one cookie into the cutter.
import ./blame { obstacle, why_stranded }
import ./division { Division }
import ./grid { Offset, Square }
import ./icing { ice }
import ./pieces { pieces_of }
import ./pose { Pose }
import ./refusal { Refusal }
import ./slab { Slab }
import ./stamp { Stamp }
import ./stamp_proofs { has_right_shape }
import ./work { Work }

// The squares of a chip's cookie, if it has been cut out.
pub fn cut_out_around(work: Work, slab: Slab, chip: Square) -> List<Square>? {
  pieces_of(slab, work.borders(slab))
    .first_where(piece => piece.squares.has(chip) and piece.is_cookie(slab))?.squares
}

// Makes the cutter just like a cookie that has been cut out, without taking any square away.
pub fn copy_cookie(edit work: Work, slab: Slab, chip: Square, squares: [Square]) {
  claim if fails :no_fit and slab.chips().has(chip) {
    every solution: Division { not has_right_shape(old work.sketch.cutter, slab, solution) }
  }

  ways = if work.pose_at(chip) is some(pose) { [pose].list() } else { work.ways_at(slab, chip) }
  if ways.is_empty() { fail why_stranded(work, slab, chip) }
  if not ways.any(way => work.sketch.cutter.cookie(way).all(square => squares.has(square))) {
    fail Refusal.sticks_out
  }

  // A nick may lie between two squares that aren't iced yet, where `why_refused` wouldn't look.
  if work.cuts.any(cut => squares.has(cut.first) and squares.has(cut.second)) {
    fail Refusal.border
  }

  ice(edit work, slab, chip, squares)
}

// Puts all that's known of one cookie's borders into the cutter, and so onto every other stamp.
pub fn copy_borders(edit work: Work, slab: Slab, chip: Square) {
  var stamp = work.stamp_at(chip) else return
  cut = work.cut_slab(slab)
  cutter = work.sketch.cutter
  if stamp.ways.all(way => cutter.grown_by(stamp.waiting, way, slab).crosses_a_seam(cut, way)) {
    fail Refusal.border
  }

  if cut_out_around(work, slab, chip) is some(squares) {
    return copy_cookie(edit work, slab, chip, squares)
  }

  if work.is_free_choice(stamp.ways) {
    // Going by the first way gives any waiting squares their place too.
    if not stamp.waiting.is_empty() { ice(edit work, slab, chip, []) }
    ways = (work.stamp_at(chip) else panic("icing lifts no stamp")).ways
    first = gaps_around(work, slab, ways[0])
    stamp = Stamp { chip, ways: ways.filter(way => gaps_around(work, slab, way) == first) }
  }

  gaps = stamp.ways.map(way => gaps_around(work, slab, way))
  for offset in gaps[0] {
    if gaps.all(it => it.has(offset)) { work.sketch.set(offset, :gap, slab.cookie_size()) }
  }

  work.put(stamp)
}

// Where the cutter couldn't grow, if its cookie lay this way.
fn gaps_around(work: Work, slab: Slab, way: Pose) -> List<Offset> {
  work.sketch.frontier(slab.cookie_size())
    .filter(offset => obstacle(work, slab, way, way.place(offset)) is not none)
}
