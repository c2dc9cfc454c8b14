// Copying the borders around one cookie into the cutter.
import ./blame { obstacle, why_not_copied, why_stranded }
import ./division { Division }
import ./grid { Offset, Square }
import ./icing { ice }
import ./pieces { pieces_of }
import ./pose { Pose }
import ./refusal { Refusal }
import ./slab { Slab }
import ./stamp { Stamp }
import ./stamp_proofs { has_right_shape }
import ./waiting { join_by_free_choice }
import ./work { Work }

// The squares of a chip's cookie, if it has been cut out.
pub fn cut_out_around(work: Work, slab: Slab, chip: Square) -> List<Square>? {
  pieces_of(slab, work.borders(slab))
    .first_where(piece => piece.squares.has(chip) and piece.is_cookie(slab))?.squares
}

// Makes the cutter just like a cookie that has been cut out, without taking any square away.
pub fn copy_cookie(edit work: Work, slab: Slab, chip: Square, squares: [Square]) {
  claim if fails :no_fit and slab.chips().has(chip) {
    every solution: Division { not has_right_shape(old work.sketch.cutter, slab, solution) }
  }

  if why_not_copied(work, slab, chip, squares) is some(refusal) { fail refusal }
  ice(edit work, slab, chip, squares)
}

// Puts all that's known of one cookie's borders into the cutter, and so onto every other stamp.
pub fn copy_borders(edit work: Work, slab: Slab, chip: Square) {
  var stamp = work.stamp_at(chip) else return
  cut = work.cut_slab(slab)
  cutter = work.sketch.cutter
  if stamp.ways.all(way => cutter.grown_by(stamp.waiting, way, slab).crosses_a_seam(cut, way)) {
    fail Refusal.border
  }

  if cut_out_around(work, slab, chip) is some(squares) {
    return copy_cookie(edit work, slab, chip, squares)
  }

  if work.is_free_choice(stamp.ways) { go_by_first_way(edit work, slab, edit stamp) }
  gaps = stamp.ways.map(way => gaps_around(work, slab, way))
  for offset in gaps[0] {
    if gaps.all(it => it.has(offset)) { work.sketch.set(offset, :gap, slab.cookie_size()) }
  }

  work.put(stamp)
}

// Gives any waiting squares their place in the cutter, and leaves the stamp just the ways that have
// the same borders as its first.
fn go_by_first_way(edit work: Work, slab: Slab, edit stamp: Stamp) {
  if not stamp.waiting.is_empty() {
    stamp.ways = work.ways_at(slab, stamp.chip)
    if stamp.ways.is_empty() { fail why_stranded(work, slab, stamp.chip) }
    stamp = join_by_free_choice(edit work.sketch, slab, stamp)
    work.put(stamp)
  }

  first = gaps_around(work, slab, stamp.ways[0])
  stamp.ways.retain(way => gaps_around(work, slab, way) == first)
}

// Where the cutter couldn't grow, if its cookie lay this way.
fn gaps_around(work: Work, slab: Slab, way: Pose) -> List<Offset> {
  work.sketch.frontier(slab.cookie_size())
    .filter(offset => obstacle(work, slab, way, way.place(offset)) is not none)
}
