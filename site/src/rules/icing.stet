// Icing a cookie on the slab, which carries its squares into the cutter, and taking icing off.
import ./blame { why_kept_out, why_refused }
import ./division { Division }
import ./grid { Square }
import ./pose { Pose }
import ./slab { Slab }
import ./stamp { Stamp }
import ./stamp_proofs { has_right_shape, is_true_icing }
import ./waiting { put_iced }
import ./work { Work }

// Adds squares of the slab to a chip's cookie.
pub fn ice(edit work: Work, slab: Slab, chip: Square, squares: [Square]) {
  claim if fails :no_fit and slab.chips().has(chip) {
    every solution: Division { not has_right_shape(old work.sketch.cutter, slab, solution) }
  }

  // A player who has made no mistake can always ice a cookie's own squares.
  claim if fails and not (old work).is_settled(chip) {
    every solution: Division { not is_true_icing(old work, slab, solution, chip, squares) }
  }

  // Nobody is told to take a square from a cutter that's short of one.
  claim if fails :full and squares.size == 1 { (old work).sketch.size() >= slab.cookie_size() }

  if ice_until_stopped(edit work, slab, chip, squares) is some(square) {
    fail why_refused(work, slab, chip, square)
  }
}

// Whether `ice` would take these squares. A drag asks this at each step, and needs no reason yet.
pub fn can_ice(work: Work, slab: Slab, chip: Square, squares: [Square]) -> Bool {
  claim if not result and not work.is_settled(chip) {
    every solution: Division { not is_true_icing(work, slab, solution, chip, squares) }
  }

  var trial = copy work
  ice_until_stopped(edit trial, slab, chip, squares) is none
}

// Returns the first square that the cookie can't take, if there is one.
fn ice_until_stopped(edit work: Work, slab: Slab, chip: Square, squares: [Square]) -> Square? {
  if work.state_of(chip) is :settled(pose) {
    spread(edit work, slab, pose, squares)
  } else {
    narrow(edit work, slab, chip, squares)
  }
}

// Ices a settled stamp. This never turns it, even if it's a misfit.
fn spread(edit work: Work, slab: Slab, pose: Pose, squares: [Square]) -> Square? {
  // So the reason for refusing one square is about the work that's on the screen.
  claim if result is not none and squares.size == 1 { identical(work, old work) }

  for at, square in squares {
    invariant at > 0 or identical(work, old work)

    if work.sketch.cutter.covers(pose, square) { continue }
    if work.has_whole_cutter(slab) or why_kept_out(work, slab, pose, square) is not none {
      return square
    }

    work.sketch.grow([square], pose, slab)
  }

  none
}

// Ices a bare chip or an open stamp, which keeps every way that fits with the squares. If none fits
// even without them, it stops at the chip.
fn narrow(edit work: Work, slab: Slab, chip: Square, squares: [Square]) -> Square? {
  var iced = Stamp { chip, ways: work.ways_at(slab, chip), waiting: work.waiting_on(chip) }
  if iced.ways.is_empty() {
    proof stamp_proofs.true_icing_leaves_a_way(work, slab, chip, squares, iced.waiting)
    return chip
  }

  for square in squares {
    invariant every it in iced.waiting { work.waiting_on(chip).has(it) or squares.has(it) }

    if iced.waiting.has(square) { continue }
    waiting = iced.waiting + [square]

    // A way that was left out for overruling a gap may be needed now, so this tries them all again.
    ways = work.fitting_ways(slab, Stamp { chip, ways: work.choices_at(chip), waiting })
    if ways.is_empty() {
      proof stamp_proofs.true_icing_leaves_a_way(work, slab, chip, squares, waiting)
      return square
    }

    iced = Stamp { chip, ways, waiting }
  }

  put_iced(edit work, slab, iced)
  none
}

// Takes the icing off a square that a stamp shows. Unless it was waiting, it leaves the cutter too.
pub fn scrape(edit work: Work, slab: Slab, stamp: Stamp, square: Square) {
  if stamp.waiting.has(square) {
    work.put(Stamp { ..stamp, waiting: stamp.waiting.filter(other => other != square) })
  } else {
    work.sketch.set(stamp.ways[0].offset_of(square), none, slab.cookie_size())
  }
}
