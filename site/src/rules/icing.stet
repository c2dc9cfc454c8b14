// Icing a cookie on the slab, which carries its squares into the cutter, and taking icing off.
import ./blame { obstacle, why_refused, why_stranded }
import ./division { Division }
import ./grid { Square }
import ./pose { Pose }
import ./slab { Slab }
import ./stamp { Stamp }
import ./stamp_proofs { has_right_shape, is_true_icing }
import ./work { Work }

// Adds squares of the slab to a chip's cookie. A chip that isn't settled keeps every way that fits
// with them. A refusal speaks of the work as it was, before any of these squares.
pub fn ice(edit work: Work, slab: Slab, chip: Square, squares: [Square]) {
  claim if fails :no_fit and slab.chips().has(chip) {
    every solution: Division { not has_right_shape(old work.sketch.cutter, slab, solution) }
  }

  // A player who has made no mistake can always ice a cookie's own squares.
  claim if fails and not (old work.stamps).has(chip) {
    every solution: Division { not is_true_icing(old work, slab, solution, chip, squares) }
  }

  // Nobody is told to take a square from a cutter that's short of one.
  claim if fails :full and squares.size == 1 { (old work).sketch.size() >= slab.cookie_size() }

  if work.pose_at(chip) is some(pose) { return spread(edit work, slab, pose, squares) }
  choices = work.choices_at(chip)
  var iced = Stamp { ..choices, ways: work.ways_at(slab, chip) }
  if iced.ways.is_empty() {
    proof stamp_proofs.true_icing_leaves_a_way(work, slab, chip, squares, work.choices_at(chip))
    fail why_stranded(work, slab, chip)
  }

  for square in squares {
    invariant every it in iced.waiting { work.choices_at(chip).waiting.has(it) or squares.has(it) }

    if iced.waiting.has(square) { continue }
    waiting = iced.waiting + [square]

    // A way that was left out for overruling a gap may be needed now, so this tries them all again.
    trial = Stamp { chip, ways: copy choices.ways, waiting }
    ways = work.fitting_ways(slab, trial)
    if ways.is_empty() {
      proof stamp_proofs.true_icing_leaves_a_way(work, slab, chip, squares, trial)
      fail why_refused(work, slab, chip, square)
    }

    iced = Stamp { chip, ways, waiting }
  }

  take_in(edit work, slab, iced)
}

// Ices a settled stamp. This never turns it, even if it's a misfit.
fn spread(edit work: Work, slab: Slab, pose: Pose, squares: [Square]) {
  claim if fails :full and squares.size == 1 { (old work).sketch.size() >= slab.cookie_size() }

  for at, square in squares {
    invariant at > 0 or identical(work, old work)

    if work.sketch.cutter.covers(pose, square) { continue }
    if obstacle(work, slab, pose, square) is some(refusal) { fail refusal }
    is_cherry = slab.toppings.get(square) == :cherry
    work.sketch.set(
      pose.offset_of(square),
      if is_cherry { :cherry } else { :dough },
      slab.cookie_size(),
    )
  }
}

// Puts down a stamp whose ways all fit, and moves as much of its icing as it can into the cutter.
pub fn take_in(edit work: Work, slab: Slab, iced: Stamp) {
  first = iced.ways[0]
  before = copy work
  if work.is_free_choice(iced.ways) {
    work.sketch.grow(iced.waiting, first, slab)
    ways = iced.ways.filter(
      way => before.sketch.cutter.grown_by(iced.waiting, way, slab).is_like(work.sketch.cutter)
    )
    return work.put(Stamp { chip: iced.chip, ways })
  }

  agreed = iced.waiting.filter(square => iced.place(first.offset_of(square)) == square)
  work.sketch.grow(agreed, first, slab)
  stamp = iced.caught_up_with(work.sketch.cutter)
  if not stamp.waits_whole(work.sketch.cutter, slab) { return work.put(stamp) }

  // The shape is known, but taking the first way may turn the cutter under the other stamps.
  work.sketch.grow(stamp.waiting, first, slab)
  for other in before.all_stamps() {
    reopen(edit work, slab, other.chip, other.squares(before.sketch.cutter))
  }

  work.stamp(first)
}

// Gives a chip every way that covers these squares, toppings and all, if there is one.
fn reopen(edit work: Work, slab: Slab, chip: Square, shown: [Square]) {
  cutter = work.sketch.cutter
  ways = Pose.all_at(chip).filter(way => shown.all(square => {
    cutter.covers(way, square)
      and slab.toppings.get(square) == cutter.topping(way.offset_of(square))
  }))

  if not ways.is_empty() { work.put(Stamp { chip, ways }) }
}

// Takes the icing off a square that a stamp shows. Unless it was waiting, it leaves the cutter too.
pub fn scrape(edit work: Work, slab: Slab, stamp: Stamp, square: Square) {
  if stamp.waiting.has(square) {
    work.put(Stamp { ..stamp, waiting: stamp.waiting.filter(other => other != square) })
  } else {
    work.sketch.set(stamp.ways[0].offset_of(square), none, slab.cookie_size())
  }
}
