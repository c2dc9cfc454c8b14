// Which reason to give for a refusal. It goes by what's on the screen, and never sees the answer.
import ./division { Division }
import ./grid { Edge, Square }
import ./pose { Pose }
import ./refusal { Refusal }
import ./slab { Slab }
import ./stamp_proofs { has_right_shape }
import ./work { Work }

// What to blame when the cutter has no way to lie on a chip.
pub fn why_stranded(work: Work, slab: Slab, chip: Square) -> Refusal {
  claim if result == :no_fit and slab.chips().has(chip) {
    every solution: Division { not has_right_shape(work.sketch.cutter, slab, solution) }
  }

  if work.open_stamp_at(chip) is some(stamp) {
    alone = Work { ..work, stamps: Map(), open_stamps: Map() }
    if not alone.fitting_ways(slab, stamp).is_empty() { return :stamp_in_way }
    is_cut = not Work { ..alone, cuts: [] }.fitting_ways(slab, stamp).is_empty()
    return if is_cut { :cut_in_way } else { :no_way_left }
  }

  cutter = work.sketch.cutter
  if cutter.fits_somehow(work.cut_slab(slab), chip) { return :stamp_in_way }
  if cutter.fits_somehow(slab, chip) { return :cut_in_way }
  if not cutter.has_cherry() and cutter.fits_with_a_cherry(slab, chip) { return :dough_on_cherry }

  prove every solution: Division {
    not (has_right_shape(cutter, slab, solution) and slab.chips().has(chip))
  } by {
    if has_right_shape(cutter, slab, solution) and slab.chips().has(chip) {
      stamp_proofs.a_right_shape_fits_every_chip(cutter, slab, solution, chip)
    }
  }

  :no_fit
}

// Why a cookie can't take a square, though the cutter has a way to lie on its chip.
pub fn why_refused(work: Work, slab: Slab, chip: Square, square: Square) -> Refusal {
  claim if result == :full { work.sketch.size() == slab.cookie_size() }
  claim if result == :no_room {
    work.open_stamps.get(chip) is some(it) and not it.waiting.is_empty()
  }

  claim result != :no_fit

  why_kept_out(work, slab, chip, square)
    else why_no_room(work.has_whole_cutter(slab), work.choices_at(chip).waiting)
}

// Why a drag that's still held can't spread to a square. The panel shows `work`, and the slab shows
// `draft`, which has the drag's icing too.
pub fn why_drag_stops(
  work: Work,
  draft: Work,
  slab: Slab,
  chip: Square,
  square: Square,
) -> Refusal {
  claim if result == :full { work.sketch.size() == slab.cookie_size() }
  claim if result == :no_room {
    draft.open_stamps.get(chip) is some(it) and not it.waiting.is_empty()
  }

  claim if result == :no_fit and slab.chips().has(chip) {
    every solution: Division { not has_right_shape(work.sketch.cutter, slab, solution) }
  }

  if not work.stamps.has(chip) and work.ways_at(slab, chip).is_empty() {
    return why_stranded(work, slab, chip)
  }

  why_kept_out(draft, slab, chip, square)
    else why_no_room(work.has_whole_cutter(slab), draft.choices_at(chip).waiting)
}

// What would keep a square out of a chip's cookie even if that had room, going by its first way.
fn why_kept_out(work: Work, slab: Slab, chip: Square, square: Square) -> Refusal? {
  stamp = work.stamp_at(chip) else work.choices_at(chip)
  way = work.fitting_ways(slab, stamp).first() else stamp.ways[0]
  if obstacle(work, slab, way, square) is some(refusal) { return refusal }
  if way.offset_of(square).distance() >= slab.cookie_size() { :too_far } else { none }
}

fn why_no_room(is_cutter_whole: Bool, waiting: [Square]) -> Refusal {
  if is_cutter_whole { return :full }
  if waiting.is_empty() { :filled_by_drag } else { :no_room }
}

// Why a square can't be added to a cookie that lies this way, with any squares that wait on it.
pub fn obstacle(work: Work, slab: Slab, pose: Pose, square: Square) -> Refusal? {
  cutter = work.sketch.cutter.grown_by(work.choices_at(pose.chip).waiting, pose, slab)
  if cutter.covers(pose, square) { return none }
  topping = slab.toppings.get(square) else return :off_slab
  if topping == :chip { return :second_chip }
  if topping == :cherry and cutter.has_cherry() { return :second_cherry }
  if not work.stamps_over(square).is_empty() { return :taken }
  walls = work.cut_slab(slab).seams
  is_walled_off = square.neighbors()
    .any(next => cutter.covers(pose, next) and walls.has(Edge.between(square, next)))
  if is_walled_off { :border } else { none }
}
