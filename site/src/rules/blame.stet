// Which reason to give for a refusal. It goes by what's on the screen, and never sees the answer.
import ./division { Division }
import ./grid { Edge, Square }
import ./pose { Pose }
import ./refusal { Refusal }
import ./slab { Slab }
import ./stamp_proofs { has_right_shape }
import ./work { Work }

// What to blame when the cutter has no way to lie on a chip.
pub fn why_stranded(work: Work, slab: Slab, chip: Square) -> Refusal {
  claim if result == :no_fit and slab.chips().has(chip) {
    every solution: Division { not has_right_shape(work.sketch.cutter, slab, solution) }
  }

  if work.state_of(chip) is :open(stamp) {
    alone = Work(cuts: work.cuts, sketch: work.sketch)
    if not alone.fitting_ways(slab, stamp).is_empty() { return :stamp_in_way }
    is_cut = not Work(sketch: work.sketch).fitting_ways(slab, stamp).is_empty()
    return if is_cut { :cut_in_way } else { :no_way_left }
  }

  cutter = work.sketch.cutter
  if cutter.fits_somehow(work.cut_slab(slab), chip) { return :stamp_in_way }
  if cutter.fits_somehow(slab, chip) { return :cut_in_way }
  if not cutter.has_cherry() and cutter.fits_with_a_cherry(slab, chip) { return :dough_on_cherry }

  prove every solution: Division {
    not (has_right_shape(cutter, slab, solution) and slab.chips().has(chip))
  } by {
    if has_right_shape(cutter, slab, solution) and slab.chips().has(chip) {
      stamp_proofs.a_right_shape_fits_every_chip(cutter, slab, solution, chip)
    }
  }

  :no_fit
}

// Why a cookie can't take a square.
pub fn why_refused(work: Work, slab: Slab, chip: Square, square: Square) -> Refusal {
  claim if result == :full { work.sketch.size() == slab.cookie_size() }
  claim if result == :no_room { not work.waiting_on(chip).is_empty() }
  claim if result == :no_fit and slab.chips().has(chip) {
    every solution: Division { not has_right_shape(work.sketch.cutter, slab, solution) }
  }

  if is_stranded(work, slab, chip) { return why_stranded(work, slab, chip) }
  why_kept_out(work, slab, first_way(work, slab, chip), square)
    else why_no_room(work.has_whole_cutter(slab), work.waiting_on(chip))
}

// Why a drag that's still held can't spread to a square. The panel shows `work`, and the slab shows
// `draft`, which has the drag's icing too.
pub fn why_drag_stops(
  work: Work,
  draft: Work,
  slab: Slab,
  chip: Square,
  square: Square,
) -> Refusal {
  claim if result == :full { work.sketch.size() == slab.cookie_size() }
  claim if result == :no_room { not draft.waiting_on(chip).is_empty() }
  claim if result == :no_fit and slab.chips().has(chip) {
    every solution: Division { not has_right_shape(work.sketch.cutter, slab, solution) }
  }

  if is_stranded(work, slab, chip) { return why_stranded(work, slab, chip) }
  why_kept_out(draft, slab, first_way(draft, slab, chip), square)
    else why_no_room(work.has_whole_cutter(slab), draft.waiting_on(chip))
}

// Why the cutter can't be made just like a cookie that has been cut out.
pub fn why_not_copied(work: Work, slab: Slab, chip: Square, cookie: [Square]) -> Refusal? {
  ways = if work.state_of(chip) is :settled(pose) {
    [pose].list()
  } else {
    work.ways_at(slab, chip)
  }

  if ways.is_empty() { return why_stranded(work, slab, chip) }
  fits_inside = ways.any(way => work.sketch.cutter.cookie(way).all(square => cookie.has(square)))
  if not fits_inside { return :sticks_out }
  has_nick = work.cuts.any(cut => cookie.has(cut.first) and cookie.has(cut.second))
  if has_nick { :border } else { none }
}

// A settled stamp keeps its way whether it fits or not.
fn is_stranded(work: Work, slab: Slab, chip: Square) -> Bool {
  not work.is_settled(chip) and work.ways_at(slab, chip).is_empty()
}

// The way that a reason goes by, which is the first that fits if any does.
fn first_way(work: Work, slab: Slab, chip: Square) -> Pose {
  if work.state_of(chip) is :settled(pose) { return pose }
  work.ways_at(slab, chip).first() else work.choices_at(chip)[0]
}

// What would keep a square out of a cookie that lies this way, even if that had room for it.
pub fn why_kept_out(work: Work, slab: Slab, way: Pose, square: Square) -> Refusal? {
  if obstacle(work, slab, way, square) is some(refusal) { return refusal }
  if way.offset_of(square).distance() >= slab.cookie_size() { :too_far } else { none }
}

fn why_no_room(is_cutter_whole: Bool, waiting: [Square]) -> Refusal {
  if is_cutter_whole { return :full }
  if waiting.is_empty() { :filled_by_drag } else { :no_room }
}

// Why a square can't be added to a cookie that lies this way, with any squares that wait on it.
pub fn obstacle(work: Work, slab: Slab, pose: Pose, square: Square) -> Refusal? {
  cutter = work.sketch.cutter.grown_by(work.waiting_on(pose.chip), pose, slab)
  if cutter.covers(pose, square) { return none }
  topping = slab.toppings.get(square) else return :off_slab
  if topping == :chip { return :second_chip }
  if topping == :cherry and cutter.has_cherry() { return :second_cherry }
  if not work.stamps_over(square).is_empty() { return :taken }
  walls = work.cut_slab(slab).seams
  is_walled_off = square.neighbors()
    .any(next => cutter.covers(pose, next) and walls.has(Edge.between(square, next)))
  if is_walled_off { :border } else { none }
}
