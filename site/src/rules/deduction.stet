// What follows from the player's work, if it's right so far. Nothing here sees the answer.
import ./grid { Offset, Square }
import ./pose { Orientation, Pose }
import ./sketch { Mark }
import ./slab { Slab }
import ./work { Work }

pub type Deduction =
  | only_way(Pose)            // The cutter fits a chip in no other way.
  | only_growth(Offset)       // The cutter has to grow, and has room nowhere else.
  | only_owner(Square, Pose)  // No other cookie could take the square.

pub fn deduce(work: Work, slab: Slab) -> Deduction? {
  require work.sketch.cutter.has_cherry()

  if work.known_poses(slab).first() is some(pose) { return :only_way(pose) }
  growth =
    work.sketch.frontier(slab.cookie_size()).filter(offset => is_viable(work, slab, offset, :dough))
  if growth is [only] { return :only_growth(only) }
  only_owner(work, slab)
}

// Whether any other place that the cherry could go is just this one with the cutter held another
// way. A stamp or a lopsided mark settles how it's held, so that those places then differ.
pub fn is_only_place_for_cherry(work: Work, slab: Slab, cherry: Offset) -> Bool {
  alike = Orientation.all
    .filter(orientation => work.is_unchanged_by(orientation))
    .map(orientation => orientation.apply(cherry))
  not Pose.all_at(slab.chips()[0]).any(pose => slab.toppings.any((square, topping) => {
    offset = pose.offset_of(square)
    topping == :cherry and not alike.has(offset) and is_viable(work, slab, offset, :cherry)
  }))
}

// Whether every chip could still have a cookie if the cutter had this mark.
fn is_viable(work: Work, slab: Slab, offset: Offset, mark: Mark) -> Bool {
  if work.sketch.mark_at(offset) is not none { return false }
  var trial = copy work
  trial.sketch.set(offset, mark, slab.cookie_size()) catch _ { return false }
  slab.chips().all(chip => not possible_poses(trial, slab, chip).is_empty())
}

fn possible_poses(work: Work, slab: Slab, chip: Square) -> List<Pose> {
  ways = work.ways_at(slab, chip)
  if work.state_of(chip) is :settled(pose) { ways.filter(way => way == pose) } else { ways }
}

fn only_owner(work: Work, slab: Slab) -> Deduction? {
  reach = possible_squares(work, slab)
  poses = slab.chips().flat_map(chip => possible_poses(work, slab, chip))
  for square, topping in slab.toppings {
    if work.stamps_over(square).any(stamp => not stamp.is_open()) { continue }
    owners = poses.filter(pose => {
      offset = pose.offset_of(square)
      reach.has(offset) and work.sketch.cutter.topping(offset) == topping
    })

    if owners is [only] { return :only_owner(square, only) }
  }

  none
}

// The cutter's squares, and all those that it could still grow out to.
fn possible_squares(work: Work, slab: Slab) -> List<Offset> {
  var possible = work.sketch.cutter.squares
  var tried = Set.of(possible)
  for _ in work.sketch.size()..slab.cookie_size() {
    for next in possible.flat_map(offset => offset.neighbors()) {
      if not tried.has(next) and is_viable(work, slab, next, :dough) { possible.push(next) }
      tried.add(next)
    }
  }

  possible
}
