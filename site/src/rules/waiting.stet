// When the squares that wait on a cookie join the cutter. Each stamp that's passed in here has only
// ways that fit.
import ./grid { Square }
import ./pose { Pose }
import ./sketch { Sketch }
import ./slab { Slab }
import ./stamp { Stamp }
import ./work { Work }

// Puts down a stamp, and moves as much of its icing as it can into the cutter.
pub fn put_iced(edit work: Work, slab: Slab, iced: Stamp) {
  before = copy work
  stamp = if work.is_free_choice(iced.ways) {
    join_by_free_choice(edit work.sketch, slab, iced)
  } else {
    join_agreed_squares(edit work.sketch, slab, iced)
  }

  if stamp.waits_whole(work.sketch.cutter, slab) {
    settle_whole_cookie(edit work, slab, stamp, before)
  } else {
    work.put(stamp)
  }
}

// Every square joins by the first way. Returns the stamp with each way that gives the same cutter.
pub fn join_by_free_choice(edit sketch: Sketch, slab: Slab, iced: Stamp) -> Stamp {
  before = copy sketch.cutter
  sketch.grow(iced.waiting, iced.ways[0], slab)
  ways = iced.ways.filter(way => before.grown_by(iced.waiting, way, slab).is_like(sketch.cutter))
  Stamp { chip: iced.chip, ways }
}

// A square joins if all the ways give it one place. Returns the stamp with those that still wait.
fn join_agreed_squares(edit sketch: Sketch, slab: Slab, iced: Stamp) -> Stamp {
  first = iced.ways[0]
  agreed = iced.waiting.filter(square => iced.place(first.offset_of(square)) == square)
  sketch.grow(agreed, first, slab)
  iced.caught_up_with(sketch.cutter)
}

// A whole cookie takes its first way. That may turn the cutter under the other stamps, so each is
// reopened to cover what it showed before.
fn settle_whole_cookie(edit work: Work, slab: Slab, whole: Stamp, before: Work) {
  first = whole.ways[0]
  work.sketch.grow(whole.waiting, first, slab)
  for other in before.all_stamps() {
    reopen(edit work, slab, other.chip, other.squares(before.sketch.cutter))
  }

  work.put(Stamp.settled(first))
}

// Gives a chip every way that covers these squares, toppings and all, if there is one.
fn reopen(edit work: Work, slab: Slab, chip: Square, shown: [Square]) {
  cutter = work.sketch.cutter
  ways = Pose.all_at(chip).filter(way => shown.all(square => {
    cutter.covers(way, square)
      and slab.toppings.get(square) == cutter.topping(way.offset_of(square))
  }))

  if not ways.is_empty() { work.put(Stamp { chip, ways }) }
}
