// What follows every move. The moves themselves are in icing, settling and copying. One that fails
// may leave the work half changed, so callers make it on a copy.
import ./slab { Slab }
import ./stamp { Stamp }
import ./waiting { put_iced }
import ./work { Work }

// Makes a move, and gives back what it returns or fails with.
pub fn play<T: Owned, E>(edit work: Work, slab: Slab, move: fn(edit Work) -> T fails E) -> T
    fails E {
  // Whatever the move, it leaves no square waiting on a cookie that's iced whole and isn't red.
  claim if succeeds and work != old work {
    every stamp in work.all_stamps() {
      stamp.waiting.is_empty()
        or stamp.squares(work.sketch.cutter).size != slab.cookie_size()
        or work.misfits(slab).has(stamp.chip)
    }
  }

  before = copy work
  answer = move(edit work)
  if work != before { end_waits(edit work, slab) }
  answer
}

// Any change may end some squares' wait, by making a cookie whole or no longer red.
fn end_waits(edit work: Work, slab: Slab) {
  loop {
    for stamp in work.all_stamps() { work.put(stamp.caught_up_with(work.sketch.cutter)) }
    whole = work.all_stamps().first_where(
      stamp => stamp.waits_whole(work.sketch.cutter, slab)
        and not work.misfits(slab).has(stamp.chip)
    ) else return
    put_iced(edit work, slab, Stamp { ..whole, ways: work.fitting_ways(slab, whole) })
  }
}
