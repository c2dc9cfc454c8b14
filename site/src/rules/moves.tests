import json
import ./careful { on_many_trays, slip }
import ./copying { copy_borders }
import ./grid { Offset, Square }
import ./hints { Step }
import ./icing { ice, scrape }
import ./diary { Diary }
import ./pose { Orientation, Pose }
import ./settling { settle, stamp_known, turn }
import ./sketch { Mark }
import ./stamp_model { whole_but_waiting }
import ./tray { Tray }

test "whatever is taken back, no cookie that's whole and isn't red goes on waiting" {
  set_time_limit(4m)
  var freed = 0
  on_many_trays((start, puzzle, rng) => {
    slab = puzzle.slab
    var work = copy start
    for _ in 0..2 { slip(edit work, slab, edit rng) }
    if not whole_but_waiting(work, slab).is_empty() { return }
    marked = (work.sketch.cutter.squares[1..] + work.sketch.gaps)
    steps = work.cuts.map(cut => Step.mend(cut))
      + marked.map(offset => Step.mark(offset, none))
      + work.all_stamps().map(stamp => Step.lift(stamp.chip))
    for step in steps {
      var after = copy work
      play(edit after, slab, it => {
        step.apply(edit it, slab)
        freed += whole_but_waiting(it, slab).size
      })

      expect whole_but_waiting(after, slab).is_empty() and after.belongs_on(slab)
    }
  })

  expect freed >= 20
}

type Near = Int where -5 <= it <= 5

type Move =
  | cut(u8, Bool)
  | mark(Near, Near, Mark?)
  | ice(u8, Near, Near)
  | scrape(u8)
  | turn(u8)
  | stamp(u8, Orientation)
  | copy_borders(u8)
  | stamp_others

fn Move.make(self, edit work: Work, slab: Slab) {
  (edges, chips) = (slab.inner_edges(), slab.chips())
  match self {
    :cut(at, is_cut) => work.set_cut(slab, edges[Int(at) % edges.size], is_cut)
    :mark(x, y, mark) => work.sketch.set(Offset(x, y), mark, slab.cookie_size())
    :ice(at, x, y) => {
      chip = chips[Int(at) % chips.size]
      ice(edit work, slab, chip, [Square(chip.x + x, chip.y + y)])
    }
    :scrape(at) => {
      square = slab.squares()[Int(at) % slab.toppings.size]
      if work.stamps_over(square).first() is some(stamp) { scrape(edit work, slab, stamp, square) }
    }
    :turn(at) => turn(edit work, slab, chips[Int(at) % chips.size])
    :stamp(at, orientation) =>
      settle(edit work, slab, Pose { chip: chips[Int(at) % chips.size], orientation })
    :copy_borders(at) => copy_borders(edit work, slab, chips[Int(at) % chips.size])
    :stamp_others => _ = stamp_known(edit work, slab)
  }
}

// The page reads its work back after each move, and sets aside any that doesn't suit the slab. So a
// move that broke this would wipe the player's tray.
test "whatever moves are made, the work can be saved and read back" (moves: List<Move>) {
  tray = Tray { serving: :snack, number: 4 }
  slab = tray.puzzle().slab
  var work = Work(), diary = Diary {}
  for move in moves {
    var changed = copy work
    play(edit changed, slab, it => move.make(edit it, slab)) catch _ { continue }
    work = changed
    expect work.belongs_on(slab)
  }

  diary.record(tray, work)
  expect json.decode<Diary>(json.encode(diary)) == diary
}
