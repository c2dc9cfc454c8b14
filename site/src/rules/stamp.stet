// What a stamp says about its cookie.
import ./cutter { Cutter }
import ./grid { Offset, Square }
import ./pose { Pose }
import ./slab { Slab }

// A settled stamp has one way, and an open one has several, in the order of `Pose.all_at`.
// `waiting` has the squares that are iced on this cookie, but have no one place in the cutter yet.
pub data Stamp { chip: Square, ways: List<Pose>, waiting: List<Square> = [] }

pub fn Stamp.settled(pose: Pose) -> Stamp { Stamp { chip: pose.chip, ways: [pose] } }

pub fn Stamp.is_open(self) -> Bool { @ways.size > 1 }

// Whether the cutter covers the square in every way.
pub fn Stamp.shares(self, cutter: Cutter, square: Square) -> Bool {
  @ways.all(way => cutter.covers(way, square))
}

pub fn Stamp.shows(self, cutter: Cutter, square: Square) -> Bool {
  @waiting.has(square) or @shares(cutter, square)
}

pub fn Stamp.shared_squares(self, cutter: Cutter) -> List<Square> {
  cutter.cookie(@ways[0]).filter(square => @shares(cutter, square))
}

// All that it shows, starting with its chip.
pub fn Stamp.squares(self, cutter: Cutter) -> List<Square> {
  @shared_squares(cutter) + @caught_up_with(cutter).waiting
}

// A square has nothing to wait for once the cutter covers it in every way.
pub fn Stamp.caught_up_with(self, cutter: Cutter) -> Stamp {
  Stamp { ..self, waiting: @waiting.filter(square => not @shares(cutter, square)) }
}

// Whether it's iced whole, but has squares that wait.
pub fn Stamp.waits_whole(self, cutter: Cutter, slab: Slab) -> Bool {
  not @waiting.is_empty() and @squares(cutter).size == slab.cookie_size()
}

// Where a square of the cutter lands, if that's the same in every way.
pub fn Stamp.place(self, offset: Offset) -> Square? {
  square = @ways[0].place(offset)
  if @ways.all(way => way.place(offset) == square) { square } else { none }
}
