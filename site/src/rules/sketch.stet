// The cutter as far as the player has worked it out.
import json { Json }
import ./cutter { Cutter, chip_offset, max_squares }
import ./grid { Offset, Square }
import ./pose { Pose }
import ./refusal { Refusal }
import ./slab { Slab }

// A gap is a square that's known not to be in the cutter.
pub type Mark = dough | cherry | gap

pub type Sketch { pub readonly cutter: Cutter, pub readonly gaps: List<Offset> }
  claim @cutter.squares.has(chip_offset) and @cutter.squares.size <= max_squares
  claim @cutter.cherry is none or @cutter.has_cherry()
  // allow(slow-guard): The inner loop is over at most seven squares.
  claim every gap in @gaps { not @cutter.squares.has(gap) }

pub Sketch is Json

pub fn Sketch.new() -> Sketch {
  Sketch { cutter: Cutter { squares: [chip_offset], cherry: none }, gaps: [] }
}

pub fn Sketch.size(self) -> Int { @cutter.squares.size }

pub fn Sketch.mark_at(self, offset: Offset) -> Mark? {
  if @cutter.cherry == offset { return :cherry }
  if @cutter.squares.has(offset) { return :dough }
  if @gaps.has(offset) { :gap } else { none }
}

// The squares that are in one piece with the chip. A player may mark others too.
pub fn Sketch.joined_to_chip(self) -> List<Offset> {
  var joined = [chip_offset].list()
  for _ in 1..@size() {
    joined =
      @cutter.squares.filter(next => joined.any(other => other == next or other.touches(next)))
  }

  joined
}

// The unmarked squares that the cutter could grow into next, if a cookie has `limit` squares.
pub fn Sketch.frontier(self, limit: Int) -> List<Offset> {
  var frontier = List<Offset>()
  if @size() >= limit { return frontier }
  for next in @cutter.squares.flat_map(square => square.neighbors()) {
    if @mark_at(next) is none and next.distance() < limit and not frontier.has(next) {
      frontier.push(next)
    }
  }

  frontier
}

// Marks a square, or clears it. `limit` is how many squares a cookie has. If the cherry moves, it
// takes its square with it.
pub fn Sketch.set(edit self, offset: Offset, mark: Mark?, limit: Int) {
  require limit <= max_squares
  claim if fails { identical(self, old self) } else { @mark_at(offset) == mark }
  claim if fails {
    offset == chip_offset
      or offset.distance() >= limit
      or mark is some(:dough | :cherry) and old @cutter.squares.size >= limit
  }

  claim every other: Offset {
    if succeeds and other != offset {
      @mark_at(other)
        == if mark == :cherry and old @cutter.cherry == other {
          none
        } else {
          (old self).mark_at(other)
        }
    }
  }

  claim if (old @cutter.squares).all_distinct(it => it) { @cutter.squares.all_distinct(it => it) }

  if offset == chip_offset { fail Refusal.chip_stays }
  if offset.distance() >= limit { fail Refusal.too_far }
  var squares = @cutter.squares.filter(other => other != offset)
  var gaps = @gaps.filter(other => other != offset)
  var cherry = if @cutter.cherry == offset { none } else { @cutter.cherry }
  if mark == :cherry {
    squares.retain(other => cherry != other)
    cherry = offset
  }

  if mark == :gap {
    gaps.push(offset)
  } else if mark is not none {
    if squares.size >= limit { fail Refusal.full }
    squares.push(offset)
  }

  self = Sketch { cutter: Cutter { squares, cherry }, gaps }
}

// Adds squares of the slab to the cutter, as it lies in this pose. They overrule any gaps.
pub fn Sketch.grow(edit self, squares: [Square], pose: Pose, slab: Slab) {
  require @cutter.grown_by(squares, pose, slab).squares.size <= max_squares

  cutter = @cutter.grown_by(squares, pose, slab)
  self = Sketch { cutter, gaps: @gaps.filter(gap => not cutter.squares.has(gap)) }
}
