// The shape that every cookie shares, and where it can have been pressed.
import ./grid { Offset, Square }
import ./pose { Pose }
import ./slab { Slab, Topping }

pub const max_squares = 7
pub const chip_offset = Offset { x: 0, y: 0 }

// This may be only part of a cutter, as it is while a search or a player is building one up.
// `is_sound` says whether it's one that the rules allow.
pub data Cutter { squares: List<Offset>, cherry: Offset? }

// The squares are listed outward from the chip, each touching an earlier one. They can be put in
// such an order just when they're all in one piece.
pub fn Cutter.is_sound(self) -> Bool {
  1 <= @squares.size <= max_squares
    and @squares[0] == chip_offset
    and grows_outward(@squares)
    and @has_cherry()
}

pub fn Cutter.has_cherry(self) -> Bool {
  @cherry is some(cherry) and cherry != chip_offset and @squares.has(cherry)
}

fn grows_outward(squares: [Offset]) -> Bool {
  claim if result {
    every at in 1..squares.size {
      any earlier in 0..at { squares[earlier].touches(squares[at]) }
    }
  }

  for at in 1..squares.size {
    (earlier, square) = (squares[..at], squares[at])
    if earlier.has(square) or not earlier.any(other => other.touches(square)) { return false }
  }

  true
}

// Whether it's small enough, and close enough to its chip, for a cookie of this many squares.
pub fn Cutter.could_be_a_cookie(self, size: Int) -> Bool {
  @squares.size <= size and @squares.all(offset => offset.distance() < size)
}

// Whether the two differ only in the order of their squares.
pub fn Cutter.is_like(self, other: Cutter) -> Bool {
  @cherry == other.cherry and Set.of(@squares) == Set.of(other.squares)
}

pub fn Cutter.topping(self, offset: Offset) -> Topping {
  if offset == chip_offset { :chip } else if @cherry == offset { :cherry } else { :plain }
}

pub fn Cutter.covers(self, pose: Pose, square: Square) -> Bool {
  @squares.has(pose.offset_of(square))
}

// The squares of the slab that the cutter takes in this pose.
pub fn Cutter.cookie(self, pose: Pose) -> List<Square> {
  @squares.map(offset => pose.place(offset))
}

// The cutter with these squares of the slab added, as it lies in this pose. A second cherry is
// added as dough, so the result doesn't fit there.
pub fn Cutter.grown_by(self, squares: [Square], pose: Pose, slab: Slab) -> Cutter {
  claim has_grown(result, self, squares, pose, slab)

  var grown = self
  for at, square in squares {
    invariant has_grown(grown, self, squares[..at], pose, slab)

    offset = pose.offset_of(square)
    if grown.squares.has(offset) { continue }
    grown.squares.push(offset)
    if grown.cherry is none and slab.toppings.get(square) == :cherry { grown.cherry = offset }
  }

  grown
}

spec fn has_grown(
  grown: Cutter,
  before: Cutter,
  squares: [Square],
  pose: Pose,
  slab: Slab,
) -> Bool {
  (every offset in before.squares { grown.squares.has(offset) })
    and (every square in squares { grown.covers(pose, square) })
    and (every offset in grown.squares {
      before.squares.has(offset) or any square in squares { pose.offset_of(square) == offset }
    })
    and (if squares.is_empty() { identical(grown, before) })
    and (if before.squares.all_distinct(it => it) { grown.squares.all_distinct(it => it) })
    and (if grown.cherry != before.cherry {
      before.cherry is none and any square in squares {
        grown.cherry == pose.offset_of(square) and is_new_cherry(square, before, pose, slab)
      }
    })
    and (if grown.cherry is none {
      every square in squares { not is_new_cherry(square, before, pose, slab) }
    })
}

spec fn is_new_cherry(square: Square, cutter: Cutter, pose: Pose, slab: Slab) -> Bool {
  slab.toppings.get(square) == :cherry and not cutter.covers(pose, square)
}

// Whether each square lands on dough with the right topping, and no seam runs through the cookie.
pub fn Cutter.fits(self, slab: Slab, pose: Pose) -> Bool {
  @squares.all(offset => slab.toppings.get(pose.place(offset)) == @topping(offset))
    and not @crosses_a_seam(slab, pose)
}

pub fn Cutter.fits_somehow(self, slab: Slab, chip: Square) -> Bool {
  Pose.all_at(chip).any(pose => @fits(slab, pose))
}

// Whether it would fit the chip somehow, if one of its squares were made the cherry.
pub fn Cutter.fits_with_a_cherry(self, slab: Slab, chip: Square) -> Bool {
  // allow(repeated-copy): There are at most seven squares.
  @squares.any(offset => Cutter { ..self, cherry: offset }.fits_somehow(slab, chip))
}

pub fn Cutter.crosses_a_seam(self, slab: Slab, pose: Pose) -> Bool {
  slab.seams.any(seam => @covers(pose, seam.first) and @covers(pose, seam.second))
}

pub fn Cutter.overlaps(self, a: Pose, b: Pose) -> Bool {
  @squares.any(offset => @covers(b, a.place(offset)))
}

// Whether the two poses make the same cookie, as they can if the cutter is symmetrical.
pub fn Cutter.looks_the_same(self, a: Pose, b: Pose) -> Bool {
  @squares.all(offset => {
    image = b.offset_of(a.place(offset))
    @squares.has(image) and @topping(image) == @topping(offset)
  })
}
