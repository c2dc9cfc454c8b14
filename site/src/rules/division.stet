// What it means to divide a slab into identical cookies.
import ./cutter { Cutter }
import ./grid { Edge, Square }
import ./pose { Pose }
import ./slab { Slab }

// There's one cutter, so the cookies can't help matching.
pub data Division { cutter: Cutter, poses: List<Pose> }

// These are the puzzle's rules.
pub fn Division.divides(self, slab: Slab) -> Bool {
  @cutter.is_sound()
    and @poses.all(pose => @cutter.fits(slab, pose))
    and @poses.all(a => @poses.all(b => a == b or not @cutter.overlaps(a, b)))
    and slab.squares().all(square => @chip_of(square) is not none)
}

// A cookie is named by its chip, since that doesn't depend on which way up the cutter is drawn.
pub fn Division.chip_of(self, square: Square) -> Square? {
  @poses.first_where(pose => @cutter.covers(pose, square))?.chip
}

pub fn Division.separates(self, edge: Edge) -> Bool {
  @chip_of(edge.first) != @chip_of(edge.second)
}

// Whether the two put every square in the same cookie.
pub fn Division.agrees_with(self, other: Division, slab: Slab) -> Bool {
  slab.squares().all(square => @chip_of(square) == other.chip_of(square))
}

// The slab that these cookies fuse into. Its squares are in reading order, which gives nothing
// away.
pub fn Division.fused(self) -> Slab {
  squares = @poses.flat_map(pose => {
    @cutter.squares.map(offset => (pose.place(offset), @cutter.topping(offset)))
  })

  Slab { toppings: Map.of(squares.sorted_by(((square, _)) => (square.y, square.x)), it => it) }
}
