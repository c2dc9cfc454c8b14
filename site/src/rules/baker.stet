// Invents a cutter and packs its cookies together. Nothing here is trusted: the setter checks it.
import random { Rng }
import ./cutter { Cutter, chip_offset }
import ./division { Division }
import ./grid { Bounds, Offset, Square }
import ./pose { Orientation, Pose, at_rest }

const packings_tried = 5
const center = Square { x: 0, y: 0 }

// A ragged outline gives the cutter away, so this bakes a few batches and keeps the tightest.
pub fn bake(size: Int, cookies: Int, cutters_tried: Int, edit rng: Rng) -> Division {
  require size >= 3 and cutters_tried >= 1

  // Stet promises that `float` and `below` stay the same from release to release, but not `chance`.
  in_pairs = cookies % 2 == 0 and rng.float() < 0.5
  var batches = List<Division>()
  for _ in 0..cutters_tried {
    cutter = invent_cutter(size, edit rng)
    for _ in 0..packings_tried {
      poses = if in_pairs {
        pack_pairs(cutter, cookies / 2, edit rng)
      } else {
        pack(cutter.squares, cookies, edit rng)
      }

      batches.push(Division { cutter, poses })
    }
  }

  moved_to_corner(batches.max_by(tightness) else panic("a batch was baked"))
}

// Makes the slab's rows and columns start at 0.
fn moved_to_corner(batch: Division) -> Division {
  bounds = Bounds.around(batch.fused().squares())
  poses = batch.poses.map(pose => Pose {
    ..pose,
    chip: Square(pose.chip.x - bounds.left, pose.chip.y - bounds.top),
  })

  Division { ..batch, poses }
}

fn tightness(batch: Division) -> Int {
  slab = batch.fused()
  4 * slab.inner_edges().size - Bounds.around(slab.squares()).area()
}

fn invent_cutter(size: Int, edit rng: Rng) -> Cutter {
  loop {
    var squares = [chip_offset].list()
    while squares.size < size {
      next = pick(pick(squares, edit rng).neighbors(), edit rng)
      if not squares.has(next) { squares.push(next) }
    }

    cutter = Cutter { squares, cherry: pick(squares[1..], edit rng) }
    if is_interesting(cutter) { return cutter }
  }
}

// A rectangle is dull, and a symmetrical cookie has no one orientation for the player to find. In
// a larger cookie, a cherry right beside the chip would make the two too easy to pair up.
fn is_interesting(cutter: Cutter) -> Bool {
  if cutter.squares.size > 4 and cutter.cherry?.distance() == 1 { return false }
  poses = Pose.all_at(center)
  Bounds.around(cutter.cookie(poses[0])).area() > cutter.squares.size
    and not poses[1..].any(pose => cutter.looks_the_same(poses[0], pose))
}

// A slab that's packed at random seldom has a second solution. If each cookie is nested with a twin
// that's turned around, the twins can often trade squares, and it takes a seam to tell which is
// right.
fn pack_pairs(cutter: Cutter, pairs: Int, edit rng: Rng) -> List<Pose> {
  twin = snuggest(cutter.squares, [:around], Set.of(cutter.cookie(at_rest)), edit rng)
  pair = cutter.squares + cutter.cookie(twin).map(square => at_rest.offset_of(square))
  pack(pair, pairs, edit rng).flat_map(pose => {
    chip = pose.place(at_rest.offset_of(twin.chip))
    [pose, Pose { chip, orientation: pose.orientation.turned_around() }]
  })
}

fn pack(shape: [Offset], count: Int, edit rng: Rng) -> List<Pose> {
  var poses = [pick(Pose.all_at(center), edit rng)].list()
  while poses.size < count {
    dough = Set.of(poses.flat_map(pose => shape.map(offset => pose.place(offset))))
    poses.push(snuggest(shape, Orientation.all, dough, edit rng))
  }

  poses
}

// Of the poses that touch the dough without overlapping it, this favors those that touch it most
// and stay near the center. A little noise keeps the slab from becoming a regular pattern.
fn snuggest(
  shape: [Offset],
  orientations: [Orientation],
  dough: Set<Square>,
  edit rng: Rng,
) -> Pose {
  rim = rim_of(dough)
  var scored = List<(Pose, Int)>()
  for pose in poses_over(rim.keys(), shape, orientations) {
    if shape.any(offset => dough.has(pose.place(offset))) { continue }
    squares = shape.map(offset => pose.place(offset))
    contact = squares.sum(square => rim.get(square) else 0)
    sprawl = squares.sum(square => square.x * square.x + 2 * square.y * square.y) / shape.size
    scored.push((pose, 20 * contact - sprawl + rng.below(20)))
  }

  (scored.max_by(((_, score)) => score) else panic("there's always room outside the dough")).0
}

// The empty squares beside the dough, with how many sides of each touch it.
fn rim_of(dough: Set<Square>) -> Map<Square, Int> {
  var rim = Map<Square, Int>()
  for square in dough {
    for next in square.neighbors() {
      if not dough.has(next) { rim.get_or_insert(next, 0) += 1 }
    }
  }

  rim
}

// Every pose that puts some part of the shape on one of the squares.
fn poses_over(squares: [Square], shape: [Offset], orientations: [Orientation]) -> List<Pose> {
  var poses = List<Pose>()
  for orientation in orientations {
    for offset in shape {
      turned = orientation.apply(offset)
      for square in squares {
        poses.push(Pose { chip: Square(square.x - turned.x, square.y - turned.y), orientation })
      }
    }
  }

  poses
}

fn pick<T: Copy>(items: [T], edit rng: Rng) -> T { items[rng.below(items.size)] }
