// Invents a cutter and packs its cookies together. Nothing here is trusted: the setter checks it.
import random { Rng }
import ./cutter { Cutter, chip_offset }
import ./division { Division }
import ./grid { Bounds, Offset, Square }
import ./pose { Orientation, Pose, at_rest }

const packings_tried = 5
const center = Square { x: 0, y: 0 }

// A ragged outline gives the cutter away, so this bakes a few batches and keeps the tightest.
pub fn bake(size: Int, cookies: Int, cutters_tried: Int, edit rng: Rng) -> Division {
  require size >= 3 and cutters_tried >= 1

  // Stet promises that `float` and `below` stay the same from release to release, but not `chance`.
  in_pairs = cookies % 2 == 0 and rng.float() < 0.5
  var batches = List<Division>()
  for _ in 0..cutters_tried {
    cutter = invent_cutter(size, edit rng)
    for _ in 0..packings_tried {
      poses = if in_pairs {
        pack_pairs(cutter, cookies / 2, edit rng)
      } else {
        pack(cutter.squares, cookies, edit rng)
      }

      batches.push(Division { cutter, poses })
    }
  }

  moved_to_corner(batches.max_by(tightness) else panic("a batch was baked"))
}

// Makes the slab's rows and columns start at 0.
fn moved_to_corner(batch: Division) -> Division {
  bounds = Bounds.around(batch.fused().squares())
  poses = batch.poses.map(pose => Pose {
    ..pose,
    chip: Square(pose.chip.x - bounds.left, pose.chip.y - bounds.top),
  })

  Division { ..batch, poses }
}

fn tightness(batch: Division) -> Int {
  slab = batch.fused()
  4 * slab.inner_edges().size - Bounds.around(slab.squares()).area()
}

fn invent_cutter(size: Int, edit rng: Rng) -> Cutter {
  loop {
    var squares = [chip_offset].list()
    while squares.size < size {
      next = pick(pick(squares, edit rng).neighbors(), edit rng)
      if not squares.has(next) { squares.push(next) }
    }

    cutter = Cutter { squares, cherry: pick(squares[1..], edit rng) }
    if is_interesting(cutter) { return cutter }
  }
}

// A rectangle is dull, and a symmetrical cookie has no one orientation for the player to find. In
// a larger cookie, a cherry right beside the chip would make the two too easy to pair up.
fn is_interesting(cutter: Cutter) -> Bool {
  if cutter.squares.size > 4 and cutter.cherry?.distance() == 1 { return false }
  poses = Pose.all_at(center)
  Bounds.around(cutter.cookie(poses[0])).area() > cutter.squares.size
    and not poses[1..].any(pose => cutter.looks_the_same(poses[0], pose))
}

// A slab that's packed at random seldom has a second solution. If each cookie is nested with a twin
// that's turned around, the twins can often trade squares, and it takes a seam to tell which is
// right.
fn pack_pairs(cutter: Cutter, pairs: Int, edit rng: Rng) -> List<Pose> {
  twin = snuggest(cutter.squares, [:around], cutter.cookie(at_rest), edit rng)
  pair = cutter.squares + cutter.cookie(twin).map(square => at_rest.offset_of(square))
  pack(pair, pairs, edit rng).flat_map(pose => {
    chip = pose.place(at_rest.offset_of(twin.chip))
    [pose, Pose { chip, orientation: pose.orientation.turned_around() }]
  })
}

fn pack(shape: [Offset], count: Int, edit rng: Rng) -> List<Pose> {
  var poses = [pick(Pose.all_at(center), edit rng)].list()
  while poses.size < count {
    dough = poses.flat_map(pose => shape.map(offset => pose.place(offset)))
    poses.push(snuggest(shape, Orientation.all, dough, edit rng))
  }

  poses
}

// Of the poses that touch the dough without overlapping it, this favors those that touch it most
// and stay near the center. A little noise keeps the slab from becoming a regular pattern.
fn snuggest(shape: [Offset], orientations: [Orientation], dough: [Square], edit rng: Rng) -> Pose {
  // A shape that has one square beside the dough can't reach any farther than this.
  reach = 1 + 2 * (shape.map(offset => offset.ring()).max() else panic("a shape has its chip"))
  sheet = Sheet.under(dough, reach)
  var best: Pose? = none, best_score = 0
  for orientation in orientations {
    steps = shape.map(offset => sheet.step_by(orientation.apply(offset)))
    for step in steps {
      for beside in sheet.rim {
        snugness = sheet.snugness(beside - step, steps) else continue
        score = snugness + rng.below(20)
        if best is none or score > best_score {
          best = Pose { chip: sheet.square_at(beside - step), orientation }
          best_score = score
        }
      }
    }
  }

  best else panic("there's always room outside the dough")
}

// The dough and the room around it, with the squares numbered row by row. Looking for repeats bakes
// many trays as the page opens, and these lists are far quicker to read than a Set of squares.
type Sheet {
  bounds: Bounds,
  is_dough: List<Bool>,
  // How many sides of each empty square touch the dough.
  contacts: List<Int>,
  // How far each square is from the center.
  sprawls: List<Int> = [],
  // The empty squares beside the dough. Their order decides which pose gets which noise.
  rim: List<Int> = [],
}

fn Sheet.under(dough: [Square], margin: Int) -> Sheet {
  bounds = Bounds.around(dough).widened(margin)
  area = bounds.area()
  var sheet = Sheet { bounds, is_dough: List.filled(area, false), contacts: List.filled(area, 0) }
  for y in bounds.top..bounds.top + bounds.height {
    for x in bounds.left..bounds.left + bounds.width { sheet.sprawls.push(x * x + 2 * y * y) }
  }

  for square in dough { sheet.is_dough[sheet.number_of(square)] = true }
  for square in dough {
    for next in square.neighbors() {
      at = sheet.number_of(next)
      if sheet.is_dough[at] { continue }
      if sheet.contacts[at] == 0 { sheet.rim.push(at) }
      sheet.contacts[at] += 1
    }
  }

  sheet
}

fn Sheet.step_by(self, offset: Offset) -> Int { offset.y * @bounds.width + offset.x }

fn Sheet.number_of(self, square: Square) -> Int {
  @step_by(Offset(square.x - @bounds.left, square.y - @bounds.top))
}

fn Sheet.square_at(self, number: Int) -> Square {
  Square(@bounds.left + number % @bounds.width, @bounds.top + number / @bounds.width)
}

// How well a shape lies with its chip on this square, or none if it would overlap the dough.
fn Sheet.snugness(self, chip: Int, steps: [Int]) -> Int? {
  var contact = 0, sprawl = 0
  for step in steps {
    at = chip + step
    if @is_dough[at] { return none }
    contact += @contacts[at]
    sprawl += @sprawls[at]
  }

  20 * contact - sprawl / steps.size
}

fn pick<T: Copy>(items: [T], edit rng: Rng) -> T { items[rng.below(items.size)] }
