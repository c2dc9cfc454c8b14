// Small slabs, cutters and runs of trays for the tests to share.
import random { Rng }
import ./cutter { Cutter }
import ./division { Division }
import ./grid { Edge, Offset, Square }
import ./pose { Orientation, Pose }
import ./slab { Slab, Topping }
import ./stamp { Stamp }
import ./tray { Serving, Tray }
import ./work { Work }

// In a picture, "." is plain dough, "o" has a chip and "*" has a cherry.
pub fn slab_of(rows: [Str]) -> Slab {
  var toppings = Map<Square, Topping>()
  for y, row in rows {
    for x, letter in row.bytes {
      match letter {
        '.' => toppings[Square(x, y)] = :plain
        'o' => toppings[Square(x, y)] = :chip
        '*' => toppings[Square(x, y)] = :cherry
        else => {}
      }
    }
  }

  Slab { toppings }
}

pub fn pose_at(x: Int, y: Int, orientation: Orientation) -> Pose {
  Pose { chip: Square(x, y), orientation }
}

pub fn stamp_of(x: Int, y: Int, orientations: [Orientation], waiting: [Square]) -> Stamp {
  Stamp { chip: Square(x, y), ways: orientations.map(it => pose_at(x, y, it)), waiting }
}

pub fn right_of(x: Int, y: Int) -> Edge { Edge.between(Square(x, y), Square(x + 1, y)) }

pub fn below(x: Int, y: Int) -> Edge { Edge.between(Square(x, y), Square(x, y + 1)) }

//   o.*
//   .
pub fn ell() -> Cutter {
  Cutter { squares: [Offset(0, 0), Offset(1, 0), Offset(2, 0), Offset(0, 1)], cherry: Offset(2, 0) }
}

pub fn two_ells_slab() -> Slab { slab_of(["o.*.", ".*.o"]) }

pub fn two_ells() -> Division {
  Division { cutter: ell(), poses: [pose_at(0, 0, :upright), pose_at(3, 1, :around)] }
}

// Work that has this much of the cutter sketched, and these stamps.
pub fn work_with(cutter: Cutter, stamps: [Pose]) -> Work {
  var work = Work()
  for offset in cutter.squares[1..] {
    work.sketch.set(offset, if cutter.cherry == offset { :cherry } else { :dough }, 7)
  }

  for pose in stamps { work.put(Stamp.settled(pose)) }
  work
}

// The ell without its foot.
pub fn ell_stem() -> Cutter { Cutter { ..ell(), squares: ell().squares[..3] } }

// This many trays of each size, from no. 1 on.
pub fn first_trays(
  nibbles: Int = 0,
  snacks: Int = 0,
  feasts: Int = 0,
  giants: Int = 0,
) -> List<Tray> {
  [
    (Serving.nibble, nibbles),
    (Serving.snack, snacks),
    (Serving.feast, feasts),
    (Serving.giant, giants),
  ].flat_map(((serving, count)) => List.filled_by(count, at => Tray { serving, number: at + 1 }))
}

// Random numbers that differ from tray to tray, and are the same on every run.
pub fn rng_for(tray: Tray) -> Rng { random.stream(tray.number, Int(tray.serving)) }
