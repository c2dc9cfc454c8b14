// When two trays are the same puzzle.
import ./cutter { Cutter }
import ./division { Division }
import ./pose { Orientation, at_rest }

// A square of some cookie: the x and y of that cookie's chip, its own x and y, and its topping.
type Crumb = (Int, Int, Int, Int, Int)

pub type Likeness = List<Crumb>

// Two divisions have the same likeness just when one, turned, flipped or moved, has the other's
// cookies, toppings and all. It's the least of their eight images.
pub fn likeness_of(division: Division) -> Likeness {
  Orientation.all.map(turn => image_of(division, turn)).min() else panic("there are eight images")
}

// Two trays can't be the same puzzle unless their cutters have the same likeness.
pub fn likeness_of_cutter(cutter: Cutter) -> Likeness {
  likeness_of(Division { cutter, poses: [at_rest] })
}

// The squares are sorted and counted from the first chip, so that nothing shows of where the slab
// lay, how its cutter was held, or which cookie came first.
fn image_of(division: Division, turn: Orientation) -> List<Crumb> {
  var crumbs = List<Crumb>()
  for pose in division.poses {
    chip = turn.apply(at_rest.offset_of(pose.chip))
    for offset in division.cutter.squares {
      square = turn.apply(at_rest.offset_of(pose.place(offset)))
      crumbs.push((chip.x, chip.y, square.x, square.y, Int(division.cutter.topping(offset))))
    }
  }

  crumbs.sort()
  (left, top, _, _, _) = crumbs.first() else return []
  crumbs.map(
    ((chip_x, chip_y, x, y, topping)) => (chip_x - left, chip_y - top, x - left, y - top, topping)
  )
}
