import ./model
import ./samples { below, pose_at, right_of, slab_of, two_ells, two_ells_slab }
import ./slab { Topping }

fn dominoes_across() -> Division {
  Division {
    cutter: Cutter { squares: [Offset(0, 0), Offset(1, 0)], cherry: Offset(1, 0) },
    poses: [pose_at(0, 0, :upright), pose_at(1, 1, :around)],
  }
}

test "another division by the same cutter is a rival, until a seam rules it out" {
  slab = slab_of(["o*", "*o"])
  rival = find_rival(slab, dominoes_across()) else panic("the dominoes can also stand up")
  expect rival.divides(slab) and rival.separates(right_of(0, 0))
  expect find_rival(Slab { ..slab, seams: [below(0, 0)] }, dominoes_across()) is none
}

test "a division by another cutter is a rival, until a seam rules it out" {
  slab = two_ells_slab()
  rival = find_rival(slab, two_ells()) else panic("a square cutter also fits")
  expect rival.divides(slab) and not rival.agrees_with(two_ells(), slab)
  expect find_rival(Slab { ..slab, seams: [below(1, 0), right_of(0, 1)] }, two_ells()) is none
}

// A rectangle four squares wide, with toppings at these positions in reading order.
fn rectangle(size: Int, chips: [Int], cherries: [Int]) -> Slab {
  var toppings = Map<Square, Topping>()
  for at in 0..size {
    toppings[Square(at % 4, at / 4)] = if chips.has(at) {
      :chip
    } else if cherries.has(at) {
      :cherry
    } else {
      :plain
    }
  }

  Slab { toppings }
}

test "the search agrees with the plain solver on every way to top two cookies in a 4 by 2 slab" {
  nothing = Division { ..two_ells(), poses: [] }
  pairs = List.filled_by(8, a => List.filled_by(a, b => [a, b].list())).flatten()
  var ambiguous = 0
  for chips in pairs {
    for cherries in pairs {
      slab = rectangle(8, chips, cherries)
      count = model.solutions(slab).size
      first = find_rival(slab, nothing)
      expect (first is not none) == (count > 0)
      answer = first else continue
      expect answer.divides(slab)
      expect (find_rival(slab, answer) is not none) == (count > 1)
      if count > 1 { ambiguous += 1 }
    }
  }

  expect ambiguous > 0
}
