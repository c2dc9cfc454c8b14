import ./grid { Offset }
import ./samples { below, ell, pose_at, right_of, slab_of, two_ells, two_ells_slab }

fn bar(length: Int) -> Cutter {
  Cutter { squares: List.filled_by(length, x => Offset(x, 0)), cherry: Offset(1, 0) }
}

test "cookies divide the slab that they fuse into" {
  expect two_ells().fused() == two_ells_slab()
  expect two_ells().divides(two_ells_slab())
  borders = two_ells_slab().inner_edges().filter(edge => two_ells().separates(edge))
  expect borders == [below(1, 0), right_of(2, 0), below(2, 0), right_of(0, 1)]
}

test "the toppings have to match" {
  expect not two_ells().divides(slab_of(["o.*.", "..*o"]))
  expect not two_ells().divides(slab_of(["o.*.", "**.o"]))
}

test "no dough may be left over, and none may be missing" {
  expect not two_ells().divides(slab_of(["o.*..", ".*.o"]))
  expect not two_ells().divides(slab_of(["o.*", ".*.o"]))
}

test "cookies may not overlap" {
  crossed = Division {
    cutter: ell(),
    poses: [pose_at(0, 0, :upright), pose_at(0, 2, :flipped_around)],
  }

  expect crossed.fused() == slab_of(["o.*", ".", "o.*"])
  expect not crossed.divides(crossed.fused())
}

test "a seam has to run between cookies" {
  expect two_ells().divides(Slab { ..two_ells_slab(), seams: [below(1, 0)] })
  expect not two_ells().divides(Slab { ..two_ells_slab(), seams: [below(0, 0)] })
}

test "a cutter is one piece of at most seven squares, with a chip and a cherry" {
  expect bar(7).is_sound() and not bar(8).is_sound()
  expect not Cutter { ..bar(3), cherry: none }.is_sound()
  expect not Cutter { ..bar(3), cherry: Offset(each(0, 3), 0) }.is_sound()
  expect not Cutter { ..bar(2), squares: bar(2).squares + [Offset(each(1, 3), 0)] }.is_sound()
}
