import ./cutter { Cutter }
import ./grid { Offset }
import ./samples { below, ell, ell_stem, pose_at, right_of, slab_of, two_ells_slab, work_with }

test "icing one cookie ices every stamped cookie, each in its own orientation" {
  var work = work_with(ell_stem(), [pose_at(0, 0, :upright), pose_at(3, 1, :around)])
  ice(edit work, two_ells_slab(), Square(3, 1), [Square(3, 0)])
  expect work.sketch.cutter == ell()
  expect work.poses_over(Square(0, 1)) == [pose_at(0, 0, :upright)]
}

test "icing from a bare chip turns the cutter to follow" {
  domino = Cutter { squares: [Offset(0, 0), Offset(1, 0)], cherry: Offset(1, 0) }
  var work = work_with(domino, [])
  ice(edit work, slab_of(["o*", "*."]), Square(0, 0), [Square(0, 1)])
  expect work.sketch.cutter == domino and work.poses() == [pose_at(0, 0, :right)]
}

test "icing is refused where a cookie can't go" {
  slab = Slab { ..slab_of(["o.*.", ".o*.", "...."]), seams: [below(0, 0)] }
  var work = work_with(ell_stem(), [pose_at(0, 0, :upright)])
  chip = Square(0, 0)
  expect ice(edit work, slab, chip, [Square(-1, 0)]) fails Refusal.off_slab
  expect ice(edit work, slab, chip, [Square(0, 1)]) fails Refusal.border
  expect ice(edit work, slab, chip, [Square(1, 1)]) fails Refusal.second_chip
  expect ice(edit work, slab, chip, [Square(2, 1)]) fails Refusal.second_cherry
  expect ice(edit work, slab, Square(1, 1), []) fails Refusal.no_fit
}

test "turning goes through the ways that fit, and then lifts the stamp" {
  var work = work_with(ell_stem(), [pose_at(0, 0, :left)])
  for expected in [
    [pose_at(0, 0, :upright)].list(),
    [pose_at(0, 0, :flipped_around)],
    [],
    [pose_at(0, 0, :upright)],
  ] {
    turn(edit work, two_ells_slab(), Square(0, 0))
    expect work.poses() == expected
  }
}

test "a cut beside one cookie can be copied onto the others" {
  slab = two_ells_slab()
  var work = work_with(ell_stem(), [pose_at(0, 0, :upright), pose_at(3, 1, :around)])
  work.set_cut(slab, right_of(0, 1), true)
  expect not work.borders(slab).has(right_of(2, 0))
  copy_borders(edit work, slab, pose_at(3, 1, :around))
  expect work.borders(slab).has(right_of(2, 0))
  expect work.sketch.frontier(4) == [Offset(0, 1)]
}

test "copying a cookie that has been cut out finishes the cutter" {
  var work = work_with(ell_stem(), [pose_at(3, 1, :around)])
  work.cuts = [below(1, 0), right_of(2, 0), below(2, 0), right_of(0, 1)]
  copy_borders(edit work, two_ells_slab(), pose_at(3, 1, :around))
  expect work.sketch.cutter == ell()
}

test "the others can be stamped before the cherry is placed" {
  elbow = Cutter { squares: [Offset(0, 0), Offset(1, 0), Offset(1, 1)], cherry: none }
  slab = slab_of(["o.*o", "*..."])
  var work = work_with(elbow, [])
  expect stamp_known(edit work, slab) == :stamped(2)
  expect work == work_with(elbow, [pose_at(0, 0, :upright), pose_at(3, 0, :right)])
  expect stamp_known(edit work, slab) == :no_bare_chips
}

test "plain dough where the cherry belongs is a mistake, and may strand a chip" {
  var work = work_with(Cutter { ..ell(), cherry: none }, [])
  expect stamp_known(edit work, two_ells_slab()) == :stranded(Square(0, 0))
}
