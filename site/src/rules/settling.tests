import ./cutter { Cutter }
import ./grid { Offset }
import ./samples { ell, ell_stem, pose_at, slab_of, stamp_of, two_ells_slab, work_with }

test "turning goes through the ways that fit, and then lifts the stamp" {
  var work = work_with(ell_stem(), [pose_at(0, 0, :left)])
  for expected in [
    [pose_at(0, 0, :upright)].list(),
    [pose_at(0, 0, :flipped_around)],
    [],
    [pose_at(0, 0, :upright)],
  ] {
    turn(edit work, two_ells_slab(), Square(0, 0))
    expect work.settled_poses() == expected
  }
}

test "Stamp others works before the cherry is placed" {
  elbow = Cutter { squares: [Offset(0, 0), Offset(1, 0), Offset(1, 1)], cherry: none }
  slab = slab_of(["o.*o", "*..."])
  var work = work_with(elbow, [])
  expect stamp_known(edit work, slab) == :stamped(2)
  expect work == work_with(elbow, [pose_at(0, 0, :upright), pose_at(3, 0, :right)])
  expect stamp_known(edit work, slab) == :no_bare_chips
}

test "when stamping the others settles an open stamp, its waiting square joins the cutter" {
  var work = work_with(ell_stem(), [])
  work.put(stamp_of(0, 0, [:upright, :right], [Square(0, 1)]))
  expect stamp_known(edit work, two_ells_slab()) == :stamped(1)
  expect work == work_with(ell(), [pose_at(0, 0, :upright)])
}

test "plain dough where the cherry belongs is a mistake, and may strand a chip" {
  var work = work_with(Cutter { ..ell(), cherry: none }, [])
  expect stamp_known(edit work, two_ells_slab()) == :stranded(Square(0, 0))
}
