import ./grid { Offset }
import ./samples { below, ell, ell_stem, pose_at, right_of, two_ells_slab, work_with, slab_of }

test "only dough can be cut, and only once" {
  slab = Slab { ..two_ells_slab(), seams: [below(1, 0)] }
  var work = Work {}
  for edge in [below(0, 0), below(0, 0), below(1, 0), below(0, 1)] {
    work.set_cut(slab, edge, true)
  }

  expect work.cuts == [below(0, 0)]
  work.set_cut(slab, below(0, 0), false)
  expect work.borders(slab) == [below(1, 0)]
}

test "an orientation isn't known while a flip would fit too" {
  slab = two_ells_slab()
  stem = work_with(ell_stem(), [])
  expect stem.ways_at(slab, Square(0, 0))
    == [pose_at(0, 0, :upright), pose_at(0, 0, :flipped_around)]
  expect stem.known_poses(slab).is_empty()
  expect work_with(ell(), [pose_at(0, 0, :upright)]).known_poses(slab) == [pose_at(3, 1, :around)]
}

test "a stamp is a misfit if it's off the slab or has a cut through it" {
  slab = two_ells_slab()
  var work = work_with(ell(), [pose_at(0, 0, :upright), pose_at(3, 1, :flipped)])
  expect work.misfits(slab) == [pose_at(3, 1, :flipped)]
  work.set_cut(slab, right_of(1, 0), true)
  expect work.misfits(slab).size == 2
}

test "stamps that share a square are both misfits" {
  work = work_with(ell_stem(), [pose_at(0, 0, :upright), pose_at(4, 0, :around)])
  expect work.misfits(slab_of(["o.*.o"])).size == 2
}

test "a gap in the cutter is a border on every stamped cookie" {
  slab = two_ells_slab()
  var work = work_with(ell_stem(), [pose_at(0, 0, :upright)])
  expect work.borders(slab).is_empty()
  work.stamp(pose_at(3, 1, :around))
  expect work.borders(slab) == [below(1, 0), below(2, 0)]
  work.sketch.set(Offset(3, 0), :gap, 4)
  expect work.borders(slab) == [below(1, 0), right_of(2, 0), below(2, 0), right_of(0, 1)]
}

test "a full cutter has a border all the way around" {
  work = work_with(ell(), [pose_at(0, 0, :upright)])
  expect work.borders(two_ells_slab()) == [below(1, 0), right_of(2, 0), below(2, 0), right_of(0, 1)]
}

test "work doesn't belong on a slab that lacks its cuts, its chips or room for its cutter" {
  slab = two_ells_slab()
  work = Work { ..work_with(ell(), [pose_at(3, 1, :around)]), cuts: [below(3, 0)] }
  expect work.belongs_on(slab)
  var other = copy work
  each(
    other.cuts.push(below(3, 1)),
    other.stamp(pose_at(3, 0, :around)),
    other.sketch.set(Offset(1, 1), :dough, 7),
    other.sketch.set(Offset(2, 2), :gap, 7),
  )
  expect not other.belongs_on(slab)
}
