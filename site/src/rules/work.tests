import ./careful { on_many_trays }
import ./cutter { Cutter }
import ./grid { Offset }
import ./samples {
  below, ell, ell_stem, pose_at, right_of, slab_of, stamp_of, two_ells_slab, work_with,
}
import ./stamp_model { is_border, shape_of, ways_of, ways_to_lie }

test "only dough can be cut, and only once" {
  slab = Slab { ..two_ells_slab(), seams: [below(1, 0)] }
  var work = Work()
  for edge in [below(0, 0), below(0, 0), below(1, 0), below(0, 1)] {
    work.set_cut(slab, edge, true)
  }

  expect work.cuts == [below(0, 0)]
  work.set_cut(slab, below(0, 0), false)
  expect work.borders(slab) == [below(1, 0)]
}

test "an orientation isn't known while a flip would fit too" {
  slab = two_ells_slab()
  stem = work_with(ell_stem(), [])
  expect stem.ways_at(slab, Square(0, 0))
    == [pose_at(0, 0, :upright), pose_at(0, 0, :flipped_around)]
  expect stem.known_poses(slab).is_empty()
  expect work_with(ell(), [pose_at(0, 0, :upright)]).known_poses(slab) == [pose_at(3, 1, :around)]
}

test "a stamp is a misfit if it's off the slab or has a cut through it" {
  slab = two_ells_slab()
  var work = work_with(ell(), [pose_at(0, 0, :upright), pose_at(3, 1, :flipped)])
  expect work.misfits(slab) == [Square(3, 1)]
  work.set_cut(slab, right_of(1, 0), true)
  expect work.misfits(slab).size == 2
}

test "stamps that share a square are both misfits" {
  work = work_with(ell_stem(), [pose_at(0, 0, :upright), pose_at(4, 0, :around)])
  expect work.misfits(slab_of(["o.*.o"])).size == 2
}

test "a gap in the cutter is a border on every stamped cookie" {
  slab = two_ells_slab()
  var work = work_with(ell_stem(), [pose_at(0, 0, :upright)])
  expect work.borders(slab).is_empty()
  work.put(Stamp.settled(pose_at(3, 1, :around)))
  expect work.borders(slab) == [below(1, 0), below(2, 0)]
  work.sketch.set(Offset(3, 0), :gap, 4)
  expect work.borders(slab) == [below(1, 0), right_of(2, 0), below(2, 0), right_of(0, 1)]
}

test "a full cutter has a border all the way around" {
  work = work_with(ell(), [pose_at(0, 0, :upright)])
  expect work.borders(two_ells_slab()) == [below(1, 0), right_of(2, 0), below(2, 0), right_of(0, 1)]
}

test "work doesn't belong on a slab that lacks its cuts, its chips or room for its cutter" {
  slab = two_ells_slab()
  work = Work { ..work_with(ell(), [pose_at(3, 1, :around)]), cuts: [below(3, 0)] }
  expect work.belongs_on(slab)
  var other = copy work
  each(
    other.cuts.push(below(3, 1)),
    other.put(Stamp.settled(pose_at(3, 0, :around))),
    other.sketch.set(Offset(1, 1), :dough, 7),
    other.sketch.set(Offset(2, 2), :gap, 7),
  )
  expect not other.belongs_on(slab)
}

// The ell's foot is below the first chip if it's upright, and off the slab if it's flipped.
fn open_ell() -> Work {
  var work = work_with(ell(), [])
  work.put(stamp_of(0, 0, [:upright, :flipped_around], []))
  work
}

test "an open stamp shows only the squares and borders that all its ways share, fit or not" {
  (work, slab) = (open_ell(), two_ells_slab())
  expect slab.squares().filter(square => not work.stamps_over(square).is_empty())
    == [Square(0, 0), Square(1, 0), Square(2, 0)]
  expect work.borders(slab) == [below(1, 0), right_of(2, 0), below(2, 0)]
}

test "an open stamp is a misfit only while none of its own ways fits" {
  slab = two_ells_slab()
  var work = open_ell()
  expect work.ways_at(slab, Square(0, 0)) == [pose_at(0, 0, :upright)]
  expect work.misfits(slab).is_empty()
  work.put(stamp_of(0, 0, [:right, :flipped_around], []))
  expect work.ways_at(slab, Square(0, 0)).is_empty() and work.misfits(slab) == [Square(0, 0)]
}

test "an open stamp blocks another with its waiting squares, but not with those of just one way" {
  slab = slab_of(["o.o.", "...."])
  var work = work_with(Cutter { squares: [Offset(0, 0), Offset(1, 0)], cherry: none }, [])
  work.put(stamp_of(0, 0, [:upright, :right], []))
  expect work.ways_at(slab, Square(2, 0)).has(pose_at(2, 0, :around))
  work.put(stamp_of(0, 0, [:upright, :right], [Square(1, 0)]))
  expect not work.ways_at(slab, Square(2, 0)).has(pose_at(2, 0, :around))
}

test "a way that puts a waiting square on a gap counts only if there's no other" {
  (slab, chip) = (two_ells_slab(), Square(0, 0))
  var work = work_with(ell_stem(), [])
  work.put(stamp_of(0, 0, [:upright, :flipped_around], [Square(0, 1)]))
  work.sketch.set(Offset(0, 1), :gap, 4)
  expect work.ways_at(slab, chip) == [pose_at(0, 0, :flipped_around)]
  work.sketch.set(Offset(0, -1), :gap, 4)
  expect work.ways_at(slab, chip).size == 2
}

test "work doesn't belong on a slab if an open stamp couldn't have been made there" {
  var work = open_ell()
  expect work.belongs_on(two_ells_slab())
  chip = Square(0, 0)
  match each(0..4) {
    0 => work.open_stamps[chip].orientations =
      each([], [:upright], [:left, :left], [:left, :upright])
    1 => work.open_stamps[chip].waiting = each([chip], [Square(0, 2)], [Square(0, 1), Square(0, 1)])
    2 => work.put(stamp_of(1, 0, [:upright, :left], []))
    else => work.stamps[chip] = :upright
  }

  expect not work.belongs_on(two_ells_slab())
}

test "the borders and the red stamps agree with the plain model" {
  set_time_limit(4m)
  on_many_trays((work, puzzle, _) => {
    slab = puzzle.slab
    expect work.borders(slab) == slab.inner_edges().filter(edge => is_border(edge, work, slab))
    for chip in slab.chips() {
      is_red = not ways_of(chip, work).is_empty()
        and ways_to_lie(shape_of(work), chip, work, slab).is_empty()
      expect work.misfits(slab).has(chip) == is_red
    }
  })
}
