import random
import ./careful { careful_work, has_no_mistake, on_many_trays }
import ./cutter { Cutter }
import ./samples {
  below, ell, ell_stem, first_trays, pose_at, right_of, stamp_of, two_ells_slab, work_with,
}
import ./sketch { Mark }
import ./stamp_model { picture_of, waiting_on, ways_of }

test "a cut beside one cookie can be copied onto the others" {
  slab = two_ells_slab()
  var work = work_with(ell_stem(), [pose_at(0, 0, :upright), pose_at(3, 1, :around)])
  work.set_cut(slab, right_of(0, 1), true)
  expect not work.borders(slab).has(right_of(2, 0))
  copy_borders(edit work, slab, Square(3, 1))
  expect work.borders(slab).has(right_of(2, 0))
  expect work.sketch.frontier(4) == [Offset(0, 1)]
}

test "copying a cookie that has been cut out finishes the cutter" {
  var work = work_with(ell_stem(), [pose_at(3, 1, :around)])
  work.cuts = [below(1, 0), right_of(2, 0), below(2, 0), right_of(0, 1)]
  copy_borders(edit work, two_ells_slab(), Square(3, 1))
  expect work.sketch.cutter == ell()
}

test "a waiting square isn't taken for a border, and joins if the choice has come to be free" {
  (slab, chip) = (two_ells_slab(), Square(0, 0))
  var work = work_with(Cutter { squares: [Offset(0, 0), Offset(2, 0)], cherry: Offset(2, 0) }, [])
  work.put(stamp_of(0, 0, [:upright, :flipped_around], [Square(0, 1)]))
  is_free = each(false, true)
  if not is_free { work.put(Stamp.settled(pose_at(3, 1, :around))) }
  copy_borders(edit work, slab, chip)
  expect work.sketch.mark_at(Offset(-1, 0)) == :gap
  expect work.sketch.mark_at(Offset(0, 1)) == if is_free { some(Mark.dough) } else { none }
  expect work.is_settled(chip) == is_free
}

test "copying borders, or icing a stamp's own squares, never puts a mistake in careful work" {
  set_time_limit(2m)
  var gained = 0, finished = 0
  for tray in first_trays(nibbles: 12, snacks: 8, feasts: 4) {
    puzzle = tray.puzzle()
    slab = puzzle.slab
    var rng = random.new(tray.number)
    for _ in 0..10 {
      work = careful_work(puzzle, edit rng)
      expect work.borders(slab).all(edge => puzzle.answer.separates(edge))
      for pose in work.settled_poses() {
        var copied = copy work
        copy_borders(edit copied, slab, pose.chip)
        expect has_no_mistake(copied, puzzle) and copied.settled_poses() == work.settled_poses()
        expect work.borders(slab).all(edge => copied.borders(slab).has(edge))
        gained += copied.sketch.gaps.size - work.sketch.gaps.size
        if copied.sketch.size() > work.sketch.size() { finished += 1 }

        var iced = copy work
        cookie = slab.squares().filter(square => puzzle.answer.chip_of(square) == pose.chip)
        ice(edit iced, slab, pose.chip, cookie)
        expect has_no_mistake(iced, puzzle) and iced.has_whole_cutter(slab)
      }
    }
  }

  expect gained > 0 and finished > 0
}

// The gaps that a settled stamp would copy, unless it's refused or its cookie is cut out.
fn gaps_if_settled(way: Pose, work: Work, slab: Slab) -> Set<Offset>? {
  var settled = copy work
  settled.put(Stamp.settled(way))
  if cut_out_around(settled, slab, way.chip) is not none { return none }
  copy_borders(edit settled, slab, way.chip) catch _ { return none }
  Set.of(settled.sketch.gaps)
}

test "an open stamp copies the borders that each of its ways would, or a free choice's first" {
  set_time_limit(4m)
  var seen = Map<Bool, Int>()
  on_many_trays((work, puzzle, _) => {
    slab = puzzle.slab
    for chip in work.open_chips().filter(it => waiting_on(it, work).is_empty()) {
      ways = ways_of(chip, work)
      gaps = ways.filter_map(way => gaps_if_settled(way, work, slab))
      if gaps.size < ways.size or not work.misfits(slab).is_empty() { continue }
      is_free = picture_of(work, slab).is_free(ways)
      seen.get_or_insert(is_free, 0) += 1
      var copied = copy work
      copy_borders(edit copied, slab, chip)
      expected = gaps[0].keys().filter(gap => is_free or gaps.all(it => it.has(gap)))
      expect Set.of(copied.sketch.gaps) == Set.of(expected)
      expect ways_of(chip, copied)
        == ways.filter(way => not is_free or gaps_if_settled(way, work, slab) == gaps[0])
    }
  })

  expect seen.size == 2
}
