import random
import ./careful { careful_work, on_many_trays }
import ./copying { copy_cookie }
import ./cutter { Cutter }
import ./grid { Offset }
import ./samples {
  below, ell, ell_stem, first_trays, pose_at, slab_of, stamp_of, two_ells_slab, work_with,
}
import ./refusal { Refusal }
import ./stamp_model { Outcome, model_icing, picture_of }

test "icing one cookie ices every stamped cookie, each in its own orientation" {
  var work = work_with(ell_stem(), [pose_at(0, 0, :upright), pose_at(3, 1, :around)])
  ice(edit work, two_ells_slab(), Square(3, 1), [Square(3, 0)])
  expect work.sketch.cutter == ell()
  expect work.stamps_over(Square(0, 1)).map(stamp => stamp.ways)
    == [[pose_at(0, 0, :upright)].list()]
}

test "icing from a bare chip turns the cutter to follow" {
  domino = Cutter { squares: [Offset(0, 0), Offset(1, 0)], cherry: Offset(1, 0) }
  var work = work_with(domino, [])
  ice(edit work, slab_of(["o*", "*."]), Square(0, 0), [Square(0, 1)])
  expect work.sketch.cutter == domino
  expect work.all_stamps() == [stamp_of(0, 0, [:right, :flipped_left], [])]
}

test "a cookie with no room beside its waiting icing isn't said to have a full cutter" {
  slab = slab_of([".....", "..o..", "....o"])
  var work = work_with(Cutter { squares: [Offset(0, 0), Offset(1, 0)], cherry: none }, [])
  work.put(stamp_of(2, 1, [:upright, :around], []))
  work.put(Stamp.settled(pose_at(4, 2, :left)))
  corners = [Square(1, 0), Square(3, 0), Square(1, 2), Square(3, 2), Square(2, 0)]
  ice(edit work, slab, Square(2, 1), corners)
  expect work.sketch.size() == 2 and work.waiting_on(Square(2, 1)) == corners
  expect ice(edit work, slab, Square(2, 1), [Square(2, 2)]) fails Refusal.no_room
}

test "icing the last square from a bare chip keeps the other stamps fitting" {
  slab = two_ells_slab()
  var work = work_with(ell_stem(), [pose_at(0, 0, each(:upright, :flipped_around))])
  ice(edit work, slab, Square(3, 1), [Square(3, 0)])
  expect work.has_whole_cutter(slab) and work.misfits(slab).is_empty()
}

test "icing is refused where a cookie can't go" {
  slab = Slab { ..slab_of(["o.*.", ".o*.", "...."]), seams: [below(0, 0)] }
  var work = work_with(ell_stem(), [pose_at(0, 0, :upright)])
  chip = Square(0, 0)
  expect ice(edit work, slab, chip, [Square(-1, 0)]) fails Refusal.off_slab
  expect ice(edit work, slab, chip, [Square(0, 1)]) fails Refusal.border
  expect ice(edit work, slab, chip, [Square(1, 1)]) fails Refusal.second_chip
  expect ice(edit work, slab, chip, [Square(2, 1)]) fails Refusal.second_cherry
  expect ice(edit work, slab, Square(1, 1), []) fails Refusal.no_fit
}

// The cookie's true way keeps every mark, so there's never a need to overrule one.
test "icing any of a bare chip's own squares keeps all the marks of careful work" {
  set_time_limit(2m)
  for tray in first_trays(nibbles: 12, snacks: 8, feasts: 4) {
    puzzle = tray.puzzle()
    slab = puzzle.slab
    var rng = random.new(tray.number)
    for _ in 0..10 {
      work = careful_work(puzzle, edit rng)
      marked = work.sketch.cutter.squares + work.sketch.gaps
      for pose in puzzle.answer.poses.filter(it => not work.is_settled(it.chip)) {
        squares = puzzle.answer.cutter.cookie(pose)[..1 + rng.below(tray.serving.squares)].list()
        var iced = copy work
        if squares.size == tray.serving.squares and rng.chance(0.5) {
          copy_cookie(edit iced, slab, pose.chip, squares)
        } else {
          ice(edit iced, slab, pose.chip, squares)
        }

        expect marked.all(offset => iced.sketch.mark_at(offset) == work.sketch.mark_at(offset))
        expect squares.all(square => iced.stamps_over(square).any(it => it.chip == pose.chip))
      }
    }
  }
}

test "icing a chip that isn't settled does what the model does" {
  set_time_limit(4m)
  var seen = Map<Outcome, Int>()
  on_many_trays((work, puzzle, rng) => {
    slab = puzzle.slab
    for pose in puzzle.answer.poses.filter(it => not work.is_settled(it.chip)) {
      var squares = puzzle.answer.cutter.cookie(pose)[..1 + rng.below(slab.cookie_size())].list()
      if rng.chance(0.3) {
        squares.push(squares[rng.below(squares.size)].neighbors()[rng.below(4)])
      }

      (outcome, expected) = model_icing(work, slab, pose.chip, squares)
      seen.get_or_insert(outcome, 0) += 1
      var iced = copy work
      ice(edit iced, slab, pose.chip, squares) catch _ {
        expect outcome == :refused
        continue
      }

      expect outcome != :refused and picture_of(iced, slab) == expected
    }
  })

  expect Outcome.all.all(outcome => (seen.get(outcome) else 0) >= 50)
}
