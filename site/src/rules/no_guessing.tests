// A player who ices only true squares is never refused or led astray, on the trays that players
// get.
import random { Rng }
import ./careful { careful_work, cut_around, has_no_mistake, open_work }
import ./copying
import ./grid { Square }
import ./hints { hint_for }
import ./icing
import ./moves { play }
import ./pieces { are_solution }
import ./puzzle { Puzzle }
import ./samples { first_trays, rng_for }
import ./settling
import ./stamp_model { shape_of, shown_on, waiting_on }
import ./tray { Serving, Tray }
import ./work { Work }

fn expect_all_is_well(work: Work, puzzle: Puzzle) {
  slab = puzzle.slab
  expect has_no_mistake(work, puzzle) and work.belongs_on(slab) and work.misfits(slab).is_empty()
  expect work.borders(slab).all(edge => puzzle.answer.separates(edge))
}

// Ices the squares, and expects every stamp to go on showing all that it did.
fn ice_truly(edit work: Work, puzzle: Puzzle, chip: Square, squares: [Square]) {
  (before, slab) = (copy work, puzzle.slab)
  play(edit work, slab, it => icing.ice(edit it, slab, chip, squares))
  expect_all_is_well(work, puzzle)
  expect squares.all(square => shown_on(chip, shape_of(work), work).has(square))
  for other in slab.chips() {
    shown = shown_on(other, shape_of(work), work)
    expect shown_on(other, shape_of(before), before).all(square => shown.has(square))
    if shown.size == slab.cookie_size() and not waiting_on(other, work).is_empty() {
      expect waiting_on(other, work) == waiting_on(other, before)
      expect work.sketch == before.sketch
    }
  }
}

test "on each of the first 120 trays, joining chips to cherries and icing the rest solves it" {
  set_time_limit(4m)
  serving = Serving.all[each(0..4)]
  for number in 1..=30 {
    puzzle = Tray { serving, number }.puzzle()
    (cutter, poses) = (puzzle.answer.cutter, puzzle.answer.poses)
    cherry = cutter.squares.find(cutter.cherry else panic("it has one")) else panic("it's a square")
    var work = Work()
    for count in [cherry + 1, serving.squares] {
      for pose in poses {
        ice_truly(edit work, puzzle, pose.chip, cutter.cookie(pose)[..count])
      }
    }

    expect are_solution(work.borders(puzzle.slab), puzzle)
  }
}

type Aid = stamp_others | copy_borders | hint | cut_out_and_copy

fn use_aid(edit work: Work, puzzle: Puzzle, edit rng: Rng) {
  (slab, answer) = (puzzle.slab, puzzle.answer)
  pose = answer.poses[rng.below(answer.poses.size)]
  aid = Aid.all[rng.below(4)]
  play(edit work, slab, it => match aid {
    :stamp_others => expect settling.stamp_known(edit it, slab) is not (:has_misfit | :stranded(_))
    :copy_borders => copying.copy_borders(edit it, slab, pose.chip)
    :hint => if hint_for(it, puzzle) is some(hint) { hint.step.apply(edit it, slab) }
    :cut_out_and_copy => {
      cut_around(answer.cutter.cookie(pose), edit it, slab)
      copying.copy_cookie(edit it, slab, pose.chip, answer.cutter.cookie(pose))
    }
  })

  expect_all_is_well(work, puzzle)
}

test "true squares can be iced in any order, and no aid in between makes a mistake" {
  set_time_limit(4m)
  serving = Serving.all[each(0..4)]
  var waited = 0
  for tray in first_trays(nibbles: 30, snacks: 20, feasts: 8, giants: 4) {
    if tray.serving != serving { continue }
    puzzle = tray.puzzle()
    var rng = rng_for(tray)
    for round in 0..12 {
      var work = match round % 4 {
        0 | 1 => Work()
        2 => careful_work(puzzle, edit rng)
        else => open_work(puzzle, edit rng)
      }

      var squares = puzzle.slab.squares()
      rng.shuffle(edit squares)
      for square in squares {
        chip = puzzle.answer.chip_of(square) else panic("it's in a cookie")
        ice_truly(edit work, puzzle, chip, [square])
        if waiting_on(chip, work).has(square) { waited += 1 }
        if round >= 4 and rng.chance(0.3) { use_aid(edit work, puzzle, edit rng) }
      }

      expect are_solution(work.borders(puzzle.slab), puzzle)
    }
  }

  expect waited >= 50
}
