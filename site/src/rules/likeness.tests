import ./grid { Offset, Square }
import ./model
import ./pose { Pose }
import ./samples { two_ells }
import ./tray { Serving, Tray }

fn are_alike(serving: Serving, first: Int, second: Int) -> Bool {
  likeness_of(Tray { serving, number: first }.cookies())
    == likeness_of(Tray { serving, number: second }.cookies())
}

test "a tray is the same puzzle as its copy, or as its turned or mirrored image" {
  expect are_alike(:giant, 32, 81) and are_alike(:nibble, 4, 5) and are_alike(:snack, 8, 43)
}

test "sharing a cutter isn't enough, and nor is sharing a slab that's cut another way" {
  cutters = [3, 4].map(number => Tray { serving: :nibble, number }.cookies().cutter)
  expect likeness_of_cutter(cutters[0]) == likeness_of_cutter(cutters[1])
  expect not are_alike(:nibble, 3, 4) and not are_alike(:snack, 6, 12)
}

test "the same cookies with the cherry on another square are another puzzle" {
  var other = two_ells()
  other.cutter.cherry = Offset(1, 0)
  expect likeness_of(other) != likeness_of(two_ells())
}

test "a likeness doesn't depend on where the slab lies, how the cutter is held, or any order" {
  cookies = Tray { serving: :snack, number: 3 }.cookies()
  (turn, hold) = (Orientation.all[each(0..8)], Orientation.all[each(0..8)])
  (slab_move, held) =
    (Pose { chip: Square(-7, 3), orientation: turn }, Pose { ..at_rest, orientation: hold })
  var moved = Division {
    cutter: Cutter {
      squares: cookies.cutter.cookie(at_rest).reversed().map(square => held.offset_of(square)),
      cherry: cookies.cutter.cherry.map(cherry => held.offset_of(at_rest.place(cherry))),
    },
    poses: [],
  }

  for pose in reverse cookies.poses {
    chip = slab_move.place(at_rest.offset_of(pose.chip))
    turned = Pose { chip, orientation: turn }.after(pose.orientation)
    moved.poses.push(turned.after(hold))
  }

  expect likeness_of(moved) == likeness_of(cookies)
  expect likeness_of_cutter(moved.cutter) == likeness_of_cutter(cookies.cutter)
}

test "likenesses agree with a plain model on every pair of the first hundred trays" {
  set_time_limit(4m)
  (serving, expected) = each((Serving.nibble, 32), (:snack, 15), (:feast, 3), (:giant, 1))
  puzzles = List.filled_by(100, at => Tray { serving, number: at + 1 }.puzzle())
  likenesses = puzzles.map(puzzle => likeness_of(puzzle.answer))
  var repeating = Set<Int>()
  for later, puzzle in puzzles {
    for earlier in 0..later {
      is_same = model.is_same_puzzle(puzzles[earlier], puzzle)
      expect is_same == (likenesses[earlier] == likenesses[later])
      if is_same { repeating.add(later) }
    }
  }

  expect repeating.size == expected
}
