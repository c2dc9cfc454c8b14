import ./model
import ./samples { slab_of }
import ./slab { Slab }

test "the plain solver finds just the setter's answer, and needs every seam" {
  set_time_limit(4m)
  for (serving, count) in [(Serving.nibble, 30), (:snack, 15), (:feast, 4), (:giant, 2)] {
    for number in 1..=count {
      puzzle = Tray { serving, number }.puzzle()
      cookies = puzzle.answer.poses.map(pose => model.in_order(puzzle.answer.cutter.cookie(pose)))
      expect model.solutions(puzzle.slab).map(pieces => Set.of(pieces)) == [Set.of(cookies)]
      for seam in puzzle.slab.seams {
        others = puzzle.slab.seams.filter(other => other != seam)
        expect model.solutions(Slab { ..puzzle.slab, seams: others }).size > 1
      }
    }
  }
}

test "a tray has as many cookies and squares as its serving says" {
  serving = Serving.all[each(0..4)]
  slab = Tray { serving, number: each(7, Int.max_value()) }.puzzle().slab
  expect slab.chips().size == serving.cookies
  expect slab.squares().size == serving.cookies * serving.squares
}

test "a tray's number always gives the same slab, since links and saved games rely on it" {
  expect Tray { serving: :nibble, number: 1 }.puzzle().slab
    == slab_of([" .o*.", "..*o..", ".o**o."])
}
