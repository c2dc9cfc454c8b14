import ./model
import ./samples { ell, pose_at, two_ells }

test "a slab that another cutter would fit gets the seams that it needs, and no more" {
  puzzle = Puzzle.set(two_ells()) else panic("these cookies keep the rules")
  expect not puzzle.slab.seams.is_empty()
  expect model.solutions(puzzle.slab).size == 1
  for seam in puzzle.slab.seams {
    others = puzzle.slab.seams.filter(other => other != seam)
    expect model.solutions(Slab { ..puzzle.slab, seams: others }).size > 1
  }
}

test "a slab that has only one solution gets no seams" {
  in_a_row = Division { cutter: ell(), poses: [pose_at(0, 0, :upright), pose_at(3, 0, :upright)] }
  puzzle = Puzzle.set(in_a_row) else panic("these cookies keep the rules")
  expect puzzle.slab.seams.is_empty()
  expect (puzzle.slab.chips().size, puzzle.slab.cookie_size()) == (2, 4)
}

test "cookies that overlap make no puzzle" {
  poses = [pose_at(0, 0, :upright), pose_at(0, 2, :flipped_around)]
  expect Puzzle.set(Division { cutter: ell(), poses: poses.list() }) is none
}
