import ./model
import ./samples { below, right_of, slab_of, two_ells }

test "a cut that doesn't go all the way through leaves one piece" {
  slab = slab_of(["o*", "*o"])
  expect pieces_of(slab, [below(0, 0)]).size == 1
  expect pieces_of(slab, [below(0, 0), below(1, 0)]).size == 2
}

test "a piece is spoiled by the wrong number of squares or of cherries" {
  slab = slab_of(["o**oo*"])
  expect pieces_of(slab, [right_of(1, 0)])
      .map(piece => (piece.is_cookie(slab), piece.is_spoiled(slab)))
    == [(true, false), (false, false)]
  mixed = slab_of(["o**o.."])
  expect pieces_of(mixed, [right_of(each(1, 2), 0)]).all(piece => piece.is_spoiled(mixed))
}

test "cookies match if they're turned, but not if a topping has moved" {
  rows = [below(0, 0), below(1, 0), below(2, 0)]
  turned = slab_of(["o*.", ".*o"])
  expect all_match(pieces_of(turned, rows), turned)
  moved = slab_of(["o*.", each("o.*", "*o.")])
  expect not all_match(pieces_of(moved, rows), moved)
}

test "of all the ways to cut a small slab, just those that the plain solver allows are solutions" {
  puzzle = Puzzle.set(two_ells()) else panic("these cookies keep the rules")
  allowed = model.solutions(puzzle.slab)
  edges = puzzle.slab.inner_edges()
  var wins = 0
  for choice in 0..1 << edges.size {
    var borders = List<Edge>()
    for at, edge in edges {
      if (choice >> at) & 1 == 1 { borders.push(edge) }
    }

    pieces = pieces_of(puzzle.slab, borders)
    expect are_solution(pieces, puzzle)
      == allowed.has(pieces.map(piece => model.in_order(piece.squares)))
    if are_solution(pieces, puzzle) { wins += 1 }
  }

  expect wins == 1
}
