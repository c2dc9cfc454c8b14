import ./model
import ./samples { below, first_trays, right_of, slab_of, two_ells }
import ./work { Work }

test "a cut that doesn't go all the way through leaves one piece" {
  slab = slab_of(["o*", "*o"])
  expect pieces_of(slab, [below(0, 0)]).size == 1
  expect pieces_of(slab, [below(0, 0), below(1, 0)]).size == 2
}

test "a piece is spoiled by the wrong number of squares or of cherries" {
  slab = slab_of(["o**oo*"])
  expect pieces_of(slab, [right_of(1, 0)])
      .map(piece => (piece.is_cookie(slab), piece.is_spoiled(slab)))
    == [(true, false), (false, false)]
  mixed = slab_of(["o**o.."])
  expect pieces_of(mixed, [right_of(each(1, 2), 0)]).all(piece => piece.is_spoiled(mixed))
}

test "cookies match if they're turned, but not if a topping has moved" {
  rows = [below(0, 0), below(1, 0), below(2, 0)]
  turned = slab_of(["o*.", ".*o"])
  expect all_match(pieces_of(turned, rows), turned)
  moved = slab_of(["o*.", each("o.*", "*o.")])
  expect not all_match(pieces_of(moved, rows), moved)
}

test "one odd cookie is noticed wherever it is" {
  var rows: List<Text> = ["o*.", "o*.", "o*."]
  rows[each(0..3)] = "o.*"
  slab = slab_of(rows.map(row => row[..]))
  expect not all_match(
    pieces_of(slab, slab.inner_edges().filter(edge => edge.first.y != edge.second.y)),
    slab,
  )
}

test "of all the ways to cut a small slab, just those that the plain solver allows are solutions" {
  puzzle = Puzzle.set(two_ells()) else panic("these cookies keep the rules")
  allowed = model.solutions(puzzle.slab)
  edges = puzzle.slab.inner_edges()
  var wins = 0
  for choice in 0..1 << edges.size {
    var borders = List<Edge>()
    for at, edge in edges {
      if (choice >> at) & 1 == 1 { borders.push(edge) }
    }

    pieces = pieces_of(puzzle.slab, borders)
    expect are_solution(borders, puzzle)
      == allowed.has(pieces.map(piece => model.in_order(piece.squares)))
    if are_solution(borders, puzzle) { wins += 1 }
  }

  expect wins == 1
}

// The near misses are the solution with one line changed, and each way of cutting that only the
// seams rule out.
test "on real trays, a near miss is a solution just when the plain solver says so" {
  set_time_limit(2m)
  var nicked = 0, rivals = 0
  for tray in first_trays(nibbles: 12, snacks: 8, feasts: 4, giants: 1) {
    puzzle = tray.puzzle()
    slab = puzzle.slab
    [cookies] = model.solutions(slab) else panic("a tray has one solution")
    right = model.lines_between(cookies, slab)
    expect are_solution(right, puzzle)
    for changed in slab.inner_edges() {
      borders = slab.inner_edges().filter(edge => right.has(edge) != (edge == changed))
      is_solved = model.pieces_left_by(borders, slab) == Set.of(cookies)
      expect are_solution(borders, puzzle) == is_solved
      if is_solved { nicked += 1 }
    }

    for pieces in model.solutions(Slab { ..slab, seams: [] }) {
      if pieces == cookies { continue }
      expect not are_solution(model.lines_between(pieces, slab), puzzle)
      rivals += 1
    }
  }

  expect nicked > 0 and rivals > 0
}

// The player sees the tally and the faults, so those mustn't show a finished slab that isn't one.
test "every piece counts as a cookie, and they all match, just when the slab is solved" {
  set_time_limit(2m)
  for tray in first_trays(nibbles: 40, snacks: 20, feasts: 4) {
    puzzle = tray.puzzle()
    slab = puzzle.slab
    for cookies in model.solutions(Slab { ..slab, seams: [] }) {
      borders = Work(cuts: model.lines_between(cookies, slab)).borders(slab)
      pieces = pieces_of(slab, borders)
      is_solved = are_solution(borders, puzzle)
      expect (pieces.all(piece => piece.is_cookie(slab)) and all_match(pieces, slab)) == is_solved
      expect pieces.any(piece => piece.is_spoiled(slab)) == not is_solved
    }
  }
}
