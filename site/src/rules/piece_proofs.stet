// What it means for borders to cut a cookie out, and the lemmas for pieces.stet. None of this is
// built.
import ./division { Division }
import ./grid { Edge, Offset, Square, are_side_by_side }
import ./pieces { Piece }
import ./pose { Pose }
import ./puzzle { Puzzle }
import ./slab { Slab }

// Whether the dough runs on from one square to the next, with no border between them.
pub spec fn are_fused(a: Square, b: Square, slab: Slab, borders: [Edge]) -> Bool {
  are_side_by_side(a, b) and slab.has(a) and slab.has(b) and not borders.has(Edge.between(a, b))
}

// Whether these squares can be lifted without bringing any others along.
pub spec fn comes_away(squares: [Square], slab: Slab, borders: [Edge]) -> Bool {
  every a in squares {
    every b: Square {
      if are_fused(a, b, slab, borders) { squares.has(b) }
    }
  }
}

// Whether none of these squares can be lifted without all the rest.
pub spec fn holds_together(squares: [Square], slab: Slab, borders: [Edge]) -> Bool {
  every lifted: List<Square> {
    if comes_away(lifted, slab, borders) {
      every a in squares {
        every b in squares { lifted.has(a) == lifted.has(b) }
      }
    }
  }
}

pub spec fn is_piece(squares: [Square], slab: Slab, borders: [Edge]) -> Bool {
  not squares.is_empty()
    and (every square in squares { slab.has(square) })
    and comes_away(squares, slab, borders)
    and holds_together(squares, slab, borders)
}

pub spec fn are_in_one_cookie(a: Square, b: Square, division: Division) -> Bool {
  division.chip_of(a) == division.chip_of(b)
}

pub spec fn no_cookies_stick(division: Division, slab: Slab, borders: [Edge]) -> Bool {
  every a in slab.squares() {
    every b in slab.squares() {
      if are_fused(a, b, slab, borders) { are_in_one_cookie(a, b, division) }
    }
  }
}

pub spec fn no_cookie_breaks(division: Division, slab: Slab, borders: [Edge]) -> Bool {
  every lifted: List<Square> {
    if comes_away(lifted, slab, borders) {
      every a in slab.squares() {
        every b in slab.squares() {
          if are_in_one_cookie(a, b, division) { lifted.has(a) == lifted.has(b) }
        }
      }
    }
  }
}

// Whether the borders part the slab into just these cookies. A nick in one does no harm.
pub spec fn cuts_out(division: Division, slab: Slab, borders: [Edge]) -> Bool {
  no_cookies_stick(division, slab, borders) and no_cookie_breaks(division, slab, borders)
}

pub spec fn are_owned_by(squares: [Square], chip: Square, division: Division) -> Bool {
  every square in squares { division.chip_of(square) == chip }
}

// Whether these squares all belong to one chip, which is among them.
pub spec fn has_one_owner(squares: [Square], division: Division) -> Bool {
  any chip in squares { are_owned_by(squares, chip, division) }
}

// Part of a piece, which goes on only from `waiting` squares and the `current` one.
pub spec fn is_spreading(
  squares: [Square],
  waiting: [Square],
  current: Square?,
  slab: Slab,
  borders: [Edge],
) -> Bool {
  holds_together(squares, slab, borders)
    and (every a in waiting { squares.has(a) })
    and (every a in squares { slab.has(a) })
    and every a in squares {
      current == a or waiting.has(a) or every b: Square {
        if are_fused(a, b, slab, borders) { squares.has(b) }
      }
    }
}

pub proof fn a_fused_square_is_held(
  squares: [Square],
  held: Square,
  next: Square,
  slab: Slab,
  borders: [Edge],
) {
  require holds_together(squares, slab, borders)
    and squares.has(held)
    and are_fused(held, next, slab, borders)
  claim holds_together(squares + [next], slab, borders)
}

pub proof fn a_square_has_one_cookie(
  division: Division,
  slab: Slab,
  a: Pose,
  b: Pose,
  square: Square,
) {
  require division.divides(slab) and division.poses.has(a) and division.poses.has(b)
  require division.cutter.covers(a, square) and division.cutter.covers(b, square)
  claim a == b

  prove a.place(a.offset_of(square)) == square
}

proof fn a_chip_is_in_its_own_cookie(division: Division, slab: Slab, square: Square) {
  require division.divides(slab) and slab.has(square)
  claim division.chip_of(square) is some(chip) and slab.has(chip) and division.chip_of(chip) == chip

  prove slab.squares().has(square)

  if division.poses.first_where(pose => division.cutter.covers(pose, square)) is some(owner) {
    prove slab.squares().has(owner.chip)
    if division.poses.first_where(pose => division.cutter.covers(pose, owner.chip)) is some(other) {
      a_square_has_one_cookie(division, slab, owner, other, owner.chip)
    }
  }
}

proof fn a_cookie_is_lifted_whole(
  lifted: List<Square>,
  a: Square,
  b: Square,
  division: Division,
  slab: Slab,
  borders: [Edge],
) {
  require no_cookie_breaks(division, slab, borders) and comes_away(lifted, slab, borders)
  require slab.squares().has(a) and slab.squares().has(b) and are_in_one_cookie(a, b, division)
  claim lifted.has(a) == lifted.has(b)
}

pub proof fn each_piece_is_a_cookie(
  piece: List<Square>,
  division: Division,
  slab: Slab,
  borders: [Edge],
) {
  require division.divides(slab)
    and cuts_out(division, slab, borders)
    and is_piece(piece, slab, borders)
  require piece.size <= Size.max_items()
  claim has_one_owner(piece, division)

  a_chip_is_in_its_own_cookie(division, slab, piece[0])
  if division.chip_of(piece[0]) is some(chip) {
    prove piece.has(chip) by {
      a_cookie_is_lifted_whole(piece, piece[0], chip, division, slab, borders)
    }

    cookie = slab.squares().filter(square => division.chip_of(square) == chip)
    prove every a in cookie {
      every b: Square {
        if are_fused(a, b, slab, borders) { cookie.has(b) }
      }
    } by {
      prove slab.squares().has(a) and slab.squares().has(b)
      prove are_in_one_cookie(a, b, division)
    }

    prove cookie.has(chip)
    prove every square in piece { cookie.has(square) }
    prove are_owned_by(piece, chip, division)
  }
}

pub proof fn owned_pieces_are_the_cookies(
  pieces: [Piece],
  answer: Division,
  slab: Slab,
  borders: [Edge],
) {
  require every piece in pieces {
    is_piece(piece.squares, slab, borders) and has_one_owner(piece.squares, answer)
  }

  require every square in slab.squares() {
    any piece in pieces { piece.squares.has(square) }
  }

  claim cuts_out(answer, slab, borders)

  prove every square in slab.squares() {
    any piece in pieces {
      piece.squares.has(square) and has_one_owner(piece.squares, answer)
    }
  }

  prove every piece in pieces {
    every a in piece.squares {
      every b in slab.squares() {
        if are_fused(a, b, slab, borders) { answer.chip_of(a) == answer.chip_of(b) }
      }
    }
  }

  prove no_cookies_stick(answer, slab, borders)
  prove every lifted: List<Square> {
    if comes_away(lifted, slab, borders) {
      every square in slab.squares() {
        answer.chip_of(square) is some(chip) and lifted.has(chip) == lifted.has(square)
      }
    }
  }

  prove no_cookie_breaks(answer, slab, borders)
}

pub proof fn every_solution_is_cut_out_alike(division: Division, puzzle: Puzzle, borders: [Edge]) {
  require division.divides(puzzle.slab) and cuts_out(division, puzzle.slab, borders)
  claim cuts_out(puzzle.answer, puzzle.slab, borders)

  // This is where it matters that a puzzle has only one solution.
  prove every square in puzzle.slab.squares() {
    division.chip_of(square) == puzzle.answer.chip_of(square)
  }
}

// So every tray can be solved: `cuts_out` asks for no more than cutting around each cookie.
pub proof fn cutting_around_the_cookies_is_enough(division: Division, slab: Slab, borders: [Edge]) {
  require division.divides(slab) and are_just_between_cookies(borders, division, slab)
  claim cuts_out(division, slab, borders)

  prove every lifted: List<Square> {
    if comes_away(lifted, slab, borders) {
      every square in slab.squares() {
        division.chip_of(square) is some(chip) and lifted.has(chip) == lifted.has(square)
      }
    }
  } by {
    prove every square in slab.squares() {
      division.chip_of(square) is some(chip) and lifted.has(chip) == lifted.has(square)
    } by {
      if division.poses.first_where(pose => division.cutter.covers(pose, square)) is some(pose)
          and division.cutter.squares.find(pose.offset_of(square)) is some(at) {
        a_square_comes_with_its_chip(lifted, pose, at, division, slab, borders)
      }
    }
  }

  prove no_cookies_stick(division, slab, borders)
  prove no_cookie_breaks(division, slab, borders)
}

spec fn are_just_between_cookies(borders: [Edge], division: Division, slab: Slab) -> Bool {
  every a in slab.squares() {
    every b in slab.squares() {
      if are_side_by_side(a, b) {
        borders.has(Edge.between(a, b)) != are_in_one_cookie(a, b, division)
      }
    }
  }
}

proof fn a_square_comes_with_its_chip(
  lifted: [Square],
  pose: Pose,
  at: Int,
  division: Division,
  slab: Slab,
  borders: [Edge],
) {
  require division.divides(slab) and are_just_between_cookies(borders, division, slab)
  require comes_away(lifted, slab, borders) and division.poses.has(pose)
  require 0 <= at < division.cutter.squares.size
  claim lifted.has(pose.place(division.cutter.squares[at])) == lifted.has(pose.chip)
  decreases at

  if at == 0 { return }
  squares = division.cutter.squares
  prove every earlier in 0..at {
    if squares[earlier].touches(squares[at]) {
      lifted.has(pose.place(squares[at])) == lifted.has(pose.chip)
    }
  } by {
    a_square_comes_with_its_chip(lifted, pose, earlier, division, slab, borders)
    (a, b) = (pose.place(squares[earlier]), pose.place(squares[at]))
    a_placed_square_has_its_chip(division, slab, pose, squares[earlier])
    a_placed_square_has_its_chip(division, slab, pose, squares[at])
    prove are_side_by_side(a, b)
    prove are_in_one_cookie(a, b, division)
    prove are_fused(a, b, slab, borders) and are_fused(b, a, slab, borders)
  }
}

proof fn a_placed_square_has_its_chip(division: Division, slab: Slab, pose: Pose, offset: Offset) {
  require division.divides(slab)
    and division.poses.has(pose)
    and division.cutter.squares.has(offset)
  claim slab.squares().has(pose.place(offset)) and division.chip_of(pose.place(offset)) == pose.chip

  square = pose.place(offset)
  prove slab.squares().has(square)
  if division.poses.first_where(other => division.cutter.covers(other, square)) is some(owner) {
    a_square_has_one_cookie(division, slab, pose, owner, square)
  }
}
