// The pieces that the player's borders cut the slab into, and whether they're right.
import ./cutter { Cutter }
import ./division { Division }
import ./grid { Edge, Square }
import ./piece_proofs { are_fused, cuts_out, has_one_owner, is_piece, is_spreading }
import ./pose { Pose }
import ./puzzle { Puzzle }
import ./slab { Slab, Topping }

pub data Piece { squares: List<Square> }

pub fn pieces_of(slab: Slab, borders: [Edge]) -> List<Piece> {
  claim every piece in result { is_piece(piece.squares, slab, borders) }
  claim every square in slab.squares() {
    any piece in result { piece.squares.has(square) }
  }

  walls = Set.of(borders)
  var pieces = List<Piece>()
  for square in slab.squares() {
    if not pieces.any(piece => piece.squares.has(square)) {
      pieces.push(piece_around(square, slab, walls, proof_only(borders)))
    }
  }

  pieces
}

fn piece_around(
  start: Square,
  slab: Slab,
  walls: Set<Edge>,
  borders: ProofOnly<List<Edge>>,
) -> Piece {
  proved require slab.has(start) and every edge: Edge { walls.has(edge) == borders.has(edge) }
  claim result.squares.has(start) and is_piece(result.squares, slab, borders)

  var squares = [start].list(), unvisited = [start].list()
  while unvisited.pop() is some(square) {
    invariant squares.has(start) and is_spreading(squares, unvisited, none, slab, borders)

    for at, next in square.neighbors() {
      invariant squares.has(start) and squares.has(square)
      invariant is_spreading(squares, unvisited, square, slab, borders)
      invariant every b in square.neighbors()[..at] {
        if are_fused(square, b, slab, borders) { squares.has(b) }
      }

      if slab.has(next) and not walls.has(Edge.between(square, next)) and not squares.has(next) {
        proof piece_proofs.a_fused_square_is_held(squares, square, next, slab, borders)
        squares.push(next)
        unvisited.push(next)
      }
    }
  }

  Piece { squares }
}

pub fn Piece.topped_with(self, topping: Topping, slab: Slab) -> List<Square> {
  @squares.filter(square => slab.toppings.get(square) == topping)
}

// What shows at a glance that a piece can't be cut into whole cookies.
pub type Flaw = wrong_count | seam_inside

pub fn Piece.flaw(self, slab: Slab) -> Flaw? {
  chips = @topped_with(:chip, slab).size
  if @topped_with(:cherry, slab).size != chips or @squares.size != chips * slab.cookie_size() {
    return :wrong_count
  }

  // The dough can hold together around the end of a seam.
  has_seam = slab.seams.any(seam => @squares.has(seam.first) and @squares.has(seam.second))
  if chips == 1 and has_seam { :seam_inside } else { none }
}

pub fn Piece.is_spoiled(self, slab: Slab) -> Bool { @flaw(slab) is not none }

// Whether it has a cookie's size and toppings, and no seam inside it, whatever its shape.
pub fn Piece.is_cookie(self, slab: Slab) -> Bool {
  @squares.size == slab.cookie_size() and not @is_spoiled(slab)
}

// The cutters that would make this cookie, one for each way of holding it.
fn Piece.cutters(self, slab: Slab) -> List<Cutter> {
  (chip, cherry) = (@topped_with(:chip, slab)[0], @topped_with(:cherry, slab)[0])
  Pose.all_at(chip).map(pose => {
    squares =
      @squares.map(square => pose.offset_of(square)).sorted_by(offset => (offset.y, offset.x))
    Cutter { squares, cherry: pose.offset_of(cherry) }
  })
}

pub fn all_match(cookies: [Piece], slab: Slab) -> Bool {
  cutters = (cookies.first() else return true).cutters(slab)
  cookies.all(cookie => cutters.has(cookie.cutters(slab)[0]))
}

// Whether the borders cut the slab into cookies that keep the rules. A puzzle has one solution, so
// it's enough to compare the pieces with the answer's cookies.
pub fn are_solution(borders: [Edge], puzzle: Puzzle) -> Bool {
  claim if result { cuts_out(puzzle.answer, puzzle.slab, borders) }
  claim every division: Division {
    if division.divides(puzzle.slab) and cuts_out(division, puzzle.slab, borders) { result }
  }

  (slab, answer) = (puzzle.slab, puzzle.answer)
  pieces = pieces_of(slab, borders)
  if pieces.first_where(piece => not piece.is_cookie_of(answer)) is some(wrong) {
    prove every division: Division {
      if division.divides(slab) and cuts_out(division, slab, borders) { wrong.is_cookie_of(answer) }
    } by {
      piece_proofs.every_solution_is_cut_out_alike(division, puzzle, borders)
      piece_proofs.each_piece_is_a_cookie(wrong.squares, answer, slab, borders)
    }

    return false
  }

  proof piece_proofs.owned_pieces_are_the_cookies(pieces, answer, slab, borders)
  true
}

fn Piece.is_cookie_of(self, division: Division) -> Bool {
  claim result == has_one_owner(@squares, division)

  chip = division.chip_of(@squares.first() else return false) else return false
  @squares.has(chip) and @squares.all(square => division.chip_of(square) == chip)
}
