// The pieces that the player's borders cut the slab into, and whether they're right.
import ./cutter { Cutter }
import ./grid { Edge, Square }
import ./pose { Pose }
import ./puzzle { Puzzle }
import ./slab { Slab, Topping }

pub data Piece { squares: List<Square> }

pub fn pieces_of(slab: Slab, borders: [Edge]) -> List<Piece> {
  walls = Set.of(borders)
  var pieces = List<Piece>()
  for square in slab.squares() {
    if not pieces.any(piece => piece.squares.has(square)) {
      pieces.push(piece_around(square, slab, walls))
    }
  }

  pieces
}

fn piece_around(start: Square, slab: Slab, walls: Set<Edge>) -> Piece {
  var squares = [start].list(), unvisited = [start].list()
  while unvisited.pop() is some(square) {
    for next in square.neighbors() {
      if slab.has(next) and not walls.has(Edge.between(square, next)) and not squares.has(next) {
        squares.push(next)
        unvisited.push(next)
      }
    }
  }

  Piece { squares }
}

pub fn Piece.topped_with(self, topping: Topping, slab: Slab) -> List<Square> {
  @squares.filter(square => slab.toppings.get(square) == topping)
}

// Whether counting alone shows that it can't be cut into whole cookies.
pub fn Piece.is_spoiled(self, slab: Slab) -> Bool {
  chips = @topped_with(:chip, slab).size
  @topped_with(:cherry, slab).size != chips or @squares.size != chips * slab.cookie_size()
}

// Whether it has a cookie's size and toppings, whatever its shape.
pub fn Piece.is_cookie(self, slab: Slab) -> Bool {
  @squares.size == slab.cookie_size() and not @is_spoiled(slab)
}

// The cutters that would make this cookie, one for each way of holding it.
fn Piece.cutters(self, slab: Slab) -> List<Cutter> {
  (chip, cherry) = (@topped_with(:chip, slab)[0], @topped_with(:cherry, slab)[0])
  Pose.all_at(chip).map(pose => {
    squares =
      @squares.map(square => pose.offset_of(square)).sorted_by(offset => (offset.y, offset.x))
    Cutter { squares, cherry: pose.offset_of(cherry) }
  })
}

pub fn all_match(cookies: [Piece], slab: Slab) -> Bool {
  cutters = (cookies.first() else return true).cutters(slab)
  cookies.all(cookie => cutters.has(cookie.cutters(slab)[0]))
}

// A puzzle has one solution, so the pieces keep the rules just when they're the answer's cookies.
pub fn are_solution(pieces: [Piece], puzzle: Puzzle) -> Bool {
  cookies = puzzle.answer.poses.map(pose => Set.of(puzzle.answer.cutter.cookie(pose)))
  pieces.size == cookies.size and pieces.all(piece => cookies.has(Set.of(piece.squares)))
}
