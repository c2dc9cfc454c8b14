// A slow, plain solver for the tests to compare with. It knows nothing of cutters or poses: it
// tries every way to cut the slab into connected pieces, and compares the pieces' pictures.
import ./grid { Bounds, Edge, Square }
import ./puzzle { Puzzle }
import ./slab { Slab }

// Every solution, each as a list of pieces.
pub fn solutions(slab: Slab) -> List<List<List<Square>>> {
  var found = List<List<List<Square>>>()
  for size in 2..=7 {
    if size * slab.chips().size == slab.toppings.size {
      extend(slab, size, [], slab.squares(), edit found)
    }
  }

  found
}

fn extend(
  slab: Slab,
  size: Int,
  done: [List<Square>],
  left: [Square],
  edit found: List<List<List<Square>>>,
) {
  start = left.first() else return found.push(done.list())
  for piece in pieces_from(start, size, left) {
    if not is_cookie(slab, piece) { continue }
    if done.first() is some(first) and picture(slab, first) != picture(slab, piece) { continue }
    extend(slab, size, done + [piece], left.filter(square => not piece.has(square)), edit found)
  }
}

fn pieces_from(start: Square, size: Int, left: [Square]) -> Set<List<Square>> {
  var pieces = Set<List<Square>>()
  if size == 1 {
    pieces.add([start])
    return pieces
  }

  for smaller in pieces_from(start, size - 1, left) {
    for next in smaller.flat_map(square => square.neighbors()) {
      if left.has(next) and not smaller.has(next) { pieces.add(in_order(smaller + [next])) }
    }
  }

  pieces
}

pub fn in_order(squares: [Square]) -> List<Square> {
  squares.sorted_by(square => (square.y, square.x))
}

fn is_cookie(slab: Slab, piece: [Square]) -> Bool {
  piece.count(square => slab.toppings.get(square) == :chip) == 1
    and piece.count(square => slab.toppings.get(square) == :cherry) == 1
    and not slab.seams.any(seam => piece.has(seam.first) and piece.has(seam.second))
}

// The least of the piece's eight images, which is the same for any two pieces that match.
fn picture(slab: Slab, piece: [Square]) -> List<(Int, Int, Int)> {
  var image = piece.map(
    square => (square.x, square.y, Int(slab.toppings.get(square) else panic("off the slab")))
  )
  var images = List<List<(Int, Int, Int)>>()
  for step in 0..8 {
    image = image
      .map(((x, y, topping)) => if step == 4 { (-x, y, topping) } else { (-y, x, topping) })
      .sorted()
    (left, top, _) = image[0]
    images.push(image.map(((x, y, topping)) => (x - left, y - top, topping)))
  }

  images.sorted()[0]
}

// The lines that part these pieces.
pub fn lines_between(pieces: [List<Square>], slab: Slab) -> List<Edge> {
  slab.inner_edges()
    .filter(edge => not pieces.any(piece => piece.has(edge.first) and piece.has(edge.second)))
}

// Each square starts as a piece, and two become one wherever they touch without a border.
pub fn pieces_left_by(borders: [Edge], slab: Slab) -> Set<List<Square>> {
  var pieces = slab.squares().map(square => [square].list())
  for a in slab.squares() {
    for b in [Square(a.x + 1, a.y), Square(a.x, a.y + 1)] {
      if not slab.has(b) or borders.has(Edge { first: a, second: b }) { continue }
      merged = pieces.filter(piece => piece.has(a) or piece.has(b)).flatten()
      pieces.retain(piece => not piece.has(a) and not piece.has(b))
      pieces.push(in_order(merged))
    }
  }

  Set.of(pieces)
}

// Whether one, as it is or turned or flipped, is the other cut into the same cookies, toppings and
// all. This moves the first slab about until it lies on the second.
pub fn is_same_puzzle(a: Puzzle, b: Puzzle) -> Bool {
  (squares, goal) = (a.slab.squares(), Bounds.around(b.slab.squares()))
  if squares.size != b.slab.toppings.size { return false }
  var turned = copy squares
  for step in 0..8 {
    turned = turned.map(it => if step == 4 { Square(-it.x, it.y) } else { Square(-it.y, it.x) })
    bounds = Bounds.around(turned)
    moved = turned.map(it => Square(it.x - bounds.left + goal.left, it.y - bounds.top + goal.top))
    if lies_on(a, moved, b) { return true }
  }

  false
}

// `moved` has the place of each of the first slab's squares, in order.
fn lies_on(a: Puzzle, moved: [Square], b: Puzzle) -> Bool {
  squares = a.slab.squares()
  for at, square in squares {
    if a.slab.toppings.get(square) != b.slab.toppings.get(moved[at]) { return false }
  }

  for at, square in squares {
    for other in 0..at {
      are_together = a.answer.chip_of(square) == a.answer.chip_of(squares[other])
      if are_together != (b.answer.chip_of(moved[at]) == b.answer.chip_of(moved[other])) {
        return false
      }
    }
  }

  true
}
