// Turns squares and edges into SVG paths. In every drawing a square is one unit wide, and is
// centered on its own coordinates.
import ../rules/grid { Direction, Edge, Square }

pub data Point { x: F64, y: F64 }

pub fn Point.at(square: Square) -> Point { Point { x: F64(square.x), y: F64(square.y) } }

pub fn Point.square(self) -> Square { Square(nearest_int(@x), nearest_int(@y)) }

fn nearest_int(number: F64) -> Int {
  number.round().to_int() else panic("a point is on the screen")
}

pub fn Point.distance_to(self, other: Point) -> F64 { (@x - other.x).hypot(@y - other.y) }

// How far it is from the center of its square.
pub fn Point.off_center(self) -> F64 { @distance_to(Point.at(@square())) }

pub fn Point.moved(self, direction: Direction, distance: F64) -> Point {
  Point { x: @x + F64(direction.x) * distance, y: @y + F64(direction.y) * distance }
}

fn Point.halfway_to(self, other: Point) -> Point {
  Point { x: (@x + other.x) / 2.0, y: (@y + other.y) / 2.0 }
}

// The same point always moves the same way, so an outline holds still when it's drawn again.
fn Point.wobbled(self, amount: F64) -> Point {
  Point {
    x: @x + amount * (@x * 12.9 + @y * 7.3).sin(),
    y: @y + amount * (@x * 8.1 - @y * 11.7).cos(),
  }
}

fn Point.text(self) -> Text { "{@x.to_fixed(2)} {@y.to_fixed(2)}" }

data Side { square: Square, facing: Direction }

// A rounded outline of the squares and of any holes in them, drawn `inset` inside their edges.
pub fn outline(squares: [Square], inset: F64, wobble: F64 = 0.0) -> Text {
  rings_of(Set.of(squares))
    .map(ring => {
      smoothed(corners_of(ring, inset).map(point => point.wobbled(wobble)))
    })
    .join(" ")
}

fn rings_of(squares: Set<Square>) -> List<List<Side>> {
  var rings = List<List<Side>>(), seen = Set<Side>()
  for square in squares {
    for facing in Direction.all {
      var side = Side { square, facing }, ring = List<Side>()
      if squares.has(square.step(facing)) or seen.has(side) { continue }
      while not seen.has(side) {
        seen.add(side)
        ring.push(side)
        side = side.next(squares)
      }

      rings.push(ring)
    }
  }

  rings
}

// Walks along the outside of the squares, keeping them on the right.
fn Side.next(self, squares: Set<Square>) -> Side {
  ahead = @square.step(@facing.turned(1))
  if not squares.has(ahead) { return Side { square: @square, facing: @facing.turned(1) } }
  if not squares.has(ahead.step(@facing)) { return Side { square: ahead, facing: @facing } }
  Side { square: ahead.step(@facing), facing: @facing.turned(-1) }
}

// The middle and the far end of each side.
fn corners_of(ring: [Side], inset: F64) -> List<Point> {
  var points = List<Point>()
  for at, side in ring {
    heading = side.facing.turned(1)
    next = ring[(at + 1) % ring.size].facing
    overshoot = if next == side.facing { 0.0 } else if next == heading { -inset } else { inset }
    middle = Point.at(side.square).moved(side.facing, 0.5 - inset)
    points.extend([middle, middle.moved(heading, 0.5 + overshoot)])
  }

  points
}

fn smoothed(points: [Point]) -> Text {
  var path = "M{points[points.size - 1].halfway_to(points[0]).text()}"
  for at, point in points {
    path.add("Q{point.text()} {point.halfway_to(points[(at + 1) % points.size]).text()}")
  }

  path + "Z"
}

pub fn lines(edges: [Edge]) -> Text {
  edges
    .map(edge => {
      start = Point.at(edge.second).moved(:left, 0.5).moved(:up, 0.5)
      "M{start.text()}{if edge.first.y == edge.second.y { "v1" } else { "h1" }}"
    })
    .join(" ")
}

// The shortest lines that join up squares that don't touch.
pub fn threads(squares: [Square]) -> Text {
  var joined = squares.first_items(1).list(), path = ""
  while shortest_link(joined, squares) is some((from, to)) {
    if not from.neighbors().has(to) { path.add("M{from.x} {from.y}L{to.x} {to.y}") }
    joined.push(to)
  }

  path
}

fn shortest_link(joined: [Square], squares: [Square]) -> (Square, Square)? {
  loose = squares.filter(square => not joined.has(square))
  links = joined.flat_map(from => loose.map(to => (from, to)))
  links.min_by(((from, to)) => (from.x - to.x).pow(2) + (from.y - to.y).pow(2))
}
