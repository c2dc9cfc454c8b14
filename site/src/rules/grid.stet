// The grid that a slab lies on. x grows to the right, and y grows downward.

pub data Square { x: Int, y: Int }

// A square of the cutter, counted from its chocolate chip. It has a type of its own so that it
// can't be mistaken for a square of the slab.
pub data Offset { x: Int, y: Int }

// The line between two squares that touch. `first` is the one to the left, or above.
pub data Edge { first: Square, second: Square }

pub table Direction | x: Int | y: Int {
  up                | 0      | -1
  right             | 1      | 0
  down              | 0      | 1
  left              | -1     | 0
}

pub fn Direction.turned(self, quarters: Int) -> Direction {
  Direction.all[(Int(self) + quarters).floor_mod(4)]
}

pub fn Square.new(x: Int, y: Int) -> Square { Square { x, y } }

pub fn Square.step(self, direction: Direction) -> Square {
  Square(@x + direction.x, @y + direction.y)
}

// This is none unless `goal` is another square in the same row or column.
pub fn Square.direction_to(self, goal: Square) -> Direction? {
  heading = ((goal.x - @x).clamp(-1, 1), (goal.y - @y).clamp(-1, 1))
  Direction.all.first_where(direction => (direction.x, direction.y) == heading)
}

pub fn Square.neighbors(self) -> List<Square> {
  claim every other: Square { result.has(other) == are_side_by_side(self, other) }

  [@step(:up), @step(:right), @step(:down), @step(:left)]
}

pub spec fn are_side_by_side(a: Square, b: Square) -> Bool {
  (a.x - b.x).abs() + (a.y - b.y).abs() == 1
}

pub fn Offset.new(x: Int, y: Int) -> Offset { Offset { x, y } }

pub fn Offset.neighbors(self) -> List<Offset> {
  claim every other: Offset {
    if @touches(other) { result.has(other) }
  }

  [Offset(@x, @y - 1), Offset(@x + 1, @y), Offset(@x, @y + 1), Offset(@x - 1, @y)]
}

pub fn Offset.touches(self, other: Offset) -> Bool {
  (@x - other.x).abs() + (@y - other.y).abs() == 1
}

// How many steps it is from the chip.
pub fn Offset.distance(self) -> Int { @x.abs() + @y.abs() }

// Which of the square rings around the chip it's on.
pub fn Offset.ring(self) -> Int { max(@x.abs(), @y.abs()) }

pub fn Edge.between(a: Square, b: Square) -> Edge {
  if (a.y, a.x) < (b.y, b.x) { Edge { first: a, second: b } } else { Edge { first: b, second: a } }
}

expect Edge.between(Square(2, 1), Square(1, 1)) == Edge.between(Square(1, 1), Square(2, 1))
expect Edge.between(Square(0, 3), Square(0, 2)).first == Square(0, 2)
expect Offset(1, 1).touches(Offset(1, 2)) and not Offset(1, 1).touches(Offset(2, 2))

// The smallest rectangle around some squares.
pub data Bounds { left: Int, top: Int, width: Int, height: Int }

pub fn Bounds.around(squares: [Square]) -> Bounds {
  require not squares.is_empty()

  xs = squares.map(square => square.x).sorted()
  ys = squares.map(square => square.y).sorted()
  last = squares.size - 1
  Bounds { left: xs[0], top: ys[0], width: xs[last] - xs[0] + 1, height: ys[last] - ys[0] + 1 }
}

pub fn Bounds.area(self) -> Int { @width * @height }

pub fn Bounds.widened(self, margin: Int) -> Bounds {
  Bounds {
    left: @left - margin,
    top: @top - margin,
    width: @width + 2 * margin,
    height: @height + 2 * margin,
  }
}

expect Bounds.around([Square(2, 5), Square(-1, 6)])
  == Bounds { left: -1, top: 5, width: 4, height: 2 }
