// The part of the grid that a drawing shows.
import ../rules/grid { Bounds, Square }
import ./paths { Point }

pub data Frame { center: Point, width: F64, height: F64 }

pub fn Frame.around(squares: [Square], margin: F64) -> Frame {
  bounds = Bounds.around(squares)
  (width, height) = (F64(bounds.width), F64(bounds.height))
  center = Point {
    x: F64(bounds.left) + (width - 1.0) / 2.0,
    y: F64(bounds.top) + (height - 1.0) / 2.0,
  }

  Frame { center, width: width + 2.0 * margin, height: height + 2.0 * margin }
}

pub fn Frame.view_box(self) -> Text {
  "{@center.x - @width / 2.0} {@center.y - @height / 2.0} {@width} {@height}"
}

// The point under the pointer. The browser makes the drawing as large as will fit in its element,
// and centers it.
pub fn Frame.point_of(self, event: PointerEvent) -> Point {
  scale = max(@width / event.width, @height / event.height)
  Point {
    x: @center.x + (event.x - event.width / 2.0) * scale,
    y: @center.y + (event.y - event.height / 2.0) * scale,
  }
}

// Lays out `count` copies of a smaller frame in centered rows, as large as will fit. Returns the
// center of one of them, and their scale.
pub fn Frame.slot(self, number: Int, count: Int, item: Frame) -> (Point, F64) {
  var columns = 1, scale = 0.0
  for across in 1..=count {
    fit = min(
      @width / (F64(across) * item.width),
      @height / (F64(count.ceil_div(across)) * item.height),
    )
    if fit > scale { (columns, scale) = (across, fit) }
  }

  row = number / columns
  x = from_middle(number % columns, min(columns, count - row * columns)) * item.width
  y = from_middle(row, count.ceil_div(columns)) * item.height
  (Point { x: @center.x + x * scale, y: @center.y + y * scale }, scale)
}

fn from_middle(at: Int, count: Int) -> F64 { F64(at) - F64(count - 1) / 2.0 }

test "a short last row is centered" {
  square = Frame { center: Point { x: 0.0, y: 0.0 }, width: 4.0, height: 4.0 }
  expect square.slot(0, 3, square) == (Point { x: -1.0, y: -1.0 }, 0.5)
  expect square.slot(2, 3, square) == (Point { x: 0.0, y: 1.0 }, 0.5)
}

expect Frame.around([Square(0, 0), Square(2, 1)], 0.5).view_box() == "-1 -1 4 3"
