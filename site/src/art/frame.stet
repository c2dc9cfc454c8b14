// The part of the grid that a drawing shows.
import ../rules/grid { Bounds, Square }
import ./paths { Point }

pub data Frame { center: Point, width: F64, height: F64 }

pub fn Frame.around(squares: [Square], margin: F64) -> Frame {
  bounds = Bounds.around(squares)
  (width, height) = (F64(bounds.width), F64(bounds.height))
  center = Point {
    x: F64(bounds.left) + (width - 1.0) / 2.0,
    y: F64(bounds.top) + (height - 1.0) / 2.0,
  }

  Frame { center, width: width + 2.0 * margin, height: height + 2.0 * margin }
}

pub fn Frame.view_box(self) -> Text {
  "{@center.x - @width / 2.0} {@center.y - @height / 2.0} {@width} {@height}"
}

// The point under the pointer. The browser makes the drawing as large as will fit in its element,
// and centers it.
pub fn Frame.point_of(self, event: PointerEvent) -> Point {
  scale = max(@width / event.width, @height / event.height)
  Point {
    x: @center.x + (event.x - event.width / 2.0) * scale,
    y: @center.y + (event.y - event.height / 2.0) * scale,
  }
}

expect Frame.around([Square(0, 0), Square(2, 1)], 0.5).view_box() == "-1 -1 4 3"
