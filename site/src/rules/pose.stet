// The ways that a cutter can be turned, flipped and pressed into the dough.
import ./grid { Offset, Square }

// A flip swaps left and right, and comes before the turn, which is clockwise.
pub table Orientation | is_flipped: Bool | degrees: Int | label: Str {
  upright             | false            | 0            | "Upright"
  right               | false            | 90           | "Turned right"
  around              | false            | 180          | "Turned around"
  left                | false            | 270          | "Turned left"
  flipped             | true             | 0            | "Flipped"
  flipped_right       | true             | 90           | "Flipped and turned right"
  flipped_around      | true             | 180          | "Flipped and turned around"
  flipped_left        | true             | 270          | "Flipped and turned left"
}

pub fn Orientation.apply(self, offset: Offset) -> Offset {
  (x, y) = (offset.x, offset.y)
  match self {
    :upright => Offset(x, y)
    :right => Offset(-y, x)
    :around => Offset(-x, -y)
    :left => Offset(y, -x)
    :flipped => Offset(-x, y)
    :flipped_right => Offset(-y, -x)
    :flipped_around => Offset(x, -y)
    :flipped_left => Offset(y, x)
  }
}

// Apart from the quarter turns, each orientation undoes itself.
fn Orientation.inverse(self) -> Orientation {
  match self {
    :right => :left
    :left => :right
    else => self
  }
}

pub fn Orientation.turned_around(self) -> Orientation {
  degrees = (@degrees + 180) % 360
  Orientation.all.first_where(other => other.is_flipped == @is_flipped and other.degrees == degrees)
    else panic("every turn is in the table")
}

// Where one cookie lies: the square that has its chip, and which way the cutter faced.
pub data Pose { chip: Square, orientation: Orientation }

// The pose that leaves every square of the cutter where it is.
pub const at_rest = Pose { chip: Square { x: 0, y: 0 }, orientation: :upright }

// A knight's move lands somewhere different in each orientation, so it tells them apart.
pub const probe = Offset { x: 2, y: 1 }

pub fn Pose.all_at(chip: Square) -> List<Pose> {
  Orientation.all.map(orientation => Pose { chip, orientation })
}

// The square of the slab that a square of the cutter lands on.
pub fn Pose.place(self, offset: Offset) -> Square {
  turned = @orientation.apply(offset)
  Square(@chip.x + turned.x, @chip.y + turned.y)
}

// The square of the cutter that lands on a square of the slab.
pub fn Pose.offset_of(self, square: Square) -> Offset {
  @orientation.inverse().apply(Offset(square.x - @chip.x, square.y - @chip.y))
}

// How the cookie lies if the cutter is turned or flipped first, and then put in this pose.
pub fn Pose.after(self, turn: Orientation) -> Pose {
  Pose.all_at(@chip).first_where(other => other.place(probe) == @place(turn.apply(probe)))
    else panic("every turn is in the table")
}

pub proof fn placing_can_be_undone(pose: Pose, offset: Offset, square: Square) {
  claim pose.offset_of(pose.place(offset)) == offset
  claim pose.place(pose.offset_of(square)) == square
}

pub proof fn turning_keeps_the_shape(orientation: Orientation, a: Offset, b: Offset) {
  claim orientation.apply(a).touches(orientation.apply(b)) == a.touches(b)
}
