// Works out which grid lines a pointer means.
import ./art/paths { Point }
import ./rules/grid { Direction, Edge, Square }
import ./rules/slab { Slab }
import ./rules/work { Work }

// How close the knife has to come to a corner of the grid before it snaps to it.
const snap_distance = 0.4

// One drag of the knife. A corner of the grid is named by the square below it and to its right.
pub type Stroke { corner: Square, pub readonly edges: List<Edge> }

pub fn Stroke.new(start: Point) -> Stroke {
  Stroke { corner: in_corner_grid(start).square(), edges: [] }
}

pub fn Stroke.extend_to(edit self, point: Point) {
  shifted = in_corner_grid(point)
  goal = shifted.square()
  if shifted.distance_to(Point.at(goal)) > snap_distance { return }

  // A quick drag skips corners. If it skips diagonally, there's no telling which lines were meant.
  while @corner.direction_to(goal) is some(direction) {
    @edges.push(line_from(@corner, direction))
    @corner = @corner.step(direction)
  }

  @corner = goal
}

// A stroke that begins on a cut rubs cuts out.
pub fn Stroke.apply(self, slab: Slab, edit work: Work) {
  first = @edges.first_where(edge => slab.can_cut(edge)) else return
  is_cutting = not work.cuts.has(first)
  for edge in @edges { work.set_cut(slab, edge, is_cutting) }
}

fn in_corner_grid(point: Point) -> Point { point.moved(:right, 0.5).moved(:down, 0.5) }

fn line_from(corner: Square, direction: Direction) -> Edge {
  match direction {
    :right => Edge.between(corner, corner.step(:up))
    :down => Edge.between(corner, corner.step(:left))
    :left | :up => line_from(corner.step(direction), direction.turned(2))
  }
}

pub fn nearest_edge(point: Point) -> Edge {
  square = point.square()
  nearest = square.neighbors().sorted_by(next => point.distance_to(Point.at(next)))[0]
  Edge.between(square, nearest)
}
