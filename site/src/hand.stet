// What the pointer is doing on the slab. A drag changes nothing until it's let go, so one that's
// interrupted can simply be forgotten.
import ./art/paths { Point }
import ./game
import ./knife { Stroke, nearest_edge }
import ./rules/grid { Edge }
import ./rules/work { Work }

data Drag { pointer: Int, start: Point, stroke: Stroke }

var drag: Drag? = none

// The line that a click would cut.
pub var aim: Edge? = none

// The work as it would be if the drag were let go now.
pub live draft = drafted()

task let_go_of_old_tray {
  restart on game.tray

  cancel()
}

fn drafted() -> Work {
  var work = game.work
  if @drag is some(drag) { drag.stroke.apply(game.slab, edit work) }
  work
}

pub fn press(pointer: Int, point: Point) {
  if @drag is some(drag) and drag.pointer != pointer { return }
  @drag = Drag { pointer, start: point, stroke: Stroke(point) }
  @aim = none
}

pub fn move(pointer: Int, point: Point) {
  if edit @drag is some(drag) {
    if drag.pointer == pointer { drag.stroke.extend_to(point) }
  } else {
    edge = nearest_edge(point)
    @aim = if game.slab.can_cut(edge) { edge } else { none }
  }
}

pub fn release(pointer: Int) {
  ended = @drag else return
  if ended.pointer != pointer { return }
  if ended.stroke.edges.is_empty() {
    toggle_cut(nearest_edge(ended.start))
  } else {
    game.change(work => ended.stroke.apply(game.slab, edit work))
  }

  @drag = none
}

pub fn cancel() {
  @drag = none
  @aim = none
}

pub fn leave() { @aim = none }

fn toggle_cut(edge: Edge) {
  game.change(work => work.set_cut(game.slab, edge, not work.cuts.has(edge)))
}
