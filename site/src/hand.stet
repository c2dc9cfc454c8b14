// What the pointer is doing on the slab. A drag from the middle of a cookie's square spreads icing,
// and any other drag cuts. Nothing changes until it's let go, so an interrupted one is just
// forgotten.
import ./art/paths { Point }
import ./game
import ./knife { Stroke, nearest_edge }
import ./rules/blame { why_drag_stops }
import ./rules/grid { Edge, Square }
import ./rules/icing
import ./rules/moves
import ./rules/work { Work }
import ./stamping

// A point means a square if it's this close to the center, and otherwise it means a line.
const square_radius = 0.33

// Icing enters a square only this close to its center, so that clipping a corner doesn't count.
const icing_radius = 0.5

// A pointer that strays this far from where it was pressed is no longer making a click.
const click_radius = 1.0

pub type Target = line(Edge) | square(Square)
type Tool = knife(Stroke) | icing(chip: Square, trail: List<Square>)

// `refused` is the last square that the icing couldn't spread to.
data Drag {
  pointer: Int,
  start: Point,
  tool: Tool,
  has_moved: Bool = false,
  refused: Square? = none,
}

var drag: Drag? = none
pub var hovered: Target? = none

// The work as it would be if the drag were let go now.
pub live draft = drafted()

// The reason follows the draft, so that it stays true as the drag goes on.
pub live refusal = if @drag is some(drag)
    and drag.tool is :icing(chip, _)
    and drag.refused is some(square) {
  some(why_drag_stops(game.work, @draft, game.slab, chip, square))
} else {
  none
}

// A drag makes sense only for the work that it began on.
task drop_stale_drag {
  restart on game.tray, game.work

  @drag = none
}

fn drafted() -> Work {
  var work = game.work
  if @drag is some(drag) {
    moves.play(edit work, game.slab, it => drag.tool.apply(edit it)) catch _ { return game.work }
  }

  work
}

fn Tool.apply(self, edit work: Work) {
  match self {
    :knife(stroke) => stroke.apply(game.slab, edit work)

    // A drag that hasn't left its first square ices nothing, so it mustn't narrow the ways.
    :icing(chip, [_]) if work.is_open(chip) => {}
    :icing(chip, trail) => icing.ice(edit work, game.slab, chip, trail)
  }
}

fn target_at(point: Point) -> Target {
  edge = nearest_edge(point)
  is_central = point.off_center() <= square_radius
  is_in_dough = game.slab.has(edge.first) and game.slab.has(edge.second)
  if is_central or not is_in_dough { :square(point.square()) } else { :line(edge) }
}

pub fn press(pointer: Int, point: Point) {
  if @drag is some(drag) and drag.pointer != pointer { return }
  square = point.square()
  var tool = Tool.knife(Stroke(point))
  if point.off_center() <= square_radius and stamping.cookie_at(square) is some(chip) {
    tool = :icing(chip, [square])
  }

  @drag = Drag { pointer, start: point, tool }
  @hovered = none
}

pub fn move(pointer: Int, point: Point) {
  held = @drag else {
    @hovered = target_at(point)
    return
  }

  if held.pointer != pointer { return }
  var tool = held.tool, refused = held.refused
  match edit tool {
    :knife(stroke) => stroke.extend_to(point)
    :icing(chip, trail) => refused = extend_trail(chip, edit trail, point) else held.refused
  }

  // Refused icing, or a knife that meets no corner, goes nowhere but mustn't be taken for a click.
  has_left_start = match tool {
    :knife(_) => point.distance_to(held.start) >= click_radius
    :icing(_, _) => point.square() != held.start.square()
  }

  if tool != held.tool or has_left_start { @drag = Drag { ..held, tool, refused, has_moved: true } }
}

// A trail may double back on itself, since that's how to draw a cookie that branches. This
// returns the square that stopped it, if one did.
fn extend_trail(chip: Square, edit trail: List<Square>, point: Point) -> Square? {
  goal = point.square()
  if trail.last() == goal or point.off_center() > icing_radius { return none }

  stamping.select(chip)
  while trail.last() is some(last) and last.direction_to(goal) is some(direction) {
    next = last.step(direction)
    if not icing.can_ice(game.work, game.slab, chip, copy trail + [next]) { return next }
    trail.push(next)
  }

  none
}

pub fn release(pointer: Int) {
  ended = @drag else return
  if ended.pointer != pointer { return }
  has_effect = @draft != game.work
  if @refusal is some(refusal) and not has_effect and stamping.selected is some(chip) {
    game.say(:cookie(chip), refusal.message)
  }

  @drag = none
  if not ended.has_moved { return tap(target_at(ended.start)) }
  if not has_effect { return }
  match ended.tool {
    :knife(stroke) => game.play(work => stroke.apply(game.slab, edit work))
    :icing(chip, trail) => stamping.ice(chip, trail)
  }
}

pub fn tap(target: Target) {
  match target {
    :line(edge) => game.play(work => work.set_cut(game.slab, edge, not work.cuts.has(edge)))
    :square(square) => stamping.tap(square)
  }
}

pub fn cancel() { @drag = none }

pub fn leave() { @hovered = none }
