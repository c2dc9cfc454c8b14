// Which cookie the player has picked, and what a click on a square does.
import ./game
import ./rules/grid { Square }
import ./rules/moves

pub var selected: Square? = none

task forget_old_tray {
  restart on game.tray

  @selected = none
}

pub fn select(chip: Square) { @selected = chip }

// The chip of the cookie that a square is in, as far as the stamps say.
pub fn cookie_at(square: Square) -> Square? {
  if game.slab.toppings.get(square) == :chip { return square }
  game.work.poses_over(square).first()?.chip
}

pub fn tap(square: Square) {
  if game.slab.toppings.get(square) == :chip {
    tap_chip(square)
  } else if game.work.poses_over(square).first() is some(pose) {
    @selected = pose.chip
    game.change(work => work.sketch.set(pose.offset_of(square), none, game.slab.cookie_size()))
  } else if @selected is some(chip) and square.neighbors().any(next => cookie_at(next) == chip) {
    game.change(work => moves.ice(edit work, game.slab, chip, [square]))
  } else if game.slab.has(square) {
    game.say("To ice a square, drag to it from its cookie's chip.")
  }
}

fn tap_chip(chip: Square) {
  was_selected = @selected == chip
  is_stamped = game.work.stamps.has(chip)
  @selected = chip

  // Picking a cookie mustn't undo the work of orienting it.
  if is_stamped and not was_selected { return }
  if not is_stamped and moves.cut_out_around(game.work, game.slab, chip) is some(squares) {
    game.change(work => moves.ice(edit work, game.slab, chip, squares))
  } else {
    game.change(work => moves.turn(edit work, game.slab, chip))
  }
}
