// Which cookie the player has picked, and what a click on a square does.
import ./rules/blame { why_stranded }
import ./rules/copying
import ./rules/icing
import ./rules/pose { Pose }
import ./game { Topic }
import ./rules/grid { Square }
import ./rules/settling
import ./rules/work { Reach }

pub var selected: Square? = none
pub live selected_stamp = if @selected is some(chip) { game.work.stamp_at(chip) } else { none }

task forget_old_tray {
  restart on game.tray

  @selected = none
}

// Every pick goes through here, so that "this cookie" in a message is always the picked one.
pub fn select(chip: Square) {
  @selected = chip
  game.drop_notice_of_other_cookie(chip)
}

// The chip of the cookie that a square is in, as far as the stamps say.
pub fn cookie_at(square: Square) -> Square? {
  if game.slab.toppings.get(square) == :chip { return square }
  game.work.stamps_over(square).first()?.chip
}

pub fn tap(square: Square) {
  if game.slab.toppings.get(square) == :chip {
    tap_chip(square)
  } else if game.work.stamps_over(square).min_by(it => not it.waiting.has(square)) is some(stamp) {
    select(stamp.chip)
    game.attempt(:cookie(stamp.chip), work => icing.scrape(edit work, game.slab, stamp, square))
  } else if @selected is some(chip) and square.neighbors().any(next => cookie_at(next) == chip) {
    ice(chip, [square])
  } else if game.slab.has(square) {
    game.say(:slab, advice_for(game.work.reach_of(game.slab, square)))
  }
}

pub const icing_waits =
  "This cookie could still lie more than one way, so that icing waits to join the cutter."

pub fn ice(chip: Square, squares: [Square]) {
  game.attempt(:cookie(chip), work => icing.ice(edit work, game.slab, chip, squares))
  if game.work.waiting_on(chip).any(square => squares.has(square)) {
    game.say(:cookie(chip), icing_waits)
  }
}

table advice_for(reach: Reach) -> Str {
  :by_dragging  => "To ice a square, drag to it from its cookie's chip."
  :by_stamping  => "The cutter is whole, but has a loose piece. To cover that square, click a chip."
  :out_of_reach => "The cutter is whole. To cover that square, turn a stamp or change the cutter."
}

fn tap_chip(chip: Square) {
  was_selected = @selected == chip
  is_bare = game.work.is_bare(chip)
  select(chip)

  // Picking a cookie mustn't undo the work of orienting it, or lose its waiting icing.
  lies_wrongly = game.work.is_settled(chip) and game.work.misfits(game.slab).has(chip)
  if not is_bare and not was_selected and not lies_wrongly { return }
  if is_bare and copying.cut_out_around(game.work, game.slab, chip) is some(squares) {
    game.attempt(:cookie(chip), work => copying.copy_cookie(edit work, game.slab, chip, squares))
  } else {
    game.attempt(:cookie(chip), work => settling.turn(edit work, game.slab, chip))
  }
}

pub fn toggle(pose: Pose) {
  game.play(work => if work.state_of(pose.chip) == :settled(pose) {
    work.lift(pose.chip)
  } else {
    settling.settle(edit work, game.slab, pose)
  })
}

pub fn copy_borders() {
  stamp = @selected_stamp else return
  topic = Topic.cookie(stamp.chip)
  outcome = game.attempt(topic, work => copying.copy_borders(edit work, game.slab, stamp.chip))
  if outcome != :unchanged { return }
  game.say(
    topic,
    if stamp.is_open() {
      "The cutter already has all the borders that hold whichever way this cookie lies."
    } else {
      "The cutter already has all of this cookie's borders."
    },
  )
}

pub fn stamp_known() {
  text = match game.play(work => settling.stamp_known(edit work, game.slab)) {
    :stamped(count) =>
      "Stamped {count.with_noun("cookie", "cookies")} where the cutter fits only one way."
    :has_misfit =>
      "A stamp with a red edge doesn't fit. Turn it, or change the cutter, before you stamp others."
    :no_bare_chips => "Every chip has a stamp already."
    :undecided if game.work.has_whole_cutter(game.slab) =>
      "The cutter is whole, but fits each bare chip in more than one way. Click a chip to try one."
    :undecided => "The cutter still fits each bare chip in more than one way. Add to it first."
    :stranded(chip) => {
      select(chip)
      return game.say(:cookie(chip), why_stranded(game.work, game.slab, chip).message)
    }
  }

  game.say(:slab, text)
}
