// The line under the tray, which says how it's going.
import ./game
import ./hand
import ./rules/pieces { all_match }
import ./stamping

live cookies = game.pieces.filter(piece => piece.is_cookie(game.slab))

pub view Status() {
  <div class="status-line">
    <p role="status">{advice()}</p>
    <span class="tally">"{@cookies.size} of {game.slab.chips().size} cut out"</span>
  </div>
}

fn advice() -> Text {
  if game.is_solved { return "Every cookie matches, toppings and all." }
  if hand.refusal is some(refusal) { return refusal.message }
  if game.notice is some(notice) { return notice.text }
  work = game.work
  if not work.misfits(game.slab).is_empty() {
    return "A stamp with a red edge doesn't fit. Click its chip to turn it, or change the cutter."
  }

  if game.burnt_piece is some(piece) and piece.flaw(game.slab) is some(flaw) {
    return match flaw {
      :wrong_count => "The burnt piece can't make whole cookies. Each needs {game.slab.cookie_size()} squares, one chip and one cherry."
      :seam_inside => "The burnt piece has a seam in it, and a cookie can't cross a seam."
    }
  }

  if not all_match(@cookies, game.slab) {
    return "The cookies that you've cut out don't all match."
  }

  if work.has_whole_cutter(game.slab) { return "That's a whole cutter. Does it fit on every chip?" }

  // If a cookie is picked, "this cookie" has to be that one.
  chips = if stamping.selected is some(chip) { [chip].list() } else { work.open_chips() }
  if chips.any(chip => not work.waiting_on(chip).is_empty()) { return stamping.icing_waits }

  if work.all_stamps().is_empty() and not @cookies.is_empty() {
    return "Click the chip of a cookie that you've cut out, to copy it into the cutter."
  }

  if work.sketch.size() == 1 {
    return "Drag from a chip over the squares that must be in its cookie, or drag along the lines to cut."
  }

  "Click a chip to stamp your cutter on it. Whatever you add to one cookie shows on them all."
}
