// The line under the tray, which says how it's going.
import ./game
import ./rules/pieces { all_match }

live cookies = game.pieces.filter(piece => piece.is_cookie(game.slab))

pub view Status() {
  <div class="status-line">
    <p role="status">{advice()}</p>
    <span class="tally">"{@cookies.size} of {game.slab.chips().size} cut out"</span>
  </div>
}

fn advice() -> Text {
  if game.is_solved { return "Every cookie matches, toppings and all." }
  if game.notice is some(notice) { return notice }
  if game.pieces.any(piece => piece.is_spoiled(game.slab)) {
    return "The burnt piece can't make whole cookies. Each needs {game.slab.cookie_size()} squares, one chip and one cherry."
  }

  if not all_match(@cookies, game.slab) {
    return "The cookies that you've cut out don't all match."
  }

  "Click or drag along the grid lines to cut."
}
