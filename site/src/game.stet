// The game's state: which tray is out, and what the player has done on it.
import router
import ./rules/sketch { Refusal }
import ./rules/pieces { are_solution, pieces_of }
import ./rules/work { Work }
import ./rules/tray { Serving, Tray }

pub live tray = addressed_tray() else Tray { serving: :nibble, number: 1 }
pub live puzzle = @tray.puzzle()
pub live slab = @puzzle.slab

var works = Map<Tray, Work>()

pub live work = @works.get(@tray) else Work {}
pub live pieces = pieces_of(@slab, @work.borders(@slab))
pub live is_solved = are_solution(@pieces, @puzzle)

// What the page has to say about the last move, such as why it was refused.
pub var notice: Text? = none

task change_trays {
  restart on @tray

  @notice = none
}

// Every move goes through here. One that's refused changes nothing.
pub fn change(move: fn(edit Work) fails Refusal) {
  var changed = @work
  move(edit changed) catch refusal { return say(refusal.message) }
  @notice = none
  @works[@tray] = changed
}

pub fn say(message: Str) { @notice = message }

fn addressed_tray() -> Tray? {
  serving = try Serving.from_name(try router.query("size"))
  number = try (try router.query("tray")).to_int()
  if 1 <= number < Int.max_value() { Tray { serving, number } } else { none }
}

pub fn address_of(wanted: Tray) -> Href { "?size={wanted.serving.name}&tray={wanted.number}" }
