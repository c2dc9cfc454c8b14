// The game's state: which tray is out, and what the player has done on it.
import router
import ./rules/pieces { are_solution, pieces_of }
import ./rules/work { Work }
import ./rules/tray { Serving, Tray }

pub live tray = addressed_tray() else Tray { serving: :nibble, number: 1 }
pub live puzzle = @tray.puzzle()
pub live slab = @puzzle.slab

var works = Map<Tray, Work>()

pub live work = @works.get(@tray) else Work {}
pub live pieces = pieces_of(@slab, @work.borders(@slab))
pub live is_solved = are_solution(@pieces, @puzzle)

// Every move ends here.
pub fn commit(take changed: Work) { @works[@tray] = changed }

fn addressed_tray() -> Tray? {
  serving = try Serving.from_name(try router.query("size"))
  number = try (try router.query("tray")).to_int()
  if 1 <= number < Int.max_value() { Tray { serving, number } } else { none }
}

pub fn address_of(wanted: Tray) -> Href { "?size={wanted.serving.name}&tray={wanted.number}" }
