// The endless supply of puzzles. A tray's size and number decide its puzzle, so it can be shared.
import random
import ./baker
import ./division { Division }
import ./puzzle { Puzzle }

// Many large cutters pack badly, so the baker gets several tries. There are few small ones, and
// with a choice it would pick the same ones again and again.
pub table Serving | title: Str | squares: Int | cookies: Int | cutters_tried: Int {
  nibble          | "Nibble"   | 4            | 4            | 1
  snack           | "Snack"    | 5            | 6            | 2
  feast           | "Feast"    | 6            | 10           | 3
  giant           | "Giant"    | 7            | 14           | 5
}

pub data Tray { serving: Serving, number: Int }

pub const first_tray = Tray { serving: :nibble, number: 1 }

pub fn Tray.has_address(self) -> Bool { 1 <= @number < Int.max_value() }

pub fn Tray.title(self) -> Text { "{@serving.title} no. {@number}" }

// The puzzle's answer. This is quicker than the whole puzzle, since it doesn't look for seams.
pub fn Tray.cookies(self) -> Division {
  var rng = random.stream(@number, Int(@serving))
  baker.bake(@serving.squares, @serving.cookies, @serving.cutters_tried, edit rng)
}

pub fn Tray.puzzle(self) -> Puzzle {
  Puzzle.set(@cookies()) else panic("the baker's cookies keep the rules")
}
