// The endless supply of puzzles. A tray's size and number decide its puzzle, so it can be shared.
import random
import ./baker
import ./puzzle { Puzzle }

pub table Serving | title: Str | squares: Int | cookies: Int {
  nibble          | "Nibble"   | 4            | 4
  snack           | "Snack"    | 5            | 6
  feast           | "Feast"    | 6            | 10
  giant           | "Giant"    | 7            | 14
}

pub data Tray { serving: Serving, number: Int }

pub fn Tray.title(self) -> Text { "{@serving.title} no. {@number}" }

pub fn Tray.puzzle(self) -> Puzzle {
  var rng = random.stream(@number, Int(@serving))
  cookies = baker.bake(@serving.squares, @serving.cookies, edit rng)
  Puzzle.set(cookies) else panic("the baker's cookies keep the rules")
}
