import codec
import sha256
import ./grid { Bounds, Square }
import ./model
import ./samples { first_trays, slab_of }
import ./slab { Slab }

test "the plain solver finds just the setter's answer, and needs every seam" {
  set_time_limit(4m)
  for tray in first_trays(nibbles: 30, snacks: 15, feasts: 4, giants: 2) {
    puzzle = tray.puzzle()
    cookies = puzzle.answer.poses.map(pose => model.in_order(puzzle.answer.cutter.cookie(pose)))
    expect model.solutions(puzzle.slab).map(pieces => Set.of(pieces)) == [Set.of(cookies)]
    for seam in puzzle.slab.seams {
      others = puzzle.slab.seams.filter(other => other != seam)
      expect model.solutions(Slab { ..puzzle.slab, seams: others }).size > 1
    }
  }
}

test "a tray has as many cookies and squares as its serving says" {
  serving = Serving.all[each(0..4)]
  slab = Tray { serving, number: each(7, Int.max_value()) }.puzzle().slab
  expect slab.chips().size == serving.cookies
  expect slab.squares().size == serving.cookies * serving.squares
}

test "a tray's number always gives the same slab, since links and saved games rely on it" {
  expect Tray { serving: :nibble, number: 1 }.puzzle().slab
    == slab_of([" .o*.", "..*o..", ".o**o."])
}

// A slab in the letters that `slab_of` reads, with a line for its seams.
fn picture_of(slab: Slab) -> Text {
  bounds = Bounds.around(slab.squares())
  var picture = "from {bounds.left},{bounds.top}\n"
  for y in bounds.top..bounds.top + bounds.height {
    for x in bounds.left..bounds.left + bounds.width {
      picture.add(match slab.toppings.get(Square(x, y)) {
        some(:plain) => "."
        some(:chip) => "o"
        some(:cherry) => "*"
        none => " "
      })
    }

    picture.add("\n")
  }

  seams = slab.seams.map(seam => "{seam.first.x},{seam.first.y}|{seam.second.x},{seam.second.y}")
  picture + seams.sorted().join(" ")
}

// A slab and its seams have one solution, so they're all that there is to a puzzle.
fn fingerprint(serving: Serving, numbers: [Int]) -> Text {
  pictures = numbers.map(number => picture_of(Tray { serving, number }.puzzle().slab))
  codec.hex(sha256.sha256(pictures.join("\n\n"))[..6])
}

// These were recorded from the page that people already have. If one changes, mend the code and not
// the fingerprint: every link to those trays would open another puzzle.
test "the first trays of each size are the ones that links already point to" {
  set_time_limit(2m)
  (serving, count, expected) = each(
    (Serving.nibble, 100, "6880fa1fdf21"),
    (:snack, 60, "d39a0b7e2803"),
    (:feast, 30, "64cb8f8069d9"),
    (:giant, 20, "3f0c81061ba1"),
  )
  expect fingerprint(serving, List.filled_by(count, at => at + 1)) == expected
}

test "trays whose numbers need more than 32 or 53 bits are the ones that links already point to" {
  (serving, expected) = each(
    (Serving.nibble, "423bd773b99e"),
    (:snack, "52e96a18b609"),
    (:feast, "cf9509108199"),
    (:giant, "d12509347d1c"),
  )
  expect fingerprint(serving, [1000, (1 << 32) + 1, (1 << 53) + 1, Int.max_value() - 1]) == expected
}
