import ./careful { cut_around, on_many_trays }
import ./copying
import ./icing
import ./stamp_model { shape_of, shown_on, waiting_on, ways_to_lie }

// Whether the work, as it stands, bears out the reason why these squares can't be iced.
fn is_true_of(refusal: Refusal, work: Work, slab: Slab, chip: Square, squares: [Square]) -> Bool {
  (shape, waiting) = (shape_of(work), waiting_on(chip, work))
  others = slab.chips().filter(it => it != chip)
  match refusal {
    :full => shape.size == slab.cookie_size()
    :no_room => not waiting.is_empty()
    :too_far =>
      squares.any(it => (it.x - chip.x).abs() + (it.y - chip.y).abs() >= slab.cookie_size())
    :off_slab => squares.any(it => not slab.has(it))
    :second_chip => squares.any(it => others.has(it))
    :second_cherry => squares.any(it => slab.toppings.get(it) == :cherry)
      and (shape.any(it => it.1 == :cherry) or waiting.any(it => slab.toppings.get(it) == :cherry))
    :border => (slab.seams + work.cuts).any(it => squares.has(it.first) or squares.has(it.second))
    :taken => others.any(other => shown_on(other, shape, work).any(it => squares.has(it)))
    :stamp_in_way | :cut_in_way | :dough_on_cherry | :no_fit | :no_way_left =>
      ways_to_lie(shape, chip, work, slab).is_empty()
    :sticks_out => squares.size > 1
    else => false
  }
}

test "when a square or a cut-out cookie is refused, the reason is true of the work" {
  set_time_limit(4m)
  var seen = Set<Refusal>()
  on_many_trays((work, puzzle, rng) => {
    slab = puzzle.slab
    pose = puzzle.answer.poses[rng.below(puzzle.answer.poses.size)]
    (chip, cookie) = (pose.chip, puzzle.answer.cutter.cookie(pose))
    for square in Set.of(cookie.flat_map(it => it.neighbors())) {
      var iced = copy work
      icing.ice(edit iced, slab, chip, [square]) catch refusal {
        expect is_true_of(refusal, work, slab, chip, [square])
        seen.add(refusal)
      }
    }

    // The cookie may have a nick in it.
    var cut_out = copy work
    cut_around(cookie, edit cut_out, slab)
    if rng.chance(0.5) {
      inside = slab.inner_edges().filter(it => cookie.has(it.first) and cookie.has(it.second))
      cut_out.set_cut(slab, inside[rng.below(inside.size)], true)
    }

    if copying.cut_out_around(cut_out, slab, chip) is some(squares) {
      var copied = copy cut_out
      copying.copy_cookie(edit copied, slab, chip, squares) catch refusal {
        expect is_true_of(refusal, cut_out, slab, chip, squares)
      }
    }
  })

  expect [Refusal.full, :no_room, :taken, :border, :second_cherry].all(it => seen.has(it))
}
