// Reads each hint as a player would, and checks what it says by trying every possibility. None of
// this uses the code that finds where a cutter fits or could grow.
import ./careful {
  careful_work, has_no_mistake, muddled_work, offsets_within, open_slip, open_work, slip,
}
import ./grid { Offset, Square }
import ./hints { Hint, hint_for }
import ./model { in_order }
import ./moves
import ./pose { Pose }
import ./puzzle { Puzzle }
import ./samples { first_trays, rng_for }
import ./slab { Slab, Topping }
import ./stamp { Stamp }
import ./stamp_model { Shape, shape_of, squares_under, waiting_on, ways_of, ways_to_lie }
import ./work { Work }

fn every_cookie_has_room(shape: Shape, work: Work, slab: Slab) -> Bool {
  slab.chips().all(chip => not ways_to_lie(shape, chip, work, slab).is_empty())
}

// The unmarked offsets where the shape could gain a square with this topping.
fn room_for(topping: Topping, shape: Shape, work: Work, slab: Slab) -> List<Offset> {
  if shape.size == slab.cookie_size() { return [] }
  offsets_within(slab.cookie_size()).filter(offset => {
    not work.sketch.gaps.has(offset)
      and not shape.any(it => it.0 == offset)
      and every_cookie_has_room(shape + [(offset, topping)], work, slab)
  })
}

fn room_beside(shape: Shape, work: Work, slab: Slab) -> List<Offset> {
  room_for(:plain, shape, work, slab).filter(offset => shape.any(it => it.0.touches(offset)))
}

// Every way for a cookie to cover the square, once the cutter has grown in any way that it can.
fn takers_of(square: Square, work: Work, slab: Slab) -> List<Pose> {
  var takers = Set<Pose>(), seen = Set<Shape>(), waiting = [shape_of(work)].list()
  while waiting.pop() is some(shape) {
    for pose in slab.chips().flat_map(chip => ways_to_lie(shape, chip, work, slab)) {
      if squares_under(shape, pose).has(square) { takers.add(pose) }
    }

    for offset in room_beside(shape, work, slab) {
      larger = (shape + [(offset, Topping.plain)]).sorted_by(it => (it.0.x, it.0.y))
      if not seen.has(larger) { waiting.push(larger) }
      seen.add(larger)
    }
  }

  takers.keys()
}

// Where each stamp shows a square of the cutter, if its ways agree.
fn places_of(offset: Offset, work: Work) -> List<Square> {
  (work.stamps.keys() + work.open_stamps.keys()).flat_map(chip => {
    places = Set.of(ways_of(chip, work).map(way => way.place(offset))).keys()
    places.filter(_ => places.size == 1)
  })
}

fn spacing_of(offset: Offset) -> List<Int> { [offset.x.abs(), offset.y.abs()].sorted() }

// A hint with any other text fails the test, until it has a row here and a check below.
table Reason  | start: Str {
  wrong_cut   | "These two squares are in the same cookie"
  wrong_mark  | "One square of your cutter was marked wrongly"
  ill_suited  | "One square of your cutter doesn't suit the way your stamps lie"
  wrong_stamp | "This cookie is turned or flipped another way"
  no_true_way | "This cookie lies in none of the ways that were open"
  wrong_wait  | "A waiting square belongs to another cookie"
  spacing     | "Every chip needs a cherry the same distance away, and only this spacing works"
  only_way    | "Your cutter fits on this chip in only one way."
  only_open   | "Your cutter fits on this chip in only one way of those that were open"
  only_growth | "The cutter needed another square, and every cookie had room for only one beside it"
  only_cookie | "Only one cookie can take this square"
  only_chip   | "Only this chip's cookie can take this square, and only if it lies this way"
  either_way  | "Your cutter covers the same squares here either way"
  peek_cherry | "A peek at the answer: this chip and this cherry are in the same cookie"
  peek_square | "A peek at the answer: every cookie has this square"
  peek_way    | "A peek at the answer: this cookie lies this way"
}

fn checked_reason(hint: Hint, work: Work, puzzle: Puzzle) -> Reason {
  (slab, answer, shape) = (puzzle.slab, puzzle.answer, shape_of(work))
  reason = Reason.all.first_where(it => hint.text.starts_with(it.start)) else panic("a new reason")
  expect (reason is :wrong_cut | :wrong_mark | :ill_suited | :wrong_stamp | :no_true_way
      | :wrong_wait)
    == not has_no_mistake(work, puzzle)
  match (reason, hint.step) {
    (:wrong_cut, :mend(cut)) => {
      expect work.cuts.has(cut) and not answer.separates(cut)
      expect hint.spotlight == [cut.first, cut.second]
    }
    (:wrong_mark, :mark(offset, none)) => {
      expect work.sketch.mark_at(offset) is not none
      expect not has_no_mistake(Work(sketch: work.sketch), puzzle)
    }
    (:ill_suited, :mark(offset, none)) => {
      expect work.sketch.mark_at(offset) is not none and not work.all_stamps().is_empty()
      expect has_no_mistake(Work(sketch: work.sketch), puzzle)
    }
    (:wrong_stamp, :lift(chip)) => {
      expect work.stamps.has(chip) and hint.spotlight == [chip]
      expect has_no_mistake(Work(sketch: work.sketch), puzzle)
    }
    (:no_true_way | :wrong_wait, :lift(chip)) => {
      expect work.open_stamps.has(chip) and hint.spotlight == [chip]
      expect has_no_mistake(Work(sketch: work.sketch), puzzle)
      expect (reason == :wrong_wait) == waiting_on(chip, work).any(it => answer.chip_of(it) != chip)
    }
    (:spacing, :mark(cherry, some(:cherry))) => {
      for other in room_for(:cherry, shape, work, slab) {
        expect spacing_of(other) == spacing_of(cherry)

        // If the spacing leaves a choice that matters, the hint made it by looking at the answer.
        var guessed = copy work
        guessed.sketch.set(other, :cherry, slab.cookie_size())
        expect has_no_mistake(guessed, puzzle)
      }
    }
    (:only_way | :only_open, :stamp(pose)) => {
      expect (reason == :only_open) == work.open_stamps.has(pose.chip)
      expect hint.spotlight == [pose.chip] and not work.stamps.has(pose.chip)
      expect ways_to_lie(shape, pose.chip, work, slab) == [pose]
    }
    (:only_growth, :mark(offset, some(:dough))) => {
      expect room_beside(shape, work, slab) == [offset]
      expect hint.spotlight == places_of(offset, work)
    }
    (:only_cookie, :mark(offset, some(:dough))) => {
      [square] = hint.spotlight else panic("it's about one square")
      expect takers_of(square, work, slab).map(pose => pose.offset_of(square)) == [offset]
    }
    (:only_chip, :stamp(pose)) => {
      expect hint.spotlight.size == 2 and hint.spotlight[0] == pose.chip
      expect takers_of(hint.spotlight[1], work, slab) == [pose]
    }
    (:either_way, :stamp(pose)) => {
      ways = ways_to_lie(shape, pose.chip, work, slab)
      expect ways.size == 2 and work.stamps.is_empty()
      for way in ways {
        expect in_order(squares_under(shape, way)) == in_order(squares_under(shape, pose))
        var guessed = copy work
        guessed.put(Stamp.settled(way))
        expect has_no_mistake(guessed, puzzle)
      }
    }
    (:peek_cherry, :mark(_, some(:cherry))) => {
      [chip, cherry] = hint.spotlight else panic("it's about two squares")
      expect answer.chip_of(cherry) == chip and slab.toppings.get(cherry) == :cherry
    }
    (:peek_square, :mark(offset, some(:dough))) => {
      expect hint.spotlight == places_of(offset, work)
    }
    (:peek_way, :stamp(pose)) => expect hint.spotlight == [pose.chip]
    else => panic("the step isn't the one that the text describes")
  }

  reason
}

fn reasons_to_the_end(take work: Work, puzzle: Puzzle) -> List<Reason> {
  var reasons = List<Reason>()
  while hint_for(work, puzzle) is some(hint) {
    was_right = has_no_mistake(work, puzzle)
    reasons.push(checked_reason(hint, work, puzzle))
    moves.play(edit work, puzzle.slab, it => hint.step.apply(edit it, puzzle.slab))
    expect has_no_mistake(work, puzzle) or not was_right
    expect reasons.size < 200
  }

  reasons
}

test "each hint's reason is true, from a fresh tray or from work that's under way" {
  set_time_limit(4m)
  var given = Set<Reason>()
  for tray in first_trays(nibbles: 30, snacks: 20, feasts: 8, giants: 3) {
    puzzle = tray.puzzle()
    var rng = rng_for(tray)
    for round in 0..16 {
      var work = match round {
        0 => Work()
        1..=7 => careful_work(puzzle, edit rng)
        8 | 9 => muddled_work(puzzle, edit rng)
        else => open_work(puzzle, edit rng)
      }

      if round is 6 | 7 | 9 | 15 { slip(edit work, puzzle.slab, edit rng) }
      if round >= 14 { open_slip(edit work, puzzle.slab, edit rng) }
      for reason in reasons_to_the_end(work, puzzle) { given.add(reason) }
    }
  }

  expect given == Set.of(Reason.all)
}
