import json
import random
import ./careful { careful_work, has_no_mistake }
import ./cutter { Cutter }
import ./grid { Offset }
import ./samples {
  below, ell, ell_stem, pose_at, right_of, slab_of, stamp_of, two_ells_slab, work_with,
}
import ./diary { Diary }
import ./pose { Orientation }
import ./sketch { Mark }
import ./tray { Serving, Tray }

test "icing one cookie ices every stamped cookie, each in its own orientation" {
  var work = work_with(ell_stem(), [pose_at(0, 0, :upright), pose_at(3, 1, :around)])
  ice(edit work, two_ells_slab(), Square(3, 1), [Square(3, 0)])
  expect work.sketch.cutter == ell()
  expect work.stamps_over(Square(0, 1)).map(stamp => stamp.ways)
    == [[pose_at(0, 0, :upright)].list()]
}

test "icing from a bare chip turns the cutter to follow" {
  domino = Cutter { squares: [Offset(0, 0), Offset(1, 0)], cherry: Offset(1, 0) }
  var work = work_with(domino, [])
  ice(edit work, slab_of(["o*", "*."]), Square(0, 0), [Square(0, 1)])
  expect work.sketch.cutter == domino
  expect work.all_stamps() == [stamp_of(0, 0, [:right, :flipped_left], [])]
}

test "a cookie with no room beside its waiting icing isn't said to have a full cutter" {
  slab = slab_of([".....", "..o..", "....o"])
  var work = work_with(Cutter { squares: [Offset(0, 0), Offset(1, 0)], cherry: none }, [])
  work.put(stamp_of(2, 1, [:upright, :around], []))
  work.stamp(pose_at(4, 2, :left))
  corners = [Square(1, 0), Square(3, 0), Square(1, 2), Square(3, 2), Square(2, 0)]
  ice(edit work, slab, Square(2, 1), corners)
  expect work.sketch.size() == 2 and work.choices_at(Square(2, 1)).waiting == corners
  expect ice(edit work, slab, Square(2, 1), [Square(2, 2)]) fails Refusal.no_room
}

test "icing the last square from a bare chip keeps the other stamps fitting" {
  slab = two_ells_slab()
  var work = work_with(ell_stem(), [pose_at(0, 0, each(:upright, :flipped_around))])
  ice(edit work, slab, Square(3, 1), [Square(3, 0)])
  expect work.has_whole_cutter(slab) and work.misfits(slab).is_empty()
}

test "icing is refused where a cookie can't go" {
  slab = Slab { ..slab_of(["o.*.", ".o*.", "...."]), seams: [below(0, 0)] }
  var work = work_with(ell_stem(), [pose_at(0, 0, :upright)])
  chip = Square(0, 0)
  expect ice(edit work, slab, chip, [Square(-1, 0)]) fails Refusal.off_slab
  expect ice(edit work, slab, chip, [Square(0, 1)]) fails Refusal.border
  expect ice(edit work, slab, chip, [Square(1, 1)]) fails Refusal.second_chip
  expect ice(edit work, slab, chip, [Square(2, 1)]) fails Refusal.second_cherry
  expect ice(edit work, slab, Square(1, 1), []) fails Refusal.no_fit
}

test "turning goes through the ways that fit, and then lifts the stamp" {
  var work = work_with(ell_stem(), [pose_at(0, 0, :left)])
  for expected in [
    [pose_at(0, 0, :upright)].list(),
    [pose_at(0, 0, :flipped_around)],
    [],
    [pose_at(0, 0, :upright)],
  ] {
    turn(edit work, two_ells_slab(), Square(0, 0))
    expect work.poses() == expected
  }
}

test "a cut beside one cookie can be copied onto the others" {
  slab = two_ells_slab()
  var work = work_with(ell_stem(), [pose_at(0, 0, :upright), pose_at(3, 1, :around)])
  work.set_cut(slab, right_of(0, 1), true)
  expect not work.borders(slab).has(right_of(2, 0))
  copy_borders(edit work, slab, Square(3, 1))
  expect work.borders(slab).has(right_of(2, 0))
  expect work.sketch.frontier(4) == [Offset(0, 1)]
}

test "copying a cookie that has been cut out finishes the cutter" {
  var work = work_with(ell_stem(), [pose_at(3, 1, :around)])
  work.cuts = [below(1, 0), right_of(2, 0), below(2, 0), right_of(0, 1)]
  copy_borders(edit work, two_ells_slab(), Square(3, 1))
  expect work.sketch.cutter == ell()
}

test "a waiting square isn't taken for a border, and joins if the choice has come to be free" {
  (slab, chip) = (two_ells_slab(), Square(0, 0))
  var work = work_with(Cutter { squares: [Offset(0, 0), Offset(2, 0)], cherry: Offset(2, 0) }, [])
  work.put(stamp_of(0, 0, [:upright, :flipped_around], [Square(0, 1)]))
  is_free = each(false, true)
  if not is_free { work.stamp(pose_at(3, 1, :around)) }
  copy_borders(edit work, slab, chip)
  expect work.sketch.mark_at(Offset(-1, 0)) == :gap
  expect work.sketch.mark_at(Offset(0, 1)) == if is_free { some(Mark.dough) } else { none }
  expect work.stamps.has(chip) == is_free
}

test "the others can be stamped before the cherry is placed" {
  elbow = Cutter { squares: [Offset(0, 0), Offset(1, 0), Offset(1, 1)], cherry: none }
  slab = slab_of(["o.*o", "*..."])
  var work = work_with(elbow, [])
  expect stamp_known(edit work, slab) == :stamped(2)
  expect work == work_with(elbow, [pose_at(0, 0, :upright), pose_at(3, 0, :right)])
  expect stamp_known(edit work, slab) == :no_bare_chips
}

test "when stamping the others settles an open stamp, its waiting square joins the cutter" {
  var work = work_with(ell_stem(), [])
  work.put(stamp_of(0, 0, [:upright, :right], [Square(0, 1)]))
  expect stamp_known(edit work, two_ells_slab()) == :stamped(1)
  expect work == work_with(ell(), [pose_at(0, 0, :upright)])
}

test "plain dough where the cherry belongs is a mistake, and may strand a chip" {
  var work = work_with(Cutter { ..ell(), cherry: none }, [])
  expect stamp_known(edit work, two_ells_slab()) == :stranded(Square(0, 0))
}

test "copying borders, or icing a stamp's own squares, never puts a mistake in careful work" {
  set_time_limit(2m)
  var gained = 0, finished = 0
  for (serving, count) in [(Serving.nibble, 12), (:snack, 8), (:feast, 4)] {
    for number in 1..=count {
      puzzle = Tray { serving, number }.puzzle()
      slab = puzzle.slab
      var rng = random.new(number)
      for _ in 0..10 {
        work = careful_work(puzzle, edit rng)
        expect work.borders(slab).all(edge => puzzle.answer.separates(edge))
        for pose in work.poses() {
          var copied = copy work
          copy_borders(edit copied, slab, pose.chip)
          expect has_no_mistake(copied, puzzle) and copied.stamps == work.stamps
          expect work.borders(slab).all(edge => copied.borders(slab).has(edge))
          gained += copied.sketch.gaps.size - work.sketch.gaps.size
          if copied.sketch.size() > work.sketch.size() { finished += 1 }

          var iced = copy work
          cookie = slab.squares().filter(square => puzzle.answer.chip_of(square) == pose.chip)
          ice(edit iced, slab, pose.chip, cookie)
          expect has_no_mistake(iced, puzzle) and iced.has_whole_cutter(slab)
        }
      }
    }
  }

  expect gained > 0 and finished > 0
}

// The cookie's true way keeps every mark, so there's never a need to overrule one.
test "icing any of a bare chip's own squares keeps all the marks of careful work" {
  set_time_limit(2m)
  for (serving, count) in [(Serving.nibble, 12), (:snack, 8), (:feast, 4)] {
    for number in 1..=count {
      puzzle = Tray { serving, number }.puzzle()
      slab = puzzle.slab
      var rng = random.new(number)
      for _ in 0..10 {
        work = careful_work(puzzle, edit rng)
        marked = work.sketch.cutter.squares + work.sketch.gaps
        for pose in puzzle.answer.poses.filter(it => not work.stamps.has(it.chip)) {
          squares = puzzle.answer.cutter.cookie(pose)[..1 + rng.below(serving.squares)].list()
          var iced = copy work
          if squares.size == serving.squares and rng.chance(0.5) {
            copy_cookie(edit iced, slab, pose.chip, squares)
          } else {
            ice(edit iced, slab, pose.chip, squares)
          }

          expect marked.all(offset => iced.sketch.mark_at(offset) == work.sketch.mark_at(offset))
          expect squares.all(square => iced.stamps_over(square).any(it => it.chip == pose.chip))
        }
      }
    }
  }
}

type Near = Int where -5 <= it <= 5

type Move =
  | cut(u8, Bool)
  | mark(Near, Near, Mark?)
  | ice(u8, Near, Near)
  | scrape(u8)
  | turn(u8)
  | stamp(u8, Orientation)
  | copy_borders(u8)
  | stamp_others

fn Move.make(self, edit work: Work, slab: Slab) {
  (edges, chips) = (slab.inner_edges(), slab.chips())
  match self {
    :cut(at, is_cut) => work.set_cut(slab, edges[Int(at) % edges.size], is_cut)
    :mark(x, y, mark) => work.sketch.set(Offset(x, y), mark, slab.cookie_size())
    :ice(at, x, y) => {
      chip = chips[Int(at) % chips.size]
      ice(edit work, slab, chip, [Square(chip.x + x, chip.y + y)])
    }
    :scrape(at) => {
      square = slab.squares()[Int(at) % slab.toppings.size]
      if work.stamps_over(square).first() is some(stamp) { scrape(edit work, slab, stamp, square) }
    }
    :turn(at) => turn(edit work, slab, chips[Int(at) % chips.size])
    :stamp(at, orientation) =>
      settle(edit work, slab, Pose { chip: chips[Int(at) % chips.size], orientation })
    :copy_borders(at) => copy_borders(edit work, slab, chips[Int(at) % chips.size])
    :stamp_others => _ = stamp_known(edit work, slab)
  }
}

// The page reads its work back after each move, and sets aside any that doesn't suit the slab. So a
// move that broke this would wipe the player's tray.
test "whatever moves are made, the work can be saved and read back" (moves: List<Move>) {
  tray = Tray { serving: :snack, number: 4 }
  slab = tray.puzzle().slab
  var work = Work {}, diary = Diary {}
  for move in moves {
    var changed = copy work
    play(edit changed, slab, it => move.make(edit it, slab)) catch _ { continue }
    work = changed
    expect work.belongs_on(slab)
  }

  diary.record(tray, work)
  expect json.decode<Diary>(json.encode(diary)) == diary
}
