// A hint takes back a mistake if there is one. Otherwise it makes one step, and gives the reason or
// admits to having looked at the answer.
import ./cutter { Cutter }
import ./deduction { Deduction, deduce, is_only_place_for_cherry }
import ./division { Division }
import ./grid { Edge, Offset, Square }
import ./pose { Orientation, Pose, probe }
import ./puzzle { Puzzle }
import ./settling
import ./sketch { Mark }
import ./slab { Slab }
import ./stamp { Stamp }
import ./work { Work }

pub type Step = mend(Edge) | mark(Offset, Mark?) | lift(Square) | stamp(Pose)

// `spotlight` has the squares that the text is about.
pub data Hint { step: Step, text: Text, spotlight: List<Square> }

pub fn Step.apply(self, edit work: Work, slab: Slab) {
  match self {
    :mend(edge) => work.set_cut(slab, edge, false)
    :mark(offset, mark) => work.sketch.set(offset, mark, slab.cookie_size())
    :lift(chip) => work.lift(chip)
    :stamp(pose) => settling.settle(edit work, slab, pose)
  }
}

// Returns none once the cutter is whole and settled on every chip.
pub fn hint_for(work: Work, puzzle: Puzzle) -> Hint? {
  answer = as_the_player_holds_it(puzzle.answer, work)
  if mistake(work, answer) is some(hint) { return hint }
  if not work.sketch.cutter.has_cherry() { return cherry_hint(work, puzzle.slab, answer) }
  if deduce(work, puzzle.slab) is some(found) { return explained(found, work) }
  peek(work, puzzle.slab, answer)
}

// The player may draw the cutter any way up, so this picks the way that leaves the least to take
// back. A tie goes to the one that keeps more of the cutter.
fn as_the_player_holds_it(answer: Division, work: Work) -> Division {
  each_way_up(answer).min_by(choice => {
    marks = wrong_marks(work, choice).size
    (marks + wrong_stamps(work, choice).size, marks)
  }) else panic("there are eight choices")
}

fn each_way_up(answer: Division) -> List<Division> {
  Orientation.all.map(orientation => turned(answer, orientation))
}

// The same cookies, described by a cutter that has been turned.
fn turned(answer: Division, orientation: Orientation) -> Division {
  cutter = Cutter {
    squares: answer.cutter.squares.map(offset => orientation.apply(offset)),
    cherry: answer.cutter.cherry.map(offset => orientation.apply(offset)),
  }

  poses = answer.poses.flat_map(
    pose => Pose.all_at(pose.chip)
      .filter(other => other.place(orientation.apply(probe)) == pose.place(probe))
  )
  Division { cutter, poses }
}

fn wrong_marks(work: Work, answer: Division) -> List<Offset> {
  (drawn, real) = (work.sketch.cutter, answer.cutter)
  drawn.squares.filter(
    offset => not real.squares.has(offset) or drawn.topping(offset) != real.topping(offset)
  ) + work.sketch.gaps.filter(gap => real.squares.has(gap))
}

fn wrong_stamps(work: Work, answer: Division) -> List<Stamp> {
  work.all_stamps().filter(
    stamp => not stamp.ways.any(way => answer.poses.has(way)) or waits_wrongly(stamp, answer)
  )
}

fn waits_wrongly(stamp: Stamp, answer: Division) -> Bool {
  stamp.waiting.any(square => answer.chip_of(square) != stamp.chip)
}

fn mistake(work: Work, answer: Division) -> Hint? {
  if work.cuts.first_where(cut => not answer.separates(cut)) is some(cut) {
    text = "These two squares are in the same cookie, so the cut between them has been mended."
    return Hint { step: :mend(cut), text, spotlight: [cut.first, cut.second] }
  }

  if wrong_marks(work, answer).last() is some(offset) {
    text = if each_way_up(answer).any(other => wrong_marks(work, other).is_empty()) {
      "One square of your cutter doesn't suit the way your stamps lie, and has been cleared."
    } else {
      "One square of your cutter was marked wrongly, and has been cleared."
    }

    return Hint { step: :mark(offset, none), text, spotlight: images_of(offset, work) }
  }

  stamp = try wrong_stamps(work, answer).last()
  text = if waits_wrongly(stamp, answer) {
    "A waiting square belongs to another cookie, so this stamp has been lifted."
  } else if stamp.is_open() {
    "This cookie lies in none of the ways that were open, so its stamp has been lifted."
  } else {
    "This cookie is turned or flipped another way, so its stamp has been lifted."
  }

  Hint { step: :lift(stamp.chip), text, spotlight: [stamp.chip] }
}

fn images_of(offset: Offset, work: Work) -> List<Square> {
  work.all_stamps().filter_map(stamp => stamp.place(offset))
}

fn cherry_hint(work: Work, slab: Slab, answer: Division) -> Hint? {
  cherry = try answer.cutter.cherry
  pose = work.settled_poses().first() else answer.poses[0]
  text = if is_only_place_for_cherry(work, slab, cherry) {
    "Every chip needs a cherry the same distance away, and only this spacing works for them all."
  } else {
    "A peek at the answer: this chip and this cherry are in the same cookie."
  }

  Hint { step: :mark(cherry, :cherry), text, spotlight: [pose.chip, pose.place(cherry)] }
}

fn explained(found: Deduction, work: Work) -> Hint {
  match found {
    :only_way(pose) => Hint {
      step: :stamp(pose),
      text: if work.is_open(pose.chip) {
        "Your cutter fits on this chip in only one way of those that were open."
      } else {
        "Your cutter fits on this chip in only one way."
      },
      spotlight: [pose.chip],
    }
    :only_growth(offset) => Hint {
      step: :mark(offset, :dough),
      text: "The cutter needed another square, and every cookie had room for only one beside it.",
      spotlight: images_of(offset, work),
    }
    :only_owner(square, pose) if work.is_settled(pose.chip) => Hint {
      step: :mark(pose.offset_of(square), :dough),
      text: "Only one cookie can take this square, so every cookie has one like it.",
      spotlight: [square],
    }
    :only_owner(square, pose) => Hint {
      step: :stamp(pose),
      text: "Only this chip's cookie can take this square, and only if it lies this way.",
      spotlight: [pose.chip, square],
    }
  }
}

// A square of the cutter tells more than an orientation does, once there's a settled stamp to show
// it.
fn peek(work: Work, slab: Slab, answer: Division) -> Hint? {
  missing = answer.cutter.squares.first_where(offset => work.sketch.mark_at(offset) is none)
  if missing is some(offset) and not work.settled_poses().is_empty() {
    text = "A peek at the answer: every cookie has this square."
    return Hint { step: :mark(offset, :dough), text, spotlight: images_of(offset, work) }
  }

  unsettled = answer.poses.filter(pose => not work.is_settled(pose.chip))
  pose = try unsettled.min_by(other => work.ways_at(slab, other.chip).size)
  is_free_choice =
    work.sketch.gaps.is_empty() and work.is_free_choice(work.ways_at(slab, pose.chip))
  text = if not is_free_choice {
    "A peek at the answer: this cookie lies this way."
  } else if work.open_chips().is_empty() {
    "Your cutter covers the same squares here either way, so the first stamp can be either one."
  } else {
    "Your cutter covers the same squares here either way, so the first to settle can take either."
  }

  Hint { step: :stamp(pose), text, spotlight: [pose.chip] }
}
