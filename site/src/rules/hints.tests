import ./careful { muddled_work, open_slip, open_work, prices_of_repair, slip }
import ./samples { first_trays, rng_for }
import ./pieces { are_solution }
import ./tray { Serving, Tray }
import ./moves

// Follows the hints until there are no more, by when they have to have solved the tray.
fn hints_to_the_end(take work: Work, puzzle: Puzzle) -> List<Hint> {
  var hints = List<Hint>()
  while hint_for(work, puzzle) is some(hint) {
    moves.play(edit work, puzzle.slab, it => hint.step.apply(edit it, puzzle.slab))
    hints.push(hint)
    expect hints.size < 200
  }

  expect are_solution(work.borders(puzzle.slab), puzzle)
  hints
}

// The deductions never see the answer, so a false one would cost extra hints to take back.
test "hints solve a fresh tray without a wrong step, and mostly without peeking" {
  set_time_limit(2m)
  serving = Serving.all[each(0..4)]
  var hints = List<Hint>()
  for number in 1..=10 {
    steps = hints_to_the_end(Work(), Tray { serving, number }.puzzle())
    expect steps.size == serving.squares - 1 + serving.cookies
    hints.append(steps)
  }

  expect hints.count(hint => hint.text.starts_with("A peek")) < hints.size / 3
}

type Loss = cut | mark | stamp

fn loss_of(step: Step) -> Loss? {
  match step {
    :mend(_) => :cut
    :mark(_, none) => :mark
    :lift(_) => :stamp
    else => none
  }
}

// Taking something back may let a whole cookie settle, which changes what's left to take back. So
// a repair lets none settle, and `branches` has the work that a player would have had at each such
// step.
data Repair { work: Work, losses: List<Loss> = [], branches: List<Work> = [] }

fn repair_by_hints(work: Work, puzzle: Puzzle) -> Repair {
  var repair = Repair { work }
  while hint_for(repair.work, puzzle) is some(hint) and loss_of(hint.step) is some(loss) {
    var played = copy repair.work
    moves.play(edit played, puzzle.slab, it => hint.step.apply(edit it, puzzle.slab))
    hint.step.apply(edit repair.work, puzzle.slab)
    if played != repair.work { repair.branches.push(played) }
    repair.losses.push(loss)
  }

  repair
}

// Returns how many marks and stamps the hints took back. Each branch is counted afresh.
fn expect_least_taken_back(work: Work, puzzle: Puzzle) -> (Int, Int) {
  repair = repair_by_hints(work, puzzle)
  for branch in repair.branches { _ = expect_least_taken_back(branch, puzzle) }
  (losses, rest) = (repair.losses, hints_to_the_end(repair.work, puzzle))
  expect rest.all(hint => loss_of(hint.step) is none) and losses.size + rest.size < 200
  expect losses == losses.sorted_by(it => Int(it))
  expect losses.count(it => it == :cut) == work.cuts.count(cut => not puzzle.answer.separates(cut))
  (marks, stamps) = (losses.count(it => it == :mark), losses.count(it => it == :stamp))
  for (other_marks, other_stamps) in prices_of_repair(work, puzzle) {
    expect marks + stamps <= other_marks + other_stamps
    expect marks + stamps < other_marks + other_stamps or marks <= other_marks
  }

  (marks, stamps)
}

test "hints take back no more than they must, and in a tie they spare the marks" {
  set_time_limit(4m)
  var stamps_spared = 0, ties = 0
  for tray in first_trays(nibbles: 16, snacks: 8, feasts: 4, giants: 2) {
    puzzle = tray.puzzle()
    var rng = rng_for(tray)
    for round in 0..12 {
      var work = muddled_work(puzzle, edit rng)
      for _ in 0..round % 4 { slip(edit work, puzzle.slab, edit rng) }
      (marks, stamps) = expect_least_taken_back(work, puzzle)
      prices = prices_of_repair(work, puzzle)
      if prices.any(it => it.0 < marks) { stamps_spared += 1 }
      if prices.any(it => it.0 > marks and it.0 + it.1 == marks + stamps) { ties += 1 }
    }
  }

  expect stamps_spared >= 20 and ties >= 20
}

test "hints lift an open stamp as one, and only if it's wrong" {
  set_time_limit(4m)
  var lifted = 0
  for tray in first_trays(nibbles: 16, snacks: 8, feasts: 4, giants: 2) {
    puzzle = tray.puzzle()
    var rng = rng_for(tray)
    for round in 0..8 {
      var work = open_work(puzzle, edit rng)
      for _ in 0..round % 4 { open_slip(edit work, puzzle.slab, edit rng) }
      if round >= 4 { slip(edit work, puzzle.slab, edit rng) }
      lifted += expect_least_taken_back(work, puzzle).1
    }
  }

  expect lifted >= 100
}

type Near = Int where -2 <= it <= 2
type Scribble = cut(u8) | mark(Near, Near, Mark) | stamp(u8, Orientation)

const snack_tray = Tray { serving: :snack, number: 1 }

test "hints lead out of any mess" (scribbles: List<Scribble>) {
  snack = snack_tray.puzzle()
  (edges, chips) = (snack.slab.inner_edges(), snack.slab.chips())
  var work = Work()
  for scribble in scribbles {
    match scribble {
      :cut(at) => work.set_cut(snack.slab, edges[Int(at) % edges.size], true)
      :mark(x, y, mark) => work.sketch.set(Offset(x, y), mark, 5) catch _ {}
      :stamp(at, orientation) =>
        work.put(Stamp.settled(Pose { chip: chips[Int(at) % chips.size], orientation }))
    }
  }

  expect work.belongs_on(snack.slab)
  _ = expect_least_taken_back(work, snack)
}

test "a right cutter is no mistake, whichever way up it's drawn" (orientation: Orientation) {
  snack = snack_tray.puzzle()
  answer = turned(snack.answer, orientation)
  expect answer.divides(snack.slab)
  expect hint_for(samples.work_with(answer.cutter, answer.poses), snack) is none
}

fn next_hint(work: Work, serving: Serving, number: Int) -> Text {
  (hint_for(work, Tray { serving, number }.puzzle()) else panic("it isn't solved")).text
}

test "the cherry's spacing isn't called the only one while another fits beside the marked square" {
  var work = Work()
  work.sketch.set(Offset(0, -1), :dough, 5)
  expect next_hint(work, :snack, 37).starts_with("A peek")
}

test "a hint admits to a peek if a mark or a stamp leaves two places for the cherry at one spacing" {
  expect next_hint(Work(), :nibble, 1).starts_with("Every chip needs a cherry")
  var work = Work()
  each(
    work.sketch.set(Offset(0, -1), :dough, 4),
    work.put(Stamp.settled(samples.pose_at(2, 0, :upright))),
  )
  expect next_hint(work, :nibble, 1).starts_with("A peek")
}
