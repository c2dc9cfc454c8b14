// The game's state: which tray is out, and what the player has done on it.
import router
import storage
import extra/undo
import ./rules/grid { Square }
import ./rules/hints { hint_for }
import ./rules/moves
import ./rules/diary { Diary }
import ./rules/pieces { are_solution, pieces_of }
import ./rules/refusal { Refusal }
import ./rules/work { Work }
import ./rules/tray { Serving, Tray }

live saved = storage.slot("diary", Diary {}, on.outside_change: drop_stale_history())
pub live diary = @saved.value
pub var history = undo.History<Work>.new()

// The work as this tab last saved it, which is what the history's steps lead from.
var own_work = Work()

// This is read once, so that a move in another tab doesn't change this one's tray.
var resumed = @diary.last_played

pub live tray = addressed_tray() else @resumed
pub live puzzle = @tray.puzzle()
pub live slab = @puzzle.slab

pub live work = if @diary.works.get(@tray) is some(kept) and kept.belongs_on(@slab) {
  kept
} else {
  Work()
}

live borders = @work.borders(@slab)
pub live pieces = pieces_of(@slab, @borders)
pub live is_solved = are_solution(@borders, @puzzle)

// When a cut goes wrong it spoils both sides, and marking the smaller one shows where to look.
pub live burnt_piece =
  @pieces.filter(piece => piece.is_spoiled(@slab)).min_by(piece => piece.squares.size)

// What a message is about. One about a cookie goes when another is picked, and a hint puts rings on
// its squares.
pub type Topic = slab | cookie(chip: Square) | hint(rings: List<Square>)

// What the page has to say about the last move, such as why it was refused, and the work after it.
pub data Notice { topic: Topic, text: Text, work: Work }

var last_notice: Notice? = none

// Another tab may have changed the work since, and then the notice is out of date.
pub live notice = if @last_notice?.work == @work { @last_notice } else { none }

task change_trays {
  restart on @tray

  @last_notice = none
  @history.clear()
}

// Undo would erase what another tab has done to this tray, so its steps go when that happens.
fn drop_stale_history() {
  if @work != @own_work { @history.clear() }
}

// Every move goes through here, and gives back what it returns. One that fails changes nothing.
pub fn play<T: Owned, E>(move: fn(edit Work) -> T fails E) -> T fails E {
  var changed = @work
  answer = moves.play(edit changed, @slab, move)
  step_to(changed)
  answer
}

pub type Outcome = changed | unchanged | refused

// Plays a move that may be refused, and says why if it is.
pub fn attempt(topic: Topic, move: fn(edit Work) fails Refusal) -> ignorable Outcome {
  before = @work
  play(move) catch refusal {
    say(topic, refusal.message)
    return :refused
  }

  if @work == before { :unchanged } else { :changed }
}

pub fn start_over() { step_to(Work()) }

pub fn undo_move() {
  var earlier = @work
  if @history.undo(edit earlier) { save(earlier) }
}

pub fn redo_move() {
  var later = @work
  if @history.redo(edit later) { save(later) }
}

fn step_to(take changed: Work) {
  @last_notice = none
  if changed == @work { return }
  @history.record(@work)
  save(changed)
}

fn save(take changed: Work) {
  played = @tray
  @last_notice = none
  @own_work = changed
  solves = are_solution(changed.borders(@slab), @puzzle)
  cutter = @puzzle.answer.cutter
  @saved.change(it => {
    it.record(played, changed)
    if solves { it.jar[played] = cutter }
  })
}

pub fn say(topic: Topic, text: Str) { @last_notice = Notice { topic, text, work: @work } }

pub fn drop_notice_of_other_cookie(picked: Square) {
  if @last_notice?.topic is some(:cookie(chip)) and chip != picked { @last_notice = none }
}

pub fn take_hint() {
  hint = hint_for(@work, @puzzle) else return
  attempt(:slab, work => hint.step.apply(edit work, @slab))
  say(:hint(hint.spotlight), hint.text)
}

fn addressed_tray() -> Tray? {
  serving = try Serving.from_name(try router.query("size"))
  named = Tray { serving, number: try (try router.query("tray")).to_int() }
  if named.has_address() { named } else { none }
}

pub fn address_of(wanted: Tray) -> Href { "?size={wanted.serving.name}&tray={wanted.number}" }
