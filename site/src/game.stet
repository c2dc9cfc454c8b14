// The game's state: which tray is out, and what the player has done on it.
import router
import storage
import extra/undo
import ./rules/grid { Square }
import ./rules/hints { hint_for }
import ./rules/moves
import ./rules/diary { Diary }
import ./rules/pieces { are_solution, pieces_of }
import ./rules/refusal { Refusal }
import ./rules/work { Work }
import ./rules/tray { Serving, Tray }

live saved = storage.slot("diary", Diary {}, on.outside_change: drop_stale_history())
pub live diary = @saved.value
pub var history = undo.History<Work>.new()

// The work as this tab last saved it, which is what the history's steps lead from.
var own_work = Work()

// This is read once, so that a move in another tab doesn't change this one's tray.
var resumed = @diary.last_played

pub live tray = addressed_tray() else @resumed
pub live puzzle = @tray.puzzle()
pub live slab = @puzzle.slab

pub live work = if @diary.works.get(@tray) is some(kept) and kept.belongs_on(@slab) {
  kept
} else {
  Work()
}

live borders = @work.borders(@slab)
pub live pieces = pieces_of(@slab, @borders)
pub live is_solved = are_solution(@borders, @puzzle)

// When a cut goes wrong it spoils both sides, and marking the smaller one shows where to look.
pub live burnt_piece =
  @pieces.filter(piece => piece.is_spoiled(@slab)).min_by(piece => piece.squares.size)

// What the page has to say about the last move, such as why it was refused. If that's about one
// cookie, `chip` says which.
pub data Notice { text: Text, about: Work, chip: Square? = none, spotlight: List<Square> = [] }

var last_notice: Notice? = none

// Another tab may have changed the work since, and then the notice is out of date.
pub live notice = if @last_notice?.about == @work { @last_notice } else { none }

task change_trays {
  restart on @tray

  @last_notice = none
  @history.clear()
}

// Undo would erase what another tab has done to this tray, so its steps go when that happens.
fn drop_stale_history() {
  if @work != @own_work { @history.clear() }
}

// Every move goes through here. One that's refused changes nothing. A move on one cookie gives its
// chip.
pub fn change(move: fn(edit Work) fails Refusal, chip: Square? = none) {
  var changed = @work
  moves.play(edit changed, @slab, move) catch refusal { return say(refusal.message, chip: chip) }
  step_to(changed)
}

pub fn start_over() { step_to(Work()) }

pub fn undo_move() {
  var earlier = @work
  if @history.undo(edit earlier) { save(earlier) }
}

pub fn redo_move() {
  var later = @work
  if @history.redo(edit later) { save(later) }
}

fn step_to(take changed: Work) {
  @last_notice = none
  if changed == @work { return }
  @history.record(@work)
  save(changed)
}

fn save(take changed: Work) {
  played = @tray
  @last_notice = none
  @own_work = changed
  solves = are_solution(changed.borders(@slab), @puzzle)
  cutter = @puzzle.answer.cutter
  @saved.change(it => {
    it.record(played, changed)
    if solves { it.jar[played] = cutter }
  })
}

pub fn say(text: Str, chip: Square? = none) { @last_notice = Notice { text, about: @work, chip } }

pub fn drop_notice_of_other_cookie(picked: Square) {
  if @last_notice?.chip is some(chip) and chip != picked { @last_notice = none }
}

pub fn take_hint() {
  hint = hint_for(@work, @puzzle) else return
  change(work => hint.step.apply(edit work, @slab))
  @last_notice = Notice { text: hint.text, about: @work, spotlight: hint.spotlight }
}

fn addressed_tray() -> Tray? {
  serving = try Serving.from_name(try router.query("size"))
  named = Tray { serving, number: try (try router.query("tray")).to_int() }
  if named.has_address() { named } else { none }
}

pub fn address_of(wanted: Tray) -> Href { "?size={wanted.serving.name}&tray={wanted.number}" }
