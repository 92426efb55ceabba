// The player's one draft, which the browser keeps, and the steps to undo, which it doesn't.
import storage
import extra/undo { History }
import widgets/toasts
import ./game
import ./playback
import ./rules/draft { Draft, parse_draft }
import ./rules/layout { Layout }
import ./rules/replay { Replay }
import ./words { lost_win }

live saved = storage.slot("draft", "", shows_notice: false, on.outside_change: follow_other_tab())
pub live current = parse_draft(@saved.value) else Draft.unwon(Layout.empty())
pub live layout = @current.layout()
pub live is_unsaved = @saved.has_failed

// Each step has its win with it, so undoing a change unlocks Share again. `is_flipped` changes
// at each flip and at no other edit, which the layouts alone couldn't tell apart.
data Step { draft: Draft, is_flipped: Bool }

var is_flipped = false
var history = History<Step>.new(max_steps: Size.largest())
live step = Step { draft: @current, is_flipped: @is_flipped }
pub live can_undo = @history.can_undo()
pub live can_redo = @history.can_redo()

pub fn save(draft: Draft) { @saved.set(draft.code()) }

// A tab that has been asleep may not have heard what another has done to the draft.
pub fn catch_up() { @saved.read_again() }

// Undo would erase the other tab's work.
fn follow_other_tab() {
  @history.clear()
  discard_replay()
}

fn discard_replay() {
  if playback.replay is some(replay) and replay.garden_id is none { playback.forget() }
}

pub fn change_to(next: Layout) {
  catch_up()
  step_to(@current.changed_to(next))
}

// A copy has to be won, even if the draft was just the same.
pub fn start_from(copied: Layout) {
  catch_up()
  step_to(:unwon(copied))
}

pub fn flip() {
  catch_up()
  next = @current.flipped()
  if @current is :won(_) and next is :unwon(_) {
    toasts.show(lost_win, kind: :warning, duration: 12s)
  }

  if next != @current {
    step_to(next)
    @is_flipped = not @is_flipped
  }

  game.mirror_aim()
}

fn step_to(next: Draft) {
  if next == @current { return }
  @history.record(@step)
  save(next)
  discard_replay()
}

pub fn undo() { go_through_history(is_back: true) }
pub fn redo() { go_through_history(is_back: false) }

fn go_through_history(is_back: Bool = true) {
  catch_up()
  var next = copy @step
  has_moved = if is_back { @history.undo(edit next) } else { @history.redo(edit next) }
  if not has_moved { return }
  if next.is_flipped != @is_flipped { game.mirror_aim() }
  @is_flipped = next.is_flipped
  save(next.draft)
  discard_replay()
}

pub fn count_throw(replay: Replay) {
  catch_up()
  next = @current.after(replay)
  if next != @current { save(next) }
}
