// The player's one draft, which the browser keeps, and the steps to undo, which it doesn't.
import storage
import extra/undo { History }
import widgets/toasts
import ./game
import ./playback
import ./rules/draft { Draft, parse_draft }
import ./rules/layout { Layout }
import ./rules/replay { Replay }
import ./words { replaced }

// Once its save has failed, a slot stops following other tabs. So the one that's read never saves.
live saved = storage.slot("draft", "", on.outside_change: follow_other_tab())
live writer = storage.slot("draft", "", shows_notice: false)

// This tab's draft, which is the saved one unless it has changes that couldn't be saved.
var code = @saved.value
pub var is_unsaved = false
tested claim @is_unsaved == (@code != @saved.value)

pub live current = parse_draft(@code) else Draft.unwon(Layout.empty())
pub live layout = @current.layout()

// Each step has its win with it, so undoing a change unlocks Share again. `is_flipped` changes
// at each flip and at no other edit, which the layouts alone couldn't tell apart. `lost_win`
// marks a step that a flip made by losing the win, until it's won again.
data Step { draft: Draft, is_flipped: Bool, lost_win: Bool }

var is_flipped = false
var lost_win = false
var history = History<Step>.new(max_steps: Size.largest())
live step = Step { draft: @current, is_flipped: @is_flipped, lost_win: @lost_win }
pub live can_undo = @history.can_undo()
pub live can_redo = @history.can_redo()

// The warning goes with the flip, so it doesn't come back when a later edit is undone.
var came_by_undo = false
pub live warns_of_lost_win = @lost_win and not @came_by_undo
tested claim if @warns_of_lost_win { @current is :unwon(_) and @can_undo }

pub fn save(draft: Draft) {
  @code = draft.code()
  @writer.set(@code)
  @is_unsaved = @writer.has_failed and @code != @saved.value
  catch_up()
}

// A tab that has been asleep may not have heard what another has done to the draft.
pub fn catch_up() { @saved.read_again() }

fn follow_other_tab() {
  had_unsaved = @is_unsaved
  @is_unsaved = @code != @saved.value

  // The slot also hears this tab's own saves, and a storage that's been cleared to make room.
  is_own_save = not had_unsaved and @code == @saved.value
  if is_own_save or (had_unsaved and @saved.found is none) { return }

  // The player is probably in the other tab, so this waits to be read.
  if had_unsaved and @code != @saved.value { toasts.show(replaced, kind: :warning, duration: 0s) }
  @code = @saved.value
  @is_unsaved = false

  // Undo would erase the other tab's work.
  @history.clear()
  @lost_win = false
  discard_replay()
}

fn discard_replay() {
  if playback.replay is some(replay) and replay.garden_id is none { playback.forget() }
}

pub fn change_to(next: Layout) {
  catch_up()
  step_to(@current.changed_to(next))
}

// A copy has to be won, even if the draft was just the same.
pub fn start_from(copied: Layout) {
  catch_up()
  step_to(:unwon(copied))
}

pub fn flip() {
  catch_up()
  next = @current.flipped()
  if next != @current {
    step_to(next, loses_win: @current is :won(_) and next is :unwon(_))
    @is_flipped = not @is_flipped
  }

  game.mirror_aim()
}

fn step_to(next: Draft, loses_win: Bool = false) {
  if next == @current { return }
  @history.record(@step)
  @lost_win = loses_win
  @came_by_undo = false
  save(next)
  discard_replay()
}

pub fn undo() { go_through_history(is_back: true) }
pub fn redo() { go_through_history(is_back: false) }

fn go_through_history(is_back: Bool = true) {
  catch_up()
  var next = copy @step
  has_moved = if is_back { @history.undo(edit next) } else { @history.redo(edit next) }
  if not has_moved { return }
  if next.is_flipped != @is_flipped { game.mirror_aim() }
  @is_flipped = next.is_flipped
  @lost_win = next.lost_win
  @came_by_undo = is_back
  save(next.draft)
  discard_replay()
}

pub fn count_throw(replay: Replay) {
  catch_up()
  next = @current.after(replay)
  if next == @current { return }
  @lost_win = false
  save(next)
}
