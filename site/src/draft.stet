// The player's one draft, which the browser keeps, and the steps to undo, which it doesn't.
import extra/undo { History }
import ./game
import ./playback
import ./rules/draft { Draft }
import ./rules/layout { Layout }
import ./rules/replay { Replay }
import ./saved_draft

pub var current = saved_draft.load()
tested claim @current == saved_draft.load()

pub live layout = @current.layout()

// Each step has its win with it, so undoing a change unlocks Share again. `is_flipped` changes
// at each flip and at no other edit, which the layouts alone couldn't tell apart. `lost_win`
// marks a step that a flip made by losing the win, until it's won again.
data Step { draft: Draft, is_flipped: Bool, lost_win: Bool }

var is_flipped = false
var lost_win = false
var history = History<Step>.new(max_steps: Size.largest())
live step = Step { draft: @current, is_flipped: @is_flipped, lost_win: @lost_win }
pub live can_undo = @history.can_undo()
pub live can_redo = @history.can_redo()

// The warning goes with the flip, so it doesn't come back when a later edit is undone.
var came_by_undo = false
pub live warns_of_lost_win = @lost_win and not @came_by_undo
tested claim if @warns_of_lost_win { @current is :unwon(_) and @can_undo }

fn save(next: Draft) {
  @current = next
  saved_draft.save(next)
}

// Takes up the draft that another tab has saved.
pub fn start_over() {
  @current = saved_draft.load()

  // Undo would erase the other tab's work.
  @history.clear()
  @lost_win = false
  discard_replay()
}

fn discard_replay() {
  if playback.replay is some(replay) and replay.garden_id is none { playback.forget() }
}

pub fn change_to(next: Layout) {
  saved_draft.catch_up()
  step_to(@current.changed_to(next))
}

// A copy has to be won, even if the draft was just the same.
pub fn start_from(copied: Layout) {
  saved_draft.catch_up()
  step_to(:unwon(copied))
}

pub fn flip() {
  saved_draft.catch_up()
  next = @current.flipped()
  if next != @current {
    step_to(next, loses_win: @current is :won(_) and next is :unwon(_))
    @is_flipped = not @is_flipped
  }

  game.mirror_aim()
}

fn step_to(next: Draft, loses_win: Bool = false) {
  if next == @current { return }
  @history.record(@step)
  @lost_win = loses_win
  @came_by_undo = false
  save(next)
  discard_replay()
}

pub fn undo() { go_through_history(is_back: true) }
pub fn redo() { go_through_history(is_back: false) }

fn go_through_history(is_back: Bool = true) {
  saved_draft.catch_up()
  var next = copy @step
  has_moved = if is_back { @history.undo(edit next) } else { @history.redo(edit next) }
  if not has_moved { return }
  if next.is_flipped != @is_flipped { game.mirror_aim() }
  @is_flipped = next.is_flipped
  @lost_win = next.lost_win
  @came_by_undo = is_back
  save(next.draft)
  discard_replay()
}

pub fn count_throw(replay: Replay) {
  saved_draft.catch_up()
  next = @current.after(replay)
  if next == @current { return }
  @lost_win = false
  save(next)
}
