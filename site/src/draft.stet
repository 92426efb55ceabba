// The player's one draft, which the browser keeps, and the steps to undo, which it doesn't.
// Every change catches up with other tabs first, so that it builds on what's saved.
import ./aim
import ./playback
import ./rules/layout { Layout }
import ./rules/replay { Replay }
import ./rules/steps { Cause, Steps }
import ./saved_draft

var steps = Steps(saved_draft.load())

pub live current = @steps.draft()
pub live layout = @current.layout()
pub live can_undo = @steps.can_undo()
pub live can_redo = @steps.can_redo()
pub live warns_of_lost_win = @steps.warns_of_lost_win

tested claim @current == saved_draft.load()
tested claim if @warns_of_lost_win { @current is :unwon(_) and @can_undo }

pub fn change_to(next: Layout) {
  saved_draft.catch_up()
  if @steps.change_to(@current.changed_to(next)) { finish_step() }
}

// A copy has to be won, even if the draft was just the same.
pub fn start_from(copied: Layout) {
  saved_draft.catch_up()
  if @steps.change_to(:unwon(copied)) { finish_step() }
}

pub fn flip() {
  saved_draft.catch_up()
  if @steps.flip() { finish_step() }
  aim.mirror()
}

pub fn undo() {
  saved_draft.catch_up()
  if @steps.undo() is some(cause) { retrace(cause) }
}

pub fn redo() {
  saved_draft.catch_up()
  if @steps.redo() is some(cause) { retrace(cause) }
}

pub fn count_throw(replay: Replay) {
  saved_draft.catch_up()
  if @steps.count_throw(replay) { saved_draft.save(@current) }
}

// Takes up the draft that another tab has saved. The steps go, or Undo would erase that tab's work.
pub fn start_over() {
  @steps = Steps(saved_draft.load())
  discard_replay()
}

fn retrace(cause: Cause) {
  if cause.is_flip { aim.mirror() }
  finish_step()
}

fn finish_step() {
  saved_draft.save(@current)
  discard_replay()
}

fn discard_replay() {
  if playback.replay is some(replay) and replay.garden_id is none { playback.forget() }
}
