// The draft with its steps to undo and redo, and the warning that a flip has lost its win.
import extra/undo { History }
import ./draft { Draft }
import ./replay { Replay }

// What made a step out of the one before it. The layouts alone couldn't tell a flip from an edit
// that mirrors them by hand. A flip is only a `losing_flip` until its step is won again.
pub table Cause | is_flip: Bool {
  change        | false
  flip          | true
  losing_flip   | true
}

// Each step has its win with it, so undoing a change unlocks Share again.
data Step { draft: Draft, cause: Cause }

pub type Steps {
  now: Step,
  history: History<Step> = History<Step>.new(max_steps: Size.largest()),
  // This is set on going forward to a losing flip, and not on coming back to one from a later edit.
  pub readonly warns_of_lost_win: Bool = false,
}

pub fn Steps.new(draft: Draft) -> Steps { Steps { now: Step { draft, cause: :change } } }

pub fn Steps.draft(self) -> Draft { @now.draft }
pub fn Steps.can_undo(self) -> Bool { @history.can_undo() }
pub fn Steps.can_redo(self) -> Bool { @history.can_redo() }

// This and `flip` return false, and add no step, if the draft would be the same.
pub fn Steps.change_to(edit self, next: Draft) -> Bool { @add(next, :change) }

pub fn Steps.flip(edit self) -> Bool {
  next = @now.draft.flipped()
  @add(next, if @now.draft is :won(_) and next is :unwon(_) { :losing_flip } else { :flip })
}

fn Steps.add(edit self, draft: Draft, cause: Cause) -> Bool {
  if draft == @now.draft { return false }
  @history.record(replace(edit @now, Step { draft, cause }))
  @warns_of_lost_win = cause == :losing_flip
  true
}

// This and `redo` return the cause of the step that was undone or redone, if there was one.
pub fn Steps.undo(edit self) -> Cause? {
  undone = @now.cause
  if not @history.undo(edit @now) { return none }
  @warns_of_lost_win = false
  undone
}

pub fn Steps.redo(edit self) -> Cause? {
  if not @history.redo(edit @now) { return none }
  @warns_of_lost_win = @now.cause == :losing_flip
  @now.cause
}

// A win belongs to the step that it was made in. Returns false if the draft is as it was.
pub fn Steps.count_throw(edit self, replay: Replay) -> Bool {
  next = @now.draft.after(replay)
  if next == @now.draft { return false }
  @now = Step { draft: next, cause: if @now.cause.is_flip { :flip } else { :change } }
  @warns_of_lost_win = false
  true
}
