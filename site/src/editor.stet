// The tool that the maker has chosen, and the edit that's under way.
import ./aim
import ./draft
import ./game
import ./rules/chase
import ./rules/editing { Hold, Tool, piece_near, take_hold }
import ./rules/garden { inside_fence }
import ./rules/geometry { Vector }
import ./rules/layout { Layout }
import ./rules/limits { Limit }
import ./rules/piece { Peg, nearest_peg }
import ./saved_draft

// The keys work as one more pointer, with an id that no browser gives to a real one.
pub const keyboard = -1

// A piece can always be picked up from this far away.
pub const least_reach = 30.0

data Grip { pointer: Int, hold: Hold, snap: F64 }

pub var tool = Tool.weed
pub var cursor = Peg { across: 450, out: 240 }
var grip: Grip? = none
var last_refusal: Limit? = none

// The draft itself only changes when a piece is let go. Until then, this is what that would do.
live outcome = outcome_of(@grip, @cursor, draft.layout)
live shown = @outcome.0
pub live refusal = if @grip is none { @last_refusal } else { @outcome.1 }
pub live held = if @grip is some(grip) { grip.hold.piece_at(@cursor, grip.snap) } else { none }
pub live is_held_by_keys = @grip?.pointer == keyboard
pub live nearby = if @grip is none { piece_near(draft.layout, @cursor, least_reach) } else { none }
pub live forecast = chase.run(@shown.garden(), aim.throw)

fn outcome_of(current: Grip?, peg: Peg, layout: Layout) -> (Layout, Limit?) {
  Grip { hold, snap, .. } = current else return (layout, none)
  (hold.layout_at(peg, snap) catch limit { return (layout, limit) }, none)
}

// A throw, Undo, Clear or another tab's edit ends a drag.
task let_go_on_change {
  restart on game.is_editing, draft.layout

  let_go()
}

pub fn let_go() {
  @grip = none
  @last_refusal = none
}

pub fn choose(tool: Tool) {
  let_go()
  @tool = tool
}

// This ends a drag even if the layout is its own mirror image, and so doesn't change.
pub fn flip() {
  let_go()
  draft.flip()
}

pub fn press(pointer: Int, peg: Peg, reach: F64, snap: F64) {
  if @grip is some(grip) and grip.pointer != pointer and not @is_held_by_keys { return }
  let_go()
  saved_draft.catch_up()
  @cursor = peg
  @grip = Grip { pointer, hold: take_hold(draft.layout, @tool, peg, reach) else return, snap }
}

pub fn move(pointer: Int, peg: Peg) {
  if @grip is none or @grip?.pointer == pointer { @cursor = peg }
}

pub fn release(pointer: Int) {
  ended = @grip else return
  if ended.pointer != pointer { return }
  saved_draft.catch_up()
  (layout, limit) = @outcome
  let_go()
  if ended.hold.before != draft.layout { return }
  @last_refusal = limit
  draft.change_to(layout)
}

pub fn cancel(pointer: Int) {
  if @grip?.pointer == pointer { let_go() }
}

pub fn nudge(step: Vector) {
  move(keyboard, nearest_peg(inside_fence(@cursor.place() + step)))
}

// A tool that drags takes two presses, to pick up and to put down. The others take one.
pub fn press_by_key() {
  if @is_held_by_keys { return release(keyboard) }
  press(keyboard, @cursor, least_reach, 0)
  if @tool is :weed | :tulip | :remove { release(keyboard) }
}
