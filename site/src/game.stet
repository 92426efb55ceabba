// What the player is doing now.
import ./playback
import ./progress
import ./rules/aiming { Handle, dragged, handle_at }
import ./rules/chase
import ./rules/geometry { Vector }
import ./rules/replay { Replay }
import ./rules/stick { Throw }
import ./rules/tour { Stop }

const opening_throw = Throw { x: 450, y: 240 }

// `before` is the throw to go back to if the drag is interrupted.
data Drag { pointer: Int, handle: Handle, before: Throw }

var stop = first_without_bones()
pub live level = tour.level_at(@stop)
pub live weed_count = @level.garden.count_of(:weed)
pub var throw = opening_throw
var drag: Drag? = none

// What would happen if the stick were thrown now.
pub live forecast = chase.run(@level.garden, @throw)

fn first_without_bones() -> Stop {
  for stop in 1..=9 {
    if progress.records.bones_in(tour.level_at(stop).id) == 0 { return stop }
  }

  1
}

pub fn visit(stop: Stop) {
  if stop == @stop { return }
  @stop = stop
  aim(opening_throw)
  playback.forget()
}

pub fn visit_next() { visit(@stop % 9 + 1) }

// A change from the controls or the keyboard ends any drag, so that the two don't fight.
pub fn aim(throw: Throw) {
  @drag = none
  @throw = throw
  playback.look_away()
}

pub fn throw_stick() {
  @drag = none
  playback.start(Replay(@level, @throw))
}

pub fn start_drag(pointer: Int, place: Vector) {
  if @drag is some(drag) and drag.pointer != pointer { return }
  @drag = Drag { pointer, handle: handle_at(@throw, place), before: @throw }
  playback.look_away()
  move_drag(pointer, place)
}

pub fn move_drag(pointer: Int, place: Vector) {
  if @drag is some(drag) and drag.pointer == pointer {
    @throw = dragged(@throw, drag.handle, place)
  }
}

pub fn end_drag(pointer: Int) {
  if @drag?.pointer == pointer { @drag = none }
}

pub fn cancel_drag() {
  if @drag is some(drag) { aim(drag.before) }
}
