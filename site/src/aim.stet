// The throw that's being lined up, and the drag of its handles.
import ./address
import ./playback
import ./rules/aiming { Handle, dragged, handle_at }
import ./rules/geometry { Vector }
import ./rules/stick { Throw }

// `before` is the throw to go back to if the drag is interrupted.
data Drag { pointer: Int, handle: Handle, before: Throw }

pub var throw = address.arrival.throw
var drag: Drag? = none

// A change from the controls or the keyboard ends any drag, so that the two don't fight.
pub fn line_up(throw: Throw) {
  let_go()
  @throw = throw
  playback.look_away()
}

pub fn mirror() { line_up(@throw.mirrored()) }
pub fn let_go() { @drag = none }

pub fn start_drag(pointer: Int, place: Vector, reach: F64) {
  if @drag is some(drag) and drag.pointer != pointer { return }
  @drag = Drag { pointer, handle: handle_at(@throw, place, reach), before: @throw }
  move_drag(pointer, place)
}

pub fn move_drag(pointer: Int, place: Vector) {
  if @drag is some(drag) and drag.pointer == pointer {
    @throw = dragged(@throw, drag.handle, place)
    playback.look_away()
  }
}

pub fn end_drag(pointer: Int) {
  if @drag?.pointer == pointer { let_go() }
}

pub fn cancel_drag(pointer: Int) {
  if @drag is some(drag) and drag.pointer == pointer { line_up(drag.before) }
}
