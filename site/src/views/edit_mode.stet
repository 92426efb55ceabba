// The stage while the player edits the draft: what their input does, and what's drawn.
import browser
import ../editor
import ../paint/brush { Pen }
import ../paint/plan
import ../paint/scene
import ../rules/piece { nearest_peg }
import ./input { Input, Pointer }

// A piece can be picked up from a fingertip away, however small the garden is drawn.
const reach_in_pixels = 24.0

// A hedge's end that's dragged this close to its other end meets it.
const mouse_snap_in_pixels = 4.0
const finger_snap_in_pixels = 10.0

// How many centimeters an arrow moves the cross.
const step = 10.0
const fine_step = 1.0

pub fn handle(heard: Input) {
  match heard {
    :pressed(pointer) => press(pointer)
    :moved(pointer) => editor.move(pointer.id, nearest_peg(pointer.place))
    :lifted(id) => editor.release(id)
    :canceled(id) => editor.cancel(id)
    :arrow(direction, is_fine) => editor.nudge(direction * (if is_fine { fine_step } else { step }))
    :space_or_enter => editor.press_by_key()
    :escape => editor.let_go()
    :lost_focus => editor.cancel(editor.keyboard)
  }
}

fn press(pointer: Pointer) {
  reach = max(reach_in_pixels * pointer.pixel, editor.least_reach)
  snap_in_pixels = if pointer.is_finger { finger_snap_in_pixels } else { mouse_snap_in_pixels }
  editor.press(pointer.id, nearest_peg(pointer.place), reach, snap_in_pixels * pointer.pixel)
}

pub fn draw(pen: Pen, seconds: F64) {
  scene.draw_editing(pen, editor.forecast, seconds)
  if editor.held is some(piece) {
    plan.draw_held(pen, piece.line(), editor.refusal is not none)
  }

  if editor.tool == :stretch { plan.draw_hedge_ends(pen, editor.forecast.garden) }
  plan.draw_cursor(pen, editor.cursor.place())
}
