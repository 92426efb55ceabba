// What the player does to the garden with a pointer or a key, whether they're aiming or editing.
import ../rules/garden { width }
import ../rules/geometry { Vector, at }

// `pixel` is how many of the garden's centimeters one of the screen's pixels covers.
pub data Pointer { id: Int, place: Vector, pixel: F64, is_finger: Bool }

pub type Input =
  | pressed(Pointer)
  | moved(Pointer)
  | lifted(id: Int)
  | canceled(id: Int)
  | arrow(direction: Vector, is_fine: Bool)
  | space_or_enter
  | escape
  | lost_focus

pub fn pointer_of(event: PointerEvent) -> Pointer {
  pixel = width / event.width
  Pointer { id: event.id, place: at(event.x, event.y) * pixel, pixel, is_finger: event.touch }
}

// This also keeps Space and the arrows from scrolling the page.
pub fn take_key(event: KeyEvent) -> Input? {
  if event.ctrl or event.alt or event.meta { return none }
  if event.key == "Escape" { return :escape }
  if event.key == " " or event.key == "Enter" {
    event.prevent_default()
    return if event.repeat { none } else { :space_or_enter }
  }

  direction = try direction_of(event.key)
  event.prevent_default()
  :arrow(direction, event.shift)
}

fn direction_of(key: Str) -> Vector? {
  match key {
    "ArrowLeft" => at(-1, 0)
    "ArrowRight" => at(1, 0)
    "ArrowUp" => at(0, -1)
    "ArrowDown" => at(0, 1)
    else => none
  }
}
