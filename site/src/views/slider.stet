// A slider that a finger can scroll the page from. A plain one moves as soon as the finger lands,
// so this holds that value back until the touch turns out to be a tap or a sideways drag.
import browser
import ../rules/geometry { Vector, at }

// A finger that lands to scroll may wobble sideways by this many pixels first.
const wobble = 5.0

type Gesture = undecided(from: Vector, held: Int?) | scrolling

fn place_of(event: BasicEvent) -> Vector? {
  touch = try browser.event_of(event.handle)?.as<TouchEvent>()
  finger = try touch.target_touches.first()
  at(finger.client_x, finger.client_y)
}

pub view Slider(position: Int, on.slide: Int, ...input) {
  var gesture: Gesture? = none

  fn hear(wanted: Int) {
    match @gesture {
      none => on.slide(wanted)
      some(:undecided(from, _)) => @gesture = :undecided(from, wanted)
      some(:scrolling) => {}
    }
  }

  fn let_through() {
    some(:undecided(_, held)) = @gesture else return
    @gesture = none
    if held is some(wanted) { on.slide(wanted) }
  }

  fn move_finger(event: BasicEvent) {
    some(:undecided(from, _)) = @gesture else return
    moved = (place_of(event) else return) - from
    if moved.x.abs() > max(moved.y.abs(), wobble) { let_through() }
  }

  // Pointer events say whether the browser took the touch to scroll by. But a finger that lands
  // during a scroll sends none, so it's touch events that say when one is down.
  <input
    type="range"
    value={position}
    on.input={hear(value)}
    on.touchstart={@gesture = :undecided(place_of(event) else return, none)}
    on.touchmove={move_finger(event)}
    on.pointerup={let_through()}
    on.pointercancel={if @gesture is not none { @gesture = :scrolling }}
    on.touchend={@gesture = none}
    on.touchcancel={@gesture = none}
    ...
  />
}
