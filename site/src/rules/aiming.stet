// How a drag or a key changes a throw.
import ./garden { porch }
import ./geometry { Vector }
import ./stick { Throw, swing_per_curve }

// A press this close to a handle picks it up.
const grab_reach = 34.0

// The target is held at an `offset` from the pointer, so that it doesn't jump when it's picked up.
pub type Handle = target(offset: Vector) | bend

pub fn aimed_at(throw: Throw, place: Vector) -> Throw {
  Throw {
    ..throw,
    x: place.x.round().to_int_clamped(40, 860),
    y: place.y.round().to_int_clamped(56, 540),
  }
}

pub fn curved_by(throw: Throw, notches: Int) -> Throw {
  Throw { ..throw, curve: (throw.curve + notches).clamp(-10, 10) }
}

// The handle that bends a throw is half way along its curve. A very short throw has no room for it.
pub fn bend_handle(throw: Throw) -> Vector? {
  if throw.aim().distance_to(porch) < 3.0 * grab_reach { return none }
  (porch + throw.aim()) / 2.0 + throw.swing()
}

// A press away from both handles takes the target there.
pub fn handle_at(throw: Throw, place: Vector) -> Handle {
  if throw.aim().distance_to(place) <= grab_reach { return :target(throw.aim() - place) }
  is_on_bend = bend_handle(throw) is some(bend) and bend.distance_to(place) <= grab_reach
  if is_on_bend { :bend } else { :target(Vector {}) }
}

pub fn dragged(throw: Throw, handle: Handle, place: Vector) -> Throw {
  claim result.style == throw.style
  claim if handle is :bend {
    result.x == throw.x and result.y == throw.y
  } else {
    result.curve == throw.curve
  }

  match handle {
    :target(offset) => aimed_at(throw, place + offset)
    :bend => bent_through(throw, place)
  }
}

fn bent_through(throw: Throw, place: Vector) -> Throw {
  notch = (throw.aim() - porch).turned_right() * swing_per_curve
  if notch.length() == 0.0 { return throw }
  notches = (place - porch).dot(notch) / notch.dot(notch)
  Throw { ..throw, curve: notches.round().to_int_clamped(-10, 10) }
}
