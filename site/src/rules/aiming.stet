// How a drag or a key changes a throw.
import ./garden { far_edge, left_edge, near_edge, porch, right_edge }
import ./geometry { Vector }
import ./stick { Throw, swing_per_curve }

// What's lined up on coming to a garden, unless its link has a throw.
pub const opening_throw = Throw { x: 450, y: 240 }

// The target is held at an `offset` from the pointer, so that it doesn't jump when it's picked up.
pub type Handle = target(offset: Vector) | bend

pub fn aimed_at(throw: Throw, place: Vector) -> Throw {
  Throw {
    ..throw,
    x: place.x.round().to_int_clamped(left_edge, right_edge),
    y: place.y.round().to_int_clamped(far_edge, near_edge),
  }
}

pub fn curved_by(throw: Throw, notches: Int) -> Throw {
  Throw { ..throw, curve: (throw.curve + notches).clamp(-10, 10) }
}

// The handle that bends a throw is half way along its curve. A very short throw has no room for it.
pub fn bend_handle(throw: Throw) -> Vector? {
  if throw.aim().distance_to(porch) < 100.0 { return none }
  (porch + throw.aim()) / 2.0 + throw.swing()
}

// A press picks up the nearer handle that's within `reach`, or else takes the target there.
pub fn handle_at(throw: Throw, place: Vector, reach: F64) -> Handle {
  to_target = throw.aim() - place
  to_bend = bend_handle(throw)?.distance_to(place) else F64.infinity()
  if to_bend <= min(reach, to_target.length()) { return :bend }
  :target(if to_target.length() <= reach { to_target } else { Vector {} })
}

pub fn dragged(throw: Throw, handle: Handle, place: Vector) -> Throw {
  claim result.style == throw.style
  claim if handle is :bend {
    result.x == throw.x and result.y == throw.y
  } else {
    result.curve == throw.curve
  }

  match handle {
    :target(offset) => aimed_at(throw, place + offset)
    :bend => bent_through(throw, place)
  }
}

fn bent_through(throw: Throw, place: Vector) -> Throw {
  notch = (throw.aim() - porch).turned_right() * swing_per_curve
  if notch.length() == 0.0 { return throw }
  notches = (place - porch).dot(notch) / notch.dot(notch)
  Throw { ..throw, curve: notches.round().to_int_clamped(-10, 10) }
}
