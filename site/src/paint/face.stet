// The three faces. They're always drawn upright, and turn by sliding their features.
import browser
import ../rules/geometry { Vector, at }
import ../rules/heads { Head }
import ./brush { Pen, disc, ink, line, outline, oval, placed }
import ./colors

pub const coat = "#fff3dc"

// `gaze` is at most 1 long. A head that isn't eager lets its ears and eyelids droop.
pub fn draw_face(pen: Pen, head: Head, gaze: Vector, is_eager: Bool) {
  if head == :dash { draw_ears(pen, head, is_eager) }
  oval(pen, at(0, 0), at(13.5, 12.5), coat)
  outline(pen, 1.7)
  if head != :dash { draw_ears(pen, head, is_eager) }
  placed(pen, at(gaze.x * 2.5, gaze.y * 2.0 - 3.0), () => draw_eyes(pen, head, gaze, is_eager))
  placed(pen, at(gaze.x * 5.0, gaze.y * 2.0 + 6.0), () => draw_muzzle(pen, head, is_eager))
}

// Dash's ears stand up, Hunch's fold over, and Snuffle's hang to the ground.
fn draw_ears(pen: Pen, head: Head, is_eager: Bool) {
  (place, radii, tilt) = match head {
    :dash if is_eager => (at(9, -13), at(4.8, 9), 0.45)
    :dash => (at(13, -8), at(4.8, 9), 1.3)
    :hunch => (at(11.5, -7), at(4.8, 7.5), -0.7)
    :snuffle => (at(13, 3), at(4.6, 12), -0.12)
  }

  for side in [-1.0, 1.0] {
    oval(pen, at(place.x * side, place.y), radii, colors.of(head), tilt: tilt * side)
    outline(pen, 1.5)
  }
}

fn draw_eyes(pen: Pen, head: Head, gaze: Vector, is_eager: Bool) {
  for eye in [at(-4.8, 0), at(4.8, 0)] {
    if head == :hunch {
      disc(pen, eye, 4.5, "#dff0ff")
      outline(pen, 1.2)
    }

    if is_eager {
      disc(pen, eye + gaze, if head == :dash { 2.7 } else { 2.1 }, ink)
      disc(pen, eye + gaze + at(-0.7, -0.8), 0.8, "#fff")
    } else {
      line(pen, [eye - at(2, 0), eye + at(2, 0)], 1.6, ink)
    }
  }
}

fn draw_muzzle(pen: Pen, head: Head, is_eager: Bool) {
  if head == :dash and is_eager {
    oval(pen, at(1, 6), at(3, 4.6), "#ff7d93")
    outline(pen, 1.1)
  }

  oval(pen, at(0, 0), at(7, 5.2), "#e9c496")
  outline(pen, 1.1)
  oval(pen, at(0, -1.5), if head == :snuffle { at(4.8, 3.6) } else { at(3, 2.2) }, ink)
  line(pen, [at(0, 0), at(0, 3)], 1.1, ink)
}
