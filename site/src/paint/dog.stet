// The dog. His body is seen from above, and is drawn facing right and then turned.
import browser
import ../rules/chase { Frame }
import ../rules/geometry { Vector, at, polar }
import ../rules/heads { Head }
import ./brush { Pen, ink, line, outline, oval, placed, shade }
import ./face { coat, draw_face }
import ./pose { Pose, neck_angle }
import ./props

const patch = "#b9793f"

// A head that's pulling strains toward its cue.
pub fn head_place(frame: Frame, pose: Pose, head: Head) -> Vector {
  strain = if frame.looks.of(head) is :sees(_) { 7.0 } else { 2.0 }
  neck = polar(29, pose.heading + neck_angle(head))
  frame.dog + neck + polar(strain, pose.gazes[Int(head)])
}

pub fn draw_dog(pen: Pen, frame: Frame, pose: Pose, seconds: F64) {
  oval(pen, frame.dog + at(3, 6), at(34, 24), shade, tilt: pose.heading)
  necks = Head.all.map(head => [frame.dog, head_place(frame, pose, head)])
  for neck in necks { line(pen, neck, 15, ink) }
  placed(pen, frame.dog, angle: pose.heading, () => draw_body(pen, pose.stride, seconds))
  for neck in necks { line(pen, neck, 11.5, coat) }
  for head in [Head.snuffle, Head.hunch, Head.dash] {
    place = head_place(frame, pose, head)
    is_carrying = head == :dash and frame.has_stick
    is_eager = is_carrying or frame.looks.of(head) is :sees(_)
    placed(pen, place, () => draw_face(pen, head, polar(1, pose.gazes[Int(head)]), is_eager))
    if is_carrying { props.draw_stick(pen, place + at(0, 12), 0) }
  }
}

fn draw_body(pen: Pen, stride: F64, seconds: F64) {
  swing = 7.0 * (stride / 8.0).sin_full_range()
  for paw in [
    at(2.0 + swing, -15),
    at(2.0 - swing, 15),
    at(-24.0 - swing, -14),
    at(-24.0 + swing, 14),
  ] {
    oval(pen, paw, at(6.5, 4.5), coat)
    outline(pen, 1.8)
  }

  wag = (seconds * 11.0).sin_full_range()
  tail = [at(-32, 0), at(-41, wag * 3.0), at(-48, wag * 9.0)]
  line(pen, tail, 8, ink)
  line(pen, tail, 4.5, patch)
  oval(pen, at(-11, 0), at(25, 15), coat)
  outline(pen, 1.8)
  oval(pen, at(-21, -4), at(10, 7), patch, tilt: -0.3)
  oval(pen, at(-9, 7), at(6, 4.5), patch)
}
