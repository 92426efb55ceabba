// The stick, the marks that it leaves, and the person who throws it.
import browser
import ../rules/garden { porch }
import ../rules/geometry { Vector, at }
import ../rules/stick { Stick }
import ./brush { Pen, disc, ink, line, outline, oval, placed, ring, shade }
import ./colors

pub fn draw_stick(pen: Pen, place: Vector, angle: F64, size: F64 = 1.0) {
  placed(pen, place, angle: angle, size: size, () => {
    for (width, color) in [(7.5, ink), (4.2, "#b0733a")] {
      line(pen, [at(-19, 1), at(-4, -1.5), at(8, 1), at(19, -1)], width, color)
      line(pen, [at(6, 1), at(13, 8)], width - 1.2, color)
    }
  })
}

// Height is shown by size, and by the gap between the stick and its shadow.
pub fn draw_flying_stick(pen: Pen, stick: Stick, spin: F64) {
  oval(pen, stick.place + at(1, 3), at(17, 4), shade, tilt: spin)
  draw_stick(pen, stick.place - at(0, stick.height * 0.2), spin, size: 1.0 + stick.height / 320.0)
}

// A mark is in Snuffle's color, since it's his cue. `age` is in seconds.
pub fn draw_mark(pen: Pen, place: Vector, age: F64) {
  oval(pen, place, at(9, 7), "#8c6c45")
  outline(pen, 2.5, colors.of(:snuffle))
  if age < 0.5 {
    ring(pen, place, 10.0 + age * 50.0, 3, "rgb(255 255 255 / {1.0 - age * 2.0})")
  }
}

// `reach` runs from 0, with the arm drawn back, to 1, with it held up and out.
pub fn draw_thrower(pen: Pen, reach: F64, has_stick: Bool) {
  placed(pen, porch + at(0, 76), () => {
    hand = at(32.0 - 10.0 * reach, 4.0 - 32.0 * reach)
    oval(pen, at(3, 4), at(27, 17), "rgb(70 40 10 / 0.25)")
    line(pen, [at(17, 0), hand], 11, ink)
    line(pen, [at(17, 0), hand], 7.5, "#3f8f86")
    oval(pen, at(0, 0), at(25, 11), "#3f8f86")
    outline(pen, 1.8)
    if has_stick { draw_stick(pen, hand + at(2, -6), -1.2) }
    disc(pen, hand, 5, "#e9b48a")
    outline(pen, 1.5)
    disc(pen, at(0, -1), 17, "#f3d98b")
    outline(pen, 1.8)
    disc(pen, at(0, -1), 9, "#f8e7ae")
    outline(pen, 3, "#c8503f")
  })
}
