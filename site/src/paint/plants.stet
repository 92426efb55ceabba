// Weeds and tulips, standing and flattened.
import browser
import math { tau }
import ../rules/garden { Plant }
import ../rules/geometry { Vector, at, polar }
import ../rules/score { points_for }
import ../words { signed }
import ./brush { Pen, disc, discs, ink, label, line, noise, outline, oval, placed, polygon, shade }

const petal = "#ee3560"
const dandelion = "#ffd92e"

// `seconds` is the time on the page's clock, by which the plant sways.
pub fn draw_standing(pen: Pen, plant: Plant, seconds: F64) {
  sway = (seconds * 1.7 + plant.place.x * 0.02).sin_full_range()
  placed(pen, plant.place, () => match plant.species {
    :weed => draw_weed(pen, sway)
    :tulip => draw_tulip(pen, sway)
  })
}

pub fn draw_flattened(pen: Pen, plant: Plant) {
  placed(pen, plant.place, angle: tau * noise(plant.place.x + plant.place.y), () => {
    oval(pen, at(0, 0), at(17, 14), "#8c6c45")
    polygon(pen, star(15, 5), "#6f7440")
    bits = List.filled_by(5, index => polar(7.0 + F64(index) * 2.0, F64(index) * 2.4))
    discs(pen, bits, 3, if plant.species == :weed { "#d8c05a" } else { "#c9546c" })
  })
}

// Petals fly and the points float up, for a second after a plant is trampled.
pub fn draw_burst(pen: Pen, plant: Plant, age: F64) {
  if age >= 1.0 { return }
  (color, edge) = if plant.species == :weed { (dandelion, ink) } else { (petal, "#fff") }
  spread = 1.0 - (1.0 - age).powi(3)
  pen.global_alpha = min(1.0, 3.0 * (1.0 - age))
  for index in 0..10 {
    angle = F64(index) * 2.4
    place = plant.place + polar(spread * (26.0 + F64(index) * 3.0), angle)
    oval(pen, place, at(5, 2.6), color, tilt: angle + age * 5.0)
  }

  above = plant.place - at(0, 30.0 + 26.0 * spread)
  label(pen, signed(points_for(plant.species)), above, 22, color, edge: edge)
  pen.global_alpha = 1
}

fn draw_weed(pen: Pen, sway: F64) {
  disc(pen, at(2, 3), 17, shade)
  polygon(pen, star(22, 8), "#3c5a2b")
  outline(pen, 1.2, "#263d1c")
  placed(pen, at(0, 0), angle: 0.35, () => polygon(pen, star(15, 6), "#628237"))
  for offset in [at(-7, -3), at(7, -1), at(0, -11)] {
    placed(pen, offset + at(sway, 0), () => {
      polygon(pen, star(7, 5), dandelion)
      outline(pen, 0.8, "#a87a00")
      disc(pen, at(0, 0), 2, "#f0a500")
    })
  }
}

fn draw_tulip(pen: Pen, sway: F64) {
  oval(pen, at(2, 6), at(9, 4), shade)
  placed(pen, at(0, 7), angle: sway * 0.07, () => {
    oval(pen, at(-5, -5), at(2.8, 8), "#3f9152", tilt: -0.65)
    oval(pen, at(5, -5), at(2.8, 8), "#357f47", tilt: 0.65)
    line(pen, [at(0, 0), at(0, -12)], 2.2, "#2e7040")
    pen.begin_path()
    for tip in [at(-7, -27), at(-3, -22.5), at(0, -28), at(3, -22.5), at(7, -27)] {
      pen.line_to(tip.x, tip.y)
    }

    pen.bezier_curve_to(12, -5, -12, -5, -7, -27)
    pen.fill_style = petal
    pen.fill()
    outline(pen, 1.2, "#9c1638")
    oval(pen, at(-3, -18), at(1.6, 4), "#ff8fa8", tilt: -0.15)
  })
}

// The corners of a star with nine points.
fn star(outer: F64, inner: F64) -> List<Vector> {
  List.filled_by(
    18,
    index => polar(if index % 2 == 0 { outer } else { inner }, tau * F64(index) / 18.0),
  )
}
