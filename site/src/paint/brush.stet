// Small helpers over the canvas, so that a drawing reads as a list of shapes.
import browser
import math { tau }
import ../rules/geometry { Vector }

pub type Pen = CanvasRenderingContext2D

pub const ink = "#33261c"
pub const shade = "rgb(22 58 30 / 0.26)"

pub fn disc(pen: Pen, middle: Vector, radius: F64, color: Str) {
  discs(pen, [middle], radius, color)
}

// Discs that are filled together don't darken where they overlap.
pub fn discs(pen: Pen, middles: [Vector], radius: F64, color: Str) {
  pen.begin_path()
  for middle in middles {
    pen.move_to(middle.x + radius, middle.y)
    pen.arc(middle.x, middle.y, radius, 0, tau)
  }

  fill(pen, color)
}

pub fn oval(pen: Pen, middle: Vector, radii: Vector, color: Str, tilt: F64 = 0.0) {
  pen.begin_path()
  pen.ellipse(middle.x, middle.y, radii.x, radii.y, tilt, 0, tau)
  fill(pen, color)
}

pub fn ring(pen: Pen, middle: Vector, radius: F64, width: F64, color: Str) {
  pen.begin_path()
  pen.arc(middle.x, middle.y, radius, 0, tau)
  outline(pen, width, color)
}

pub fn box(pen: Pen, corner: Vector, size: Vector, color: Str) {
  pen.begin_path()
  pen.rect(corner.x, corner.y, size.x, size.y)
  fill(pen, color)
}

pub fn line(pen: Pen, points: [Vector], width: F64, color: Str) {
  trace_path(pen, points)
  outline(pen, width, color)
}

pub fn polygon(pen: Pen, corners: [Vector], color: Str) {
  trace_path(pen, corners)
  pen.close_path()
  fill(pen, color)
}

pub fn label(pen: Pen, text: Str, middle: Vector, size: F64, color: Str, edge: Str? = none) {
  pen.font = "800 {size}px system-ui, sans-serif"
  pen.text_align = :center
  pen.text_baseline = :middle
  if edge is some(edge_color) {
    pen.line_width = size / 4.0
    pen.line_join = :round
    pen.stroke_style = edge_color
    pen.stroke_text(text, middle.x, middle.y + 1.0)
  }

  pen.fill_style = color
  pen.fill_text(text, middle.x, middle.y + 1.0)
}

// Draws round the edge of the last shape.
pub fn outline(pen: Pen, width: F64, color: Str = ink) {
  pen.line_width = width
  pen.line_cap = :round
  pen.line_join = :round
  pen.stroke_style = color
  pen.stroke()
}

// Runs `draw` with the origin moved to `place`, and then puts the pen back as it was.
pub fn placed(pen: Pen, place: Vector, draw: fn(), angle: F64 = 0.0, size: F64 = 1.0) {
  pen.save()
  pen.translate(place.x, place.y)
  pen.rotate(angle)
  pen.scale(size, size)
  draw()
  pen.restore()
}

// A number from 0 up to 1 that looks random, and is always the same for the same seed.
pub fn noise(seed: F64) -> F64 {
  ((seed * 12.9898).sin_full_range() * 43758.5453).floor_mod(1.0)
}

fn fill(pen: Pen, color: Str) {
  pen.fill_style = color
  pen.fill()
}

fn trace_path(pen: Pen, points: [Vector]) {
  pen.begin_path()
  for point in points { pen.line_to(point.x, point.y) }
}
