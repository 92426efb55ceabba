// The parts of a garden that never move: the lawn, the fence, the porch and the hedges.
import browser
import ../rules/garden { Garden, depth, hedge_radius, porch, width }
import ../rules/geometry { Line, Vector, at, polar }
import ../rules/heads { Head }
import ./brush { Pen, box, disc, discs, line, noise, outline, oval, polygon, shade }
import ./colors

const deck_top = 584.0
const paint = "#fffaf0"
const paint_edge = "#b9ab92"

pub fn draw_grounds(pen: Pen, garden: Garden) {
  draw_lawn(pen)
  for plant in garden.plants {
    if plant.species == :tulip { oval(pen, plant.place + at(0, 3), at(17, 12), "#86a552") }
  }

  draw_borders(pen)
  draw_fence(pen)
  draw_porch(pen)
}

fn draw_lawn(pen: Pen) {
  box(pen, at(0, 0), at(width, depth), "#9ccb6b")
  for stripe in 0..15 by 2 {
    box(pen, at(F64(stripe) * 60.0, 0), at(60, depth), "#a5d275")
  }

  for index in 0..260 {
    root = at(noise(F64(index)) * width, noise(F64(index) + 0.5) * depth)
    line(pen, [root + at(-2.5, -4), root, root + at(1.5, -5)], 1.2, "rgb(70 125 55 / 0.28)")
  }
}

// Shrubs run along the far side of the fence, and on either side of the porch.
fn draw_borders(pen: Pen) {
  box(pen, at(0, 0), at(width, 30), "#3f7546")
  draw_leaves(pen, Line { from: at(0, 4), to: at(width, 4) })
  box(pen, at(0, 574), at(width, 66), "#e6d5b0")
  for index in 0..420 {
    pebble = at(noise(F64(index) + 0.2) * width, 578.0 + noise(F64(index) + 0.7) * 62.0)
    disc(pen, pebble, 1.0 + noise(F64(index)), if index % 2 == 0 { "#cdb990" } else { "#f5ead0" })
  }

  for x in [70.0, 150.0, 750.0, 830.0] { draw_flowerpot(pen, at(x, 610)) }
}

fn draw_flowerpot(pen: Pen, place: Vector) {
  disc(pen, place + at(3, 4), 17, "rgb(90 60 20 / 0.2)")
  disc(pen, place, 17, "#cd7b4e")
  outline(pen, 1.5, "#96522f")
  leaves = List.filled_by(7, index => place + polar(7, F64(index) * 0.9))
  discs(pen, leaves, 6.5, "#4c8a4f")
  discs(pen, leaves, 1.8, "#fffaf0")
}

fn draw_fence(pen: Pen) {
  box(pen, at(14, 38), at(width - 28.0, 8), shade)
  for x in [14.0, width - 14.0] { draw_rail(pen, Line { from: at(x, 30), to: at(x, 570) }, 12) }
  draw_rail(pen, Line { from: at(14, 570), to: at(390, 570) }, 8)
  draw_rail(pen, Line { from: at(510, 570), to: at(width - 14.0, 570) }, 8)
  line(pen, [at(14, 28), at(width - 14.0, 28)], 5, "#e4d9c2")
  for index in 0..=54 {
    foot = at(14.0 + F64(index) * (width - 28.0) / 54.0, 40)
    picket = [at(-5, 0), at(-5, -22), at(0, -28), at(5, -22), at(5, 0)]
    polygon(pen, picket.map(corner => foot + corner), paint)
    outline(pen, 1, paint_edge)
  }
}

fn draw_rail(pen: Pen, rail: Line, spans: Int) {
  line(pen, [rail.from + at(4, 4), rail.to + at(4, 4)], 6, shade)
  line(pen, [rail.from, rail.to], 6.5, paint_edge)
  line(pen, [rail.from, rail.to], 4.5, paint)
  for index in 0..=spans {
    post = rail.from + (rail.to - rail.from) * (F64(index) / F64(spans))
    box(pen, post - at(5, 5), at(10, 10), paint)
    outline(pen, 1, paint_edge)
  }
}

fn draw_porch(pen: Pen) {
  oval(pen, porch + at(0, 8), at(50, 30), "rgb(214 200 140 / 0.55)")
  box(pen, at(porch.x - 52.0, deck_top - 16.0), at(104, 24), "#d9a871")
  outline(pen, 1.5, "#8a5c34")
  box(pen, at(240, deck_top), at(420, 70), "#c48e57")
  outline(pen, 2, "#8a5c34")
  for plank in 1..21 {
    x = 240.0 + F64(plank) * 20.0
    line(pen, [at(x, deck_top + 2.0), at(x, depth)], 1, "rgb(110 70 35 / 0.4)")
  }

  draw_water_bowls(pen)
}

// He has a bowl for each head.
fn draw_water_bowls(pen: Pen) {
  for index, head in Head.all {
    place = at(560.0 + F64(index) * 32.0, 614)
    disc(pen, place, 12, colors.of(head))
    outline(pen, 1.5)
    disc(pen, place, 7.5, "#d6f0f7")
  }
}

pub fn draw_hedges(pen: Pen, garden: Garden) {
  for hedge in garden.hedges {
    discs(pen, clumps(hedge).map(clump => clump + at(5, 7)), hedge_radius, shade)
    draw_leaves(pen, hedge)
  }
}

fn draw_leaves(pen: Pen, hedge: Line) {
  middles = clumps(hedge)
  discs(pen, middles, hedge_radius + 1.5, "#214e30")
  discs(pen, middles.map(middle => middle + at(0, -3)), hedge_radius - 1.0, "#316f3f")
  discs(pen, scattered(middles, 1), 6.5, "#41854a")
  discs(pen, scattered(middles, 2), 2.4, "#6aab5e")
}

fn clumps(hedge: Line) -> List<Vector> {
  gaps = (hedge.from.distance_to(hedge.to) / 15.0).ceil().to_int_clamped(1, 100)
  List.filled_by(gaps + 1, index => hedge.from + (hedge.to - hedge.from) * (F64(index) / F64(gaps)))
}

// Three spots on the sunny side of each clump.
fn scattered(middles: [Vector], seed: F64) -> List<Vector> {
  List.filled_by(middles.size * 3, index => {
    own_seed = seed * 100.0 + F64(index)
    middles[index / 3] + at(-1, -5) + polar(3.0 + 6.0 * noise(own_seed), F64(index) * 2.4)
  })
}
