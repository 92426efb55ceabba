// What's drawn while the draft is being edited.
import browser
import ../rules/chase { Chase }
import ../rules/garden { Garden, hedge_radius }
import ../rules/geometry { Line, Vector, at }
import ../rules/score { paw_reach }
import ./brush { Pen, disc, ink, line, outline }

// His whole run, on a band as wide as the ground that he tramples.
pub fn draw_whole_route(pen: Pen, forecast: Chase) {
  route = forecast.frames.map(frame => frame.dog)
  line(pen, route, 2.0 * paw_reach, "rgb(255 250 235 / 0.4)")
  line(pen, route, 4, "#35622f")
}

pub fn draw_hedge_ends(pen: Pen, garden: Garden) {
  for hedge in garden.hedges {
    for end in [hedge.from, hedge.to] {
      disc(pen, end, 9, "#fff")
      outline(pen, 2)
    }
  }
}

// Marks the piece in hand, in red where it can't go.
pub fn draw_held(pen: Pen, piece: Line, is_refused: Bool) {
  color = if is_refused { "rgb(230 30 30 / 0.6)" } else { "rgb(255 255 255 / 0.3)" }

  // A canvas draws nothing for a line of no length, such as a plant's or a bush's.
  line(pen, [piece.from, piece.to + at(0.01, 0)], 2.0 * hedge_radius + 8.0, color)
}

pub fn draw_cursor(pen: Pen, place: Vector) {
  for (width, color) in [(6.0, ink), (3.0, "#fff")] {
    for arm in [at(1, 0), at(0, 1), at(-1, 0), at(0, -1)] {
      line(pen, [place + arm * 9.0, place + arm * 21.0], width, color)
    }
  }
}
