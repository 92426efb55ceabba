// What explains a chase: who pulled where, what each head is looking at, and what hedges hide.
import browser
import ../rules/chase { Chase, Frame }
import ../rules/garden { Garden, far_corner, hedge_radius, near_corner }
import ../rules/geometry { Line, Vector, at, polar }
import ../rules/heads { Head }
import ../rules/lanes { lane_of }
import ./brush { Pen, disc, label, line, outline, placed, polygon, ring }
import ./colors
import ./dog { head_place }
import ./pose { Pose }

// The route up to a tick, as a braid with a strand for each head that was pulling there.
pub fn draw_route(pen: Pen, chase: Chase, poses: [Pose], until: Size) {
  line(pen, chase.frames[..until + 1].map(frame => frame.dog), 17, "rgb(255 250 235 / 0.7)")
  for head in Head.all {
    aside = (F64(Int(head)) - 1.0) * 4.6
    for stretch in lane_of(chase.frames[..until + 1], head) {
      if stretch.effort != :pulling { continue }
      strand = List.filled_by(stretch.to - stretch.from, index => {
        tick = stretch.from + index
        chase.frames[tick].dog + polar(aside, poses[tick].heading).turned_right()
      })

      line(pen, strand, 3.8, colors.of(head))
    }
  }
}

// Shades the ground that hedges hide from a place.
pub fn draw_blind_spots(pen: Pen, garden: Garden, eye: Vector) {
  pen.save()
  pen.begin_path()
  (corner, size) = (far_corner - at(23, 16), near_corner - far_corner + at(46, 43))
  pen.rect(corner.x, corner.y, size.x, size.y)
  pen.clip()
  pen.begin_path()
  for hedge in garden.hedges { trace_shadow(pen, eye, hedge) }
  pen.fill_style = "rgb(16 52 60 / 0.17)"
  pen.fill()
  pen.restore()
}

// A shadow starts where the outermost lines of sight graze a hedge, and runs off the canvas.
fn trace_shadow(pen: Pen, eye: Vector, hedge: Line) {
  toward = hedge.nearest_to(eye) - eye
  grazes = [hedge.from, hedge.to]
    .flat_map(end => grazing_rays(end - eye))
    .sorted_by(ray => toward.turned_right().dot(ray).atan2(toward.dot(ray)))
  (left, right) = (grazes[0], grazes[3])
  middle = left.with_length(1) + right.with_length(1)
  pen.move_to(eye.x + left.x, eye.y + left.y)
  for ray in [left.with_length(2000), middle.with_length(2000), right.with_length(2000), right] {
    pen.line_to(eye.x + ray.x, eye.y + ray.y)
  }

  pen.close_path()
}

fn grazing_rays(to_middle: Vector) -> List<Vector> {
  spread = min(hedge_radius / to_middle.length(), 1.0).asin()
  [-spread, spread].map(turn => polar(to_middle.length() * spread.cos(), to_middle.angle() + turn))
}

// A line from each head that's pulling to its cue. A cue that's hidden gets only a faint ring.
pub fn draw_sight_lines(pen: Pen, frame: Frame, pose: Pose) {
  for head in Head.all {
    radius = 12.0 + 4.0 * F64(Int(head))
    match frame.looks.of(head) {
      :sees(cue) => {
        pen.set_line_dash([1.0, 7.0])
        line(pen, [head_place(frame, pose, head), cue], 3.5, colors.of(head))
        pen.set_line_dash([0.0; 0])
        ring(pen, cue, radius, 3, colors.of(head))
      }
      :blocked(cue) => {
        pen.set_line_dash([2.0, 7.0])
        ring(pen, cue, radius, 2, colors.of(head))
        pen.set_line_dash([0.0; 0])
      }
      :no_cue => {}
    }
  }
}

// An arrow for each pull, and a question mark for each head that a hedge has foiled.
pub fn draw_thoughts(pen: Pen, frame: Frame, pose: Pose) {
  for head in Head.all {
    place = head_place(frame, pose, head)
    pull = frame.looks.pull(head, frame.dog)
    if pull.length() > 0.3 {
      draw_arrow(pen, place + pull.with_length(19), pull, colors.of(head))
    }

    if frame.looks.of(head) is :blocked(_) {
      bubble = place + (place - frame.dog).with_length(24)
      disc(pen, bubble, 10, colors.of(head))
      outline(pen, 1.5)
      label(pen, "?", bubble, 15, "#fff")
    }
  }
}

fn draw_arrow(pen: Pen, from: Vector, pull: Vector, color: Str) {
  neck = pull.length() * 9.0
  placed(pen, from, angle: pull.angle(), () => {
    side = [at(0, 2.8), at(neck, 2.8), at(neck, 7.5)]
    polygon(
      pen,
      side + [at(neck + 10.0, 0)] + side.reversed().map(corner => at(corner.x, -corner.y)),
      color,
    )
    outline(pen, 1.4)
  })
}
