// What's drawn while a throw is being lined up.
import browser
import ../rules/aiming { bend_handle }
import ../rules/chase { Chase, Frame }
import ../rules/garden { porch }
import ../rules/geometry { Vector, at, polar }
import ../rules/stick { Flight, Throw }
import ./brush { Pen, disc, discs, ink, line, outline, placed, polygon, ring }

// The stick's path over the ground. Its dots are larger where it's higher.
pub fn draw_flight(pen: Pen, flight: Flight) {
  var last = porch
  for stick in flight.path {
    if stick.place.distance_to(last) < 13.0 { continue }
    last = stick.place
    disc(
      pen,
      stick.place,
      2.0 + stick.height / 70.0,
      if stick.is_above_hedges() { "#fff" } else { "#7a5230" },
    )
    outline(pen, 1, "rgb(51 38 28 / 0.45)")
  }

  for mark in flight.marks[1..] { ring(pen, mark.place, 8, 2.5, "#7a5230") }
}

// Paw prints give away his run until the first bounce. The rest is for the player to work out.
pub fn draw_paw_prints(pen: Pen, forecast: Chase) {
  var last = porch, side = 1.0
  for tick, frame in forecast.frames {
    if tick > forecast.flight.marks[1].tick { break }
    if frame.dog.distance_to(last) < 17.0 { continue }
    placed(
      pen,
      frame.dog,
      angle: (frame.dog - last).angle(),
      () => draw_paw(pen, at(0, 5.0 * side)),
    )
    last = frame.dog
    side = -side
  }
}

fn draw_paw(pen: Pen, place: Vector) {
  color = "#35622f"
  disc(pen, place, 3.2, color)
  discs(pen, [-0.85, 0.0, 0.85].map(angle => place + polar(5.6, angle)), 1.6, color)
}

// The last route and its target, to adjust the next throw by.
pub fn draw_last_try(pen: Pen, route: [Frame], target: Vector) {
  line(pen, route.map(frame => frame.dog), 9, "rgb(255 250 235 / 0.5)")
  for arm in [at(7, 7), at(7, -7)] {
    line(pen, [target - arm, target + arm], 3.5, "rgb(51 38 28 / 0.45)")
  }
}

pub fn draw_handles(pen: Pen, throw: Throw, seconds: F64) {
  draw_target(pen, throw.aim(), seconds)
  bend = bend_handle(throw) else return
  placed(pen, bend, angle: (throw.aim() - porch).angle(), () => {
    disc(pen, at(0, 0), 12, "#fff")
    outline(pen, 2)
    for side in [-1.0, 1.0] {
      polygon(pen, [at(-4, 2.0 * side), at(4, 2.0 * side), at(0, 8.0 * side)], ink)
    }
  })
}

fn draw_target(pen: Pen, place: Vector, seconds: F64) {
  radius = 19.0 + 1.2 * (seconds * 3.0).sin_full_range()
  ring(pen, place, radius, 7.5, ink)
  ring(pen, place, radius, 4, "#fff")
  disc(pen, place, 4.5, "#fff")
  outline(pen, 1.8)
}
