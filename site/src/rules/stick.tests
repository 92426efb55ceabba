import ./garden

const lawn = Garden {}
const walled = Garden { hedges: [Line { from: at(200, 380), to: at(700, 380) }] }

test "on an open lawn, the stick first lands where it's aimed" (throw: Throw) {
  flight = fly(lawn, throw)
  expect flight.marks[1].place.distance_to(throw.aim()) < 0.001
  expect flight.marks.size == 1 + throw.style.hops
}

test "the stick only touches the ground at its marks" (throw: Throw) {
  flight = fly(walled, throw)
  expect flight.path.count(stick => stick.height <= 0.0) == flight.marks.size
}

test "the stick always lands inside the fence" (throw: Throw) {
  for mark in fly(walled, throw).marks {
    expect inside_fence(mark.place).distance_to(mark.place) < 0.001
  }
}

test "the fence's corners can be aimed at" {
  expect Throw { x: 40, y: 56 }.aim() == garden.far_corner
  expect Throw { x: 860, y: 540 }.aim() == garden.near_corner
}

test "a curve of 5 swings a 400 cm throw 120 cm to the right" {
  flight = fly(lawn, Throw { x: 450, y: 140, curve: 5, style: :lob })
  expect flight.stick_at(80).place.distance_to(at(570, 340)) < 0.001
  expect flight.stick_at(80).height == 200.0
}

test "a toss clears a hedge that a skim bounces back from" {
  toss = fly(walled, Throw { x: 450, y: 200, style: :toss })
  expect toss.marks[1].place.distance_to(at(450, 200)) < 0.001
  skim = fly(walled, Throw { x: 450, y: 200, style: :skim })
  expect skim.path.all(stick => stick.place.y > 380.0 + hedge_radius)
}

test "a stick that's dropped on a hedge comes to rest beside it" (style: Style) {
  rest = fly(walled, Throw { x: 450, y: 380, style }).stick_at(1000)
  expect walled.hedges[0].distance_to(rest.place) > hedge_radius
}

test "the next landing moves on at each bounce, and there's none once the stick stops" {
  flight = fly(lawn, Throw { x: 450, y: 340, style: :lob })
  expect flight.next_landing(159) == flight.marks[1].place
  expect flight.next_landing(160) == flight.marks[2].place
  expect flight.next_landing(272) is none
}
