import ./garden
import ./tour { Stop }

const lawn = Garden {}
const walled = Garden { hedges: [Line { from: at(200, 380), to: at(700, 380) }] }

test "on an open lawn, the stick first lands where it's aimed" (throw: Throw) {
  flight = fly(lawn, throw)
  expect flight.marks[1].place.distance_to(throw.aim()) < 0.001
  expect flight.marks.size == 1 + throw.style.hops
}

test "the stick only touches the ground at its marks" (throw: Throw) {
  flight = fly(walled, throw)
  expect flight.path.count(stick => stick.height <= 0.0) == flight.marks.size
}

test "the stick always lands inside the fence" (throw: Throw) {
  for mark in fly(walled, throw).marks {
    expect inside_fence(mark.place).distance_to(mark.place) < 0.001
  }
}

test "the fence's corners can be aimed at" {
  expect Throw { x: 40, y: 56 }.aim() == garden.far_corner
  expect Throw { x: 860, y: 540 }.aim() == garden.near_corner
}

test "a curve of 5 swings a 400 cm throw 120 cm to the right" {
  flight = fly(lawn, Throw { x: 450, y: 140, curve: 5, style: :lob })
  expect flight.stick_at(80).place.distance_to(at(570, 340)) < 0.001
  expect flight.stick_at(80).height == 200.0
}

test "a toss clears a hedge that a skim bounces back from" {
  toss = fly(walled, Throw { x: 450, y: 200, style: :toss })
  expect toss.marks[1].place.distance_to(at(450, 200)) < 0.001
  skim = fly(walled, Throw { x: 450, y: 200, style: :skim })
  expect skim.path.all(stick => stick.place.y > 380.0 + hedge_radius)
}

test "a stick that's dropped on a hedge comes to rest beside it" (style: Style) {
  rest = fly(walled, Throw { x: 450, y: 380, style }).stick_at(1000)
  expect walled.hedges[0].distance_to(rest.place) > hedge_radius
}

test "the next landing moves on at each bounce, and there's none once the stick stops" {
  flight = fly(lawn, Throw { x: 450, y: 340, style: :lob })
  expect flight.next_landing(159) == flight.marks[1].place
  expect flight.next_landing(160) == flight.marks[2].place
  expect flight.next_landing(272) is none
}

type Few = Int where 0 <= it <= 8

// These are beyond the fence, further than any curve swings.
fn distant_hedges(count: Few) -> List<Line> {
  List.filled_by(count, n => Line { from: at(F64(100 * n), -900), to: at(F64(100 * n), -800) })
}

test "a hedge bounces the stick wherever it comes in the garden's list" (
  throw: Throw,
  before: Few,
  after: Few,
) {
  listed = Garden { hedges: distant_hedges(before) + walled.hedges + distant_hedges(after) }
  expect fly(listed, throw) == fly(walled, throw)
}

test "a skim never gets into any hedge of the nine gardens that it's thrown at" {
  garden = tour.level_at(each(4..=9)).garden
  for hedge in garden.hedges {
    middle = (hedge.from + hedge.to) / 2.0
    throw = Throw { x: middle.x.to_int_clamped(40, 860), y: middle.y.to_int_clamped(56, 540) }
    for stick in fly(garden, Throw { ..throw, style: :skim }).path {
      expect garden.hedges.all(other => other.distance_to(stick.place) > hedge_radius)
    }
  }
}

test "in the nine gardens the stick comes to rest inside the fence, and clear of every hedge" (
  stop: Stop,
  throw: Throw,
) {
  garden = tour.level_at(stop).garden
  rest = fly(garden, throw).stick_at(1000).place
  expect inside_fence(rest) == rest
  expect garden.hedges.all(hedge => hedge.distance_to(rest) > hedge_radius)
}

fn throws_down_the_middle() -> List<Throw> {
  Style.all.flat_map(style => List.filled_by(485, n => Throw { x: 450, y: 56 + n, style }))
}

fn lands_in_a_hedge(garden: Garden, throw: Throw) -> Bool {
  fly(garden, throw).marks.any(mark => {
    garden.hedges.any(hedge => hedge.distance_to(mark.place) <= hedge_radius)
  })
}

// There the hedge has no side that the stick is nearer to.
test "a stick that's dropped exactly along a hedge leaves no mark inside it" {
  garden = tour.level_at(each(8, 9)).garden
  expect throws_down_the_middle().count(throw => lands_in_a_hedge(garden, throw)) == 0
}

type Reach = Int where -100 <= it <= 100

test "a straight throw leaves no mark inside a hedge of any length, at any angle" (
  across: Reach,
  along: Reach,
) {
  (middle, reach) = (at(450, 300), at(each(0.0, F64(across)), F64(along)))
  garden = Garden { hedges: [Line { from: middle - reach, to: middle + reach }] }
  expect throws_down_the_middle().count(throw => lands_in_a_hedge(garden, throw)) == 0
}

test "a stick on a hedge's middle line flies as one does that's a hair to the right" {
  (from, to) = each((200.0, 400.0), (400.0, 200.0), (148.0, 268.0))
  exact = Garden { hedges: [Line { from: at(450, from), to: at(450, to) }] }
  shifted = Garden { hedges: [Line { from: at(449.9999999, from), to: at(449.9999999, to) }] }
  for throw in throws_down_the_middle() {
    beside = fly(shifted, throw)
    for tick, stick in fly(exact, throw).path {
      expect stick.place.distance_to(beside.path[tick].place) < 0.01
    }
  }
}

// How far a hedge moves a stick that drops straight down at a place, in one tick.
fn push_from(hedge: Line, place: Vector) -> Vector {
  var motion = Motion { place, velocity: Vector {} }
  motion.advance(Garden { hedges: [hedge] }, 50)
  motion.place - place
}

test "all of the middle line sends the stick right, wherever such a hedge stands" {
  x = each(170.0, 450.0, 730.0)
  hedge = Line { from: at(x, 230), to: at(x, 400) }
  for tenths in 2300..=4000 {
    expect push_from(hedge, at(x, F64(tenths) / 10.0)) == at(6, 0)
  }
}

test "a hedge's end pushes the stick straight out" {
  hedge = Line { from: at(450, 200), to: at(450, 400) }
  expect push_from(hedge, at(450, 199.5)) == at(0, -6)
  expect push_from(hedge, at(450, 400.5)) == at(0, 6)
}

test "the very middle of a bush, or of a hedge at another angle, sends it toward the porch" {
  (middle, reach) = (at(450, 300), each(at(0, 0), at(60, 0), at(40, 40), at(40, -40), at(1, 60)))
  expect push_from(Line { from: middle - reach, to: middle + reach }, middle) == at(0, 6)
}

test "a curved skim in the fifth garden bounces off the third bush" {
  flight = fly(tour.level_at(5).garden, Throw { x: 416, y: 179, curve: 9, style: :skim })
  expect flight.marks[1].place.distance_to(at(657, 429.6)) < 0.1
}

fn velocity_at(flight: Flight, tick: Size) -> Vector {
  flight.path[tick + 1].place - flight.path[tick].place
}

// This flies at 3 cm right and 4 cm out a tick, and meets the hedge at tick 35.
test "a hedge sends the stick back at four fifths of its speed, and doesn't slow it sideways" {
  flight = fly(walled, Throw { x: 690, y: 220, style: :skim })
  expect velocity_at(flight, 33).distance_to(at(3, -4)) < 0.001
  expect flight.path[35].place.distance_to(at(555, 402)) < 0.001
  expect velocity_at(flight, 35).distance_to(at(3, 3.2)) < 0.001
}

// This lands in the corner at 5.125 cm right and 6.05 cm out a tick, and the ground keeps 0.66.
test "the fence sends the stick back at four fifths of its speed" {
  flight = fly(lawn, Throw { x: 860, y: 56, style: :skim })
  expect velocity_at(flight, 90).distance_to(at(-5.125, 6.05) * (0.66 * 0.8)) < 0.001
}

test "a hedge stops a stick that's no higher than 55 cm" {
  var low = Motion { place: at(450, 405), velocity: at(0, -5) }
  var high = copy low
  low.advance(walled, 55)
  high.advance(walled, 55.1)
  expect low.velocity.y > 0.0 and high.velocity.y < 0.0
}

test "each hop takes seven tenths of the time of the last, and rises two fifths as high" {
  flight = fly(lawn, Throw { x: 450, y: 380, style: :skim })
  expect flight.marks.map(mark => mark.tick) == [0, 80, 136, 175, 202]
  expect flight.path[40].height == 36.0 and flight.path[108].height.is_near(14.4, 0.001)
  expect flight.marks[2].place.distance_to(at(450, 380.0 - 2.0 * 0.66 * 56.0)) < 0.001
}
