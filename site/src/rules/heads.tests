import ./geometry { Line, at }
import ./stick { Throw, fly }

const walled = Garden { hedges: [Line { from: at(350, 380), to: at(550, 380) }] }

// This flies straight over the hedge, lands at tick 160, and stops at tick 272.
fn lob() -> Flight { fly(walled, Throw { x: 450, y: 240, style: :lob }) }

test "Dash sees the stick over a hedge, until it drops behind it" {
  expect dash_look(walled, lob(), 140, porch) is :sees(_)
  expect dash_look(walled, lob(), 159, porch) is :blocked(_)
  expect dash_look(walled, lob(), 159, at(700, 240)) is :sees(_)
}

test "Hunch can't see a landing behind a hedge, and has no cue once the stick stops" {
  flight = lob()
  expect hunch_look(walled, flight, 0, porch) == :blocked(flight.marks[1].place)
  expect hunch_look(walled, flight, 0, at(700, 240)) == :sees(flight.marks[1].place)
  expect hunch_look(walled, flight, 160, at(700, 240)) == :sees(flight.marks[2].place)
  expect hunch_look(walled, flight, 272, at(700, 240)) == :no_cue
}

test "Snuffle takes the first mark that he can see" {
  trail = [at(450, 200), at(700, 500), at(100, 500)].map(place => Mark { tick: 0, place })
  expect snuffle_look(walled, trail, porch) == :sees(at(700, 500))
  expect snuffle_look(walled, trail[..1], porch) == :blocked(at(450, 200))
  expect snuffle_look(walled, [], porch) == :no_cue
}

test "on the way home, a hedge only troubles Snuffle" {
  trail = [Mark { tick: 0, place: porch }]
  expect looks_homeward(walled, trail, at(450, 300))
    == Looks { dash: :no_cue, hunch: :sees(porch), snuffle: :blocked(porch) }
}

test "a head pulls straight at its cue, and never past it" {
  looks = Looks { dash: :sees(at(100, 0)), hunch: :sees(at(0, 0.5)), snuffle: :sees(at(-30, 40)) }
  expect looks.pull(:dash, at(0, 0)).distance_to(at(1.25, 0)) < 0.001
  expect looks.pull(:hunch, at(0, 0)) == at(0, 0.5)
  expect looks.pull(:snuffle, at(0, 0)).distance_to(at(-1.35, 1.8)) < 0.001
}
