import ./geometry { at }

const ahead = Throw { x: 450, y: 140 }

fn drag(from: Vector, to: Vector) -> Throw { dragged(ahead, handle_at(ahead, from, 30), to) }

test "a press on the lawn takes the target there, but not over the fence" {
  expect drag(at(200, 300), at(210.4, 299.6)) == Throw { x: 210, y: 300 }
  expect drag(at(200, 300), at(-50, 900)) == Throw { x: 40, y: 540 }
}

test "a target that's picked up by its edge doesn't jump" {
  expect drag(at(470, 150), at(470, 150)) == ahead
  expect drag(at(470, 150), at(475, 150)) == Throw { x: 455, y: 140 }
}

test "the bend handle moves a notch for each 24 cm of a 400 cm throw" {
  expect drag(at(450, 340), at(570, 300)) == Throw { ..ahead, curve: 5 }
  expect drag(at(450, 340), at(0, 340)) == Throw { ..ahead, curve: -10 }
}

test "dropping the bend handle where it is changes nothing" (throw: Throw) {
  if bend_handle(throw) is some(place) { expect dragged(throw, :bend, place) == throw }
}

test "a finger that reaches both handles gets the nearer" {
  short = Throw { x: 450, y: 420 }
  expect handle_at(short, at(450, 460), 70) == :bend
  expect handle_at(short, at(450, 440), 70) == :target(at(0, -20))
}

test "the keys curve a throw as far as ten notches either way" {
  expect [-11, -10, 3, 10, 11].map(notches => curved_by(ahead, notches).curve)
    == [-10, -10, 3, 10, 10]
}
