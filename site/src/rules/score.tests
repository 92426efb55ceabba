import ./chase { run }
import ./garden { Garden }
import ./geometry { at }
import ./stick { Throw }

// He runs straight up the line x = 450 to about y = 200, and straight back.
const straight = Throw { x: 450, y: 260, style: :lob }

fn weed(x: F64, y: F64) -> Plant { Plant { species: :weed, place: at(x, y) } }
fn tulip(x: F64, y: F64) -> Plant { Plant { species: :tulip, place: at(x, y) } }
fn tally_of(plants: List<Plant>) -> Tally { final_tally(run(Garden { plants }, straight)) }

test "a plant that's crossed on the way out and back counts once" {
  tally = tally_of([weed(450, 400)])
  expect tally.trampled.size == 1 and tally.score() == 300
}

test "plants are listed as he reaches them, and those out of reach are spared" {
  tally =
    tally_of([weed(450, 300), tulip(473, 450), weed(425, 400), tulip(450, 100), weed(427, 350)])
  expect tally.trampled.map(trample => trample.index) == [1, 4, 0]
  expect tally.score() == 250
}

test "two plants in the same place are both trampled" {
  expect tally_of([weed(450, 400), weed(450, 400)]).score() == 400
}

test "a tally part way through has only what has happened by then" {
  chase = run(Garden { plants: [weed(450, 465), tulip(450, 300)] }, straight)
  tramples = trampled_by(chase)

  // He keeps pace with the stick, at 1.75 cm a tick, and is within 24 cm of the weed after 51 cm.
  expect tally_at(chase, tramples, 29).score() == 0
  expect tally_at(chase, tramples, 30).score() == 100
  expect tally_at(chase, tramples, chase.last_tick() - 1).score() == -50
  expect tally_at(chase, tramples, chase.last_tick()).score() == 150
}

test "bones need the stick, then every weed, then every tulip" {
  expect tally_of([weed(100, 100)]).bones(1) == 0
  expect tally_of([weed(450, 400), weed(100, 100)]).bones(2) == 1
  expect tally_of([weed(450, 400), tulip(450, 350)]).bones(1) == 2
  expect tally_of([weed(450, 400), tulip(100, 100)]).bones(1) == 3
  expect Tally { ..tally_of([weed(450, 400)]), is_home: false }.bones(1) == 0
}

test "the list matches a dog who flattens whatever is under him at each tick" (throw: Throw) {
  plants = List.filled_by(60, n => weed(F64(60 + n % 10 * 85), F64(70 + n / 10 * 85)))
  chase = run(Garden { plants }, throw)
  listed = trampled_by(chase).map(trample => trample.index)
  for index, plant in plants {
    closest =
      chase.frames.map(frame => frame.dog.distance_to(plant.place)).min() else panic("empty")

    // Between two ticks he can pass a little closer than he is at either.
    if closest <= 24.0 { expect listed.has(index) }
    if closest > 24.2 { expect not listed.has(index) }
  }
}
