import random
import ./chase
import ./garden { porch }
import ./samples {
  Nearby, bush, flipped_garden, fullest_garden, hedge, laid_out, small_garden, that_fit, weed,
}
import ./stick { Throw }
import ./tour

test "a layout is the same in any order, and from either end" (wanted: List<Nearby>, seed: u8) {
  pieces = that_fit(wanted)
  var rng = random.new(seed)
  var rebuilt = pieces.map(piece => {
    if piece is :hedge(from, to) and rng.below(2) == 0 { Piece.hedge(to, from) } else { piece }
  })

  rng.shuffle(edit rebuilt)
  expect laid_out(rebuilt) == laid_out(pieces) and laid_out(pieces).pieces.size == pieces.size
}

test "crossed hedges play the same, whichever was drawn first and from which end" {
  weeds = [weed(530, 120), weed(590, 200)]
  first = laid_out(weeds + [hedge(350, 200, 550, 300), hedge(350, 300, 550, 200)])
  second = laid_out(weeds + [hedge(550, 200, 350, 300), hedge(550, 300, 350, 200)])
  throw = Throw { x: 460, y: 250 }
  expect chase.run(first.garden(), throw).frames == chase.run(second.garden(), throw).frames
}

test "a mirror takes each plant and each end of a hedge to 900 less its across" {
  expect laid_out(small_garden + [hedge(40, 484, 200, 300), bush(450, 60)]).mirrored()
    == laid_out(flipped_garden + [hedge(860, 484, 700, 300), bush(450, 60)])
  expect laid_out(fullest_garden()).mirrored().mirrored() == laid_out(fullest_garden())
}

test "mirroring twice gives back the layout and the throw" (wanted: List<Nearby>, throw: Throw) {
  layout = laid_out(that_fit(wanted))
  expect layout.mirrored().mirrored() == layout and throw.mirrored().mirrored() == throw
}

test "a copy of each of the nine gardens has all of it, to the nearest centimeter" {
  garden = tour.level_at(each(1..=9)).garden
  copied = Layout.copy_of(garden).garden()
  expect copied.plants.size == garden.plants.size and copied.hedges.size == garden.hedges.size
  for plant in garden.plants {
    expect copied.plants.any(other => {
      off = other.place - plant.place
      other.species == plant.species and max(off.x.abs(), off.y.abs()) <= 0.5
    })
  }

  for line in garden.hedges {
    expect copied.hedges.any(
      other => other == line or (other.to, other.from) == (line.from, line.to)
    )
  }
}

test "no tangle of hedges puts the dog in one, or the stick nowhere" (
  wanted: List<Nearby>,
  throw: Throw,
) {
  garden = laid_out(that_fit(wanted)).garden()
  run = chase.run(garden, throw)
  expect run.frames.all(frame => garden.has_room_at(frame.dog))
  expect run.flight.path.all(stick => stick.place.distance_to(porch) < 2000.0)
}
