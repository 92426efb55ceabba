import ./garden { Garden, porch }
import ./layout { Layout }
import ./planting { garden_of }
import ./samples { Nearby, bush, fullest_garden, hedge, small_garden, that_fit, tulip, weed }

fn refusal(pieces: [Piece]) -> Limit? {
  _ = Layout.of(pieces) catch limit { return limit }
  none
}

fn adding(piece: Piece) -> Limit? { refusal(small_garden + [piece]) }

test "everything keeps 60 cm from the porch, even the middle of a hedge" {
  expect adding(bush(450, 60)) is none and adding(bush(450, 59)) == :porch
  expect adding(hedge(350, 60, 550, 60)) is none and adding(hedge(350, 50, 550, 50)) == :porch
  expect adding(weed(486, 48)) is none and adding(tulip(485, 48)) == :porch
}

test "a plant keeps 20 cm from other plants and from hedges, which may touch and cross" {
  expect adding(tulip(420, 200)) is none and adding(tulip(419, 200)) == :plant_by_plant
  expect adding(weed(400, 200)) == :plant_by_plant and adding(tulip(400, 200)) == :plant_by_plant
  expect adding(hedge(300, 220, 500, 220)) is none
  expect adding(hedge(300, 219, 500, 219)) == :plant_by_hedge
  expect refusal([hedge(350, 200, 550, 300), hedge(350, 300, 550, 200), bush(350, 200)]) is none
  expect refusal([bush(350, 200), bush(350, 200)]) is none
}

test "a plant that's exactly 20 cm from a slanting hedge is accepted, all the way along it" {
  slant = hedge(100, 100, 520, 415)
  for step in 0..=105 {
    expect refusal([slant, weed(88 + 4 * step, 116 + 3 * step)]) is none
    expect refusal([slant, weed(88 + 4 * step, 115 + 3 * step)]) == :plant_by_hedge
  }
}

test "plants and both ends of a hedge stay inside the fence" {
  expect refusal([weed(40, 0), tulip(860, 484), hedge(40, 484, 860, 0)]) is none
  (across, out) = each((39, 200), (861, 200), (200, -1), (200, 485), (Int.max_value(), 200))
  expect adding(weed(across, out)) == :fence and adding(tulip(across, out)) == :fence
  expect adding(hedge(across, out, 100, 100)) == :fence
  expect adding(hedge(100, 100, across, out)) == :fence
}

test "there's room for 8 hedges, 12 weeds and 40 tulips, and no more" {
  expect refusal(fullest_garden()) is none
  expect refusal(fullest_garden() + [bush(800, 100)]) == :too_many(:hedge)
  expect refusal(fullest_garden() + [weed(800, 100)]) == :too_many(:weed)
  expect refusal(fullest_garden() + [tulip(800, 100)]) == :too_many(:tulip)
}

// This measures the garden as the chase does. A gap between pegs that's short of a limit is short
// by far more than the allowance for rounding.
fn has_its_gaps(garden: Garden) -> Bool {
  (by_porch, by_plant) = (60.0 - 1e-9, 20.0 - 1e-9)
  for index, plant in garden.plants {
    if plant.place.distance_to(porch) < by_porch
        or garden.plants[..index].any(other => other.place.distance_to(plant.place) < by_plant)
        or garden.hedges.any(line => line.distance_to(plant.place) < by_plant) {
      return false
    }
  }

  garden.hedges.all(line => line.distance_to(porch) >= by_porch)
}

test "a piece is accepted just when measuring finds room for it" (
  wanted: List<Nearby>,
  last: Nearby,
) {
  pieces = that_fit(wanted.first_items(7)) + [last.piece()]
  expect (refusal(pieces) is none) == has_its_gaps(garden_of(pieces))
}
