import ./garden { porch }

test "each garden's answer earns three bones, even if it's a little off" (stop: Stop) {
  level = level_at(stop)
  for (right, down) in [(0, 0), (5, 0), (-5, 0), (0, 5), (0, -5)] {
    throw = Throw { ..level.answer, x: level.answer.x + right, y: level.answer.y + down }
    expect level.bones_for(throw) == 3
  }
}

test "the dog has room at the porch, and nothing grows there or under a hedge" (stop: Stop) {
  garden = level_at(stop).garden
  expect garden.has_room_at(porch)
  for plant in garden.plants {
    expect plant.place.distance_to(porch) > 60.0 and garden.has_room_at(plant.place)
  }
}

test "after the first garden, the answer doesn't work without its curve" {
  for stop in 2..=9 {
    level = level_at(stop)
    expect level.bones_for(Throw { ..level.answer, curve: 0 }) < 3
  }
}

test "a garden's id is its number" (stop: Stop) { expect level_at(stop).id == "{stop}" }
