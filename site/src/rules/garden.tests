const walled = Garden { hedges: [Line { from: at(300, 300), to: at(600, 300) }] }

test "a hedge blocks the view across it, and not along it or past its end" {
  expect walled.blocks_view(at(450, 500), at(450, 100))
  expect walled.blocks_view(at(616, 500), at(616, 100))
  expect not walled.blocks_view(at(618, 500), at(618, 100))
  expect not walled.blocks_view(at(100, 320), at(800, 320))
  expect not walled.blocks_view(at(450, 500), at(450, 320))
}

test "the dog slides along a hedge that he runs into" {
  expect walled.walk(at(450, 334), at(2, -3)).distance_to(at(452, 333)) < 0.01
}

test "the dog slides along the fence" { expect walled.walk(at(41, 100), at(-3, 2)) == at(40, 102) }

test "the dog can't squeeze between a hedge and the fence" {
  narrow = Garden { hedges: [Line { from: at(60, 300), to: at(200, 300) }] }
  var place = at(40, 400)
  for _ in 0..100 { place = narrow.walk(place, at(0, -3)) }
  expect place.y > 320.0
}
