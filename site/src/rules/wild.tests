// `level_from` searches until it succeeds, so this also shows that no seed makes the page hang.
test "every seed grows a garden that can be won" {
  set_time_limit(5m)
  for seed in 1..=999 {
    level = level_from(seed)
    expect level.garden.count_of(:weed) == 5 and level.garden.count_of(:tulip) >= 4
    expect level.garden.has_room_at(porch)
    expect level.bones_for(aimed_at(level.answer, level.answer.aim() + at(10, 0))) == 3
  }
}

test "a seed always grows the same garden, and another seed doesn't" {
  expect level_from(37) == level_from(37)
  expect level_from(37).garden != level_from(38).garden
}
