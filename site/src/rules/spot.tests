expect parse_spot("9") == :tour(9)
expect parse_spot("wild-999") == :wild(999)

test "a garden that doesn't exist isn't read" {
  for id in ["", "0", "10", "wild-", "wild-0", "wild-1000", "tame-3"] {
    expect parse_spot(id) is none
  }
}

test "a level's id names its garden" (spot: Spot) { expect parse_spot(spot.level().id) == spot }
