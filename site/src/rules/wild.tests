import codec
import sha256 { sha256 }
import ./garden { Species }
import ./layout { Layout }
import ./link { write_throw }

fn write_place(place: Vector) -> Text { "{place.x.to_fixed(1)},{place.y.to_fixed(1)}" }

fn places_of(level: Level, species: Species) -> Text {
  plants = level.garden.plants.filter(plant => plant.species == species)
  plants.map(plant => write_place(plant.place)).join(" ")
}

// All that a link or a record relies on: the hedges, the weeds, the tulips and the hint.
fn describe(level: Level) -> List<Text> {
  hedges = level.garden.hedges.map(hedge => "{write_place(hedge.from)}-{write_place(hedge.to)}")
  [hedges.join(" "), places_of(level, :weed), places_of(level, :tulip), write_throw(level.answer)]
}

// `level_from` searches until it succeeds, so this also shows that no seed makes the page hang.
test "every seed grows a garden that can be won, and the one that it always has" {
  set_time_limit(5m)
  var described = List<Text>()
  for seed in 1..=999 {
    level = level_from(seed)
    expect level.id == "wild-{seed}" and level.name == "Wild Garden {seed}"
    expect level.garden.count_of(:weed) == 5 and level.garden.count_of(:tulip) >= 4
    expect level.garden.has_room_at(porch)
    expect level.bones_for(aimed_at(level.answer, level.answer.aim() + at(10, 0))) == 3
    expect Layout.copy_of(level.garden) succeeds
    described.extend(describe(level))
  }

  // If this changes, links and records that players already have will mean other gardens. A change
  // to the chase can do that too. Give new gardens new ids, and leave this as it is.
  expect codec.hex(sha256(described.join("\n"))[..8]) == "e0ee0e04d0d1a65a"
}

test "a seed always grows the same garden, and another seed doesn't" {
  expect level_from(37) == level_from(37)
  expect level_from(37).garden != level_from(38).garden
}

test "the first wild garden is the one that was first published" {
  lines = describe(level_from(1))
  expect lines[0] == "339.0,401.0-339.0,401.0 457.0,241.0-537.0,161.0"
  expect lines[1] == "326.9,113.7 287.6,351.2 338.9,466.1 322.2,228.3 385.9,383.7"
  expect lines[2].starts_with("429.0,129.0 447.0,159.0 411.0,163.0 191.0,283.0 ")
  expect lines[3] == "268_114_-5_lob"
}
