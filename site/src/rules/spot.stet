// Which garden is meant.
import ./level { Level }
import ./tour { Stop }
import ./wild { Seed }

pub type Spot = tour(Stop) | wild(Seed)

pub fn Spot.level(self) -> Level {
  match self {
    :tour(stop) => tour.level_at(stop)
    :wild(seed) => wild.level_from(seed)
  }
}

// This reads a level's id.
pub fn parse_spot(id: Str) -> Spot? {
  if id.strip_prefix("wild-") is some(seed) { return :wild(try Seed.of(try seed.to_int())) }
  :tour(try Stop.of(try id.to_int()))
}

// So a link leads back to its garden, and no two gardens share a record.
pub proof fn id_reads_back(spot: Spot) { claim parse_spot(spot.level().id) == spot }
