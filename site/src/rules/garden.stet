// A garden: what grows in it, where a dog can walk, and what he can see.
import ./geometry { Line, Vector, at }

pub const width = 900.0
pub const depth = 640.0

// The foot of the porch steps. The stick is thrown from here, and the dog starts and ends here.
pub const porch = at(450, 540)

// The dog and the stick stay between these edges, which are just inside the fence. The porch is
// half way along the near one.
pub const left_edge = 40
pub const right_edge = 860
pub const far_edge = 56
pub const near_edge = 540

pub const far_corner = at(F64(left_edge), F64(far_edge))
pub const near_corner = at(F64(right_edge), F64(near_edge))

// How far the lawn goes out from the porch.
pub const furthest_out = near_edge - far_edge

pub const hedge_radius = 17.0
pub const hedge_height = 55.0

// How far the middle of the dog stays from the middle of a hedge.
const hedge_gap = hedge_radius + 16.0

pub type Species = weed | tulip
pub data Plant { species: Species, place: Vector }

// A hedge is everything within `hedge_radius` of its line.
pub data Garden { hedges: List<Line> = [], plants: List<Plant> = [] }

pub fn Garden.count_of(self, species: Species) -> Int {
  claim result == @plants.filter(plant => plant.species == species).size

  @plants.count(plant => plant.species == species)
}

pub fn inside_fence(place: Vector) -> Vector {
  claim is_nearest_between(40.0, 860.0, place.x, result.x)
  claim is_nearest_between(56.0, 540.0, place.y, result.y)

  at(place.x.clamp(far_corner.x, near_corner.x), place.y.clamp(far_corner.y, near_corner.y))
}

spec fn is_nearest_between(low: F64, high: F64, wanted: F64, given: F64) -> Bool {
  (if wanted < low { given == low })
    and (if wanted > high { given == high })
    and (if low <= wanted <= high { given == wanted })
}

// Whether there's a hedge in the way of a look from one place to another.
pub fn Garden.blocks_view(self, from: Vector, to: Vector) -> Bool {
  claim result == any hedge in @hedges { hedge.gap_to(Line { from, to }) < 17.0 }

  @hedges.any(hedge => hedge.gap_to(Line { from, to }) < hedge_radius)
}

pub fn Garden.has_hedge_at(self, place: Vector) -> Bool {
  @hedges.any(hedge => hedge.distance_to(place) < hedge_radius)
}

pub fn Garden.has_room_at(self, place: Vector) -> Bool {
  spec is_fenced_in = 40.0 <= place.x <= 860.0 and 56.0 <= place.y <= 540.0
  claim result == (is_fenced_in and every hedge in @hedges { hedge.distance_to(place) >= 33.0 })

  inside_fence(place) == place and @hedges.all(hedge => hedge.distance_to(place) >= hedge_gap)
}

// Where a step takes the dog. He slides along a hedge or the fence, and stops in a corner.
pub fn Garden.walk(self, from: Vector, step: Vector) -> Vector {
  claim if @has_room_at(from + step) { result == from + step }
  claim if step == Vector {} { identical(result, from) }
  claim if @has_room_at(from) { @has_room_at(result) }

  // He isn't stopped dead by the fence, or by any one hedge that there's room to slide along.
  spec wanted = inside_fence(from + step)
  claim if step != Vector {} and @has_room_at(wanted) { result == wanted }
  claim every index, hedge in @hedges {
    if step != Vector {} and slides_along(self, index, wanted) { result == clear_of(hedge, wanted) }
  }

  if step == Vector {} { return from }
  if @has_room_at(from + step) { return from + step }
  var place = inside_fence(from + step)
  for done, hedge in @hedges {
    invariant every index in 0..@hedges.size {
      if slides_along(self, index, wanted) {
        identical(place, if index < done { clear_of(@hedges[index], wanted) } else { wanted })
      }
    }

    place = clear_of(hedge, place)
  }

  if @has_room_at(place) { place } else { from }
}

// That hedge is the first that's in the way of the place he wants, and there's room beside it.
spec fn slides_along(garden: Garden, index: Int, wanted: Vector) -> Bool {
  0 <= index < garden.hedges.size
    and garden.hedges[index].distance_to(wanted) < 33.0
    and (every earlier in 0..index { garden.hedges[earlier].distance_to(wanted) >= 33.0 })
    and garden.has_room_at(clear_of(garden.hedges[index], wanted))
}

// The extra hair's breadth makes up for rounding.
fn clear_of(hedge: Line, place: Vector) -> Vector {
  if hedge.distance_to(place) >= hedge_gap { return place }
  nearest = hedge.nearest_to(place)
  nearest + (place - nearest).with_length(hedge_gap + 0.001)
}
