// Gardens that are grown from a seed. The throw is chosen first and the plants are put round its
// route, so there's always a way to win.
import random { Rng }
import ./aiming { aimed_at }
import ./chase { Chase }
import ./garden { Garden, Plant, porch }
import ./geometry { Line, Vector, at }
import ./heads { Head }
import ./level { Level }
import ./stick { Style, Throw }

pub type Seed = Int where 1 <= it <= 999

const weed_count = 5

pub fn level_from(seed: Seed) -> Level {
  claim result.bones_for(result.answer) == 3
  claim result.id == "wild-{seed}"

  var rng = random.new(seed)
  loop {
    level = try_level(edit rng, seed) else continue
    if level.bones_for(level.answer) == 3 { return level }
  }
}

fn try_level(edit rng: Rng, seed: Seed) -> Level? {
  bare = Garden { hedges: pick_hedges(edit rng) }
  answer = pick_throw(edit rng)
  route = chase.run(bare, answer)
  if not is_interesting(route) { return none }

  // The plants have to suit a throw that's a little off too.
  misses = [at(10, 0), at(-10, 0), at(0, 10), at(0, -10)]
  routes = [route] + misses.map(miss => chase.run(bare, aimed_at(answer, answer.aim() + miss)))
  if routes.any(other => other.ending() != :home) { return none }
  weeds = try pick_weeds(routes)
  Level {
    id: "wild-{seed}",
    name: "Wild Garden {seed}",
    tip: "This one grew by itself. There's a throw that earns all three bones.",
    garden: Garden { ..bare, plants: weeds + pick_tulips(edit rng, bare, routes) },
    answer,
  }
}

fn pick_place(edit rng: Rng, margin: Int) -> Vector {
  at(F64(rng.between(margin, 900 - margin)), F64(rng.between(margin - 20, 480)))
}

fn pick_hedges(edit rng: Rng) -> List<Line> {
  reaches = [at(0, 0), at(60, 0), at(0, 60), at(40, 40), at(40, -40)]
  var hedges = List<Line>()
  for _ in 0..5 {
    (middle, reach) = (pick_place(edit rng, 170), reaches[rng.below(reaches.size)])
    hedge = Line { from: middle - reach, to: middle + reach }
    is_apart = hedge.distance_to(porch) > 130.0 and hedges.all(other => other.gap_to(hedge) > 110.0)
    if is_apart { hedges.push(hedge) }
  }

  hedges
}

fn pick_throw(edit rng: Rng) -> Throw {
  curve = rng.between(3, 9) * (if rng.below(2) == 0 { -1 } else { 1 })
  style = Style.all[rng.below(Style.all.size)]
  aimed_at(Throw { x: 450, y: 540, curve, style }, pick_place(edit rng, 110))
}

// He has to come home from a fair run, in which a hedge blinds some head for half a second.
fn is_interesting(route: Chase) -> Bool {
  blinded = route.frames.count(frame => {
    not frame.has_stick and Head.all.any(head => frame.looks.of(head) is :blocked(_))
  })

  route.ending() == :home and 330 <= route.frames.size <= 660 and blinded >= 30
}

fn gap_between(route: Chase, place: Vector) -> F64 {
  var gap = F64.infinity()
  for frame in route.frames { gap = min(gap, frame.dog.distance_to(place)) }
  gap
}

// Each weed goes on the part of the route that's furthest from the porch and the other weeds.
fn pick_weeds(routes: [Chase]) -> List<Plant>? {
  frames = routes[0].frames
  spots = List.filled_by(frames.size / 8, index => frames[index * 8].dog).filter(spot => {
    spot.y < 510.0 and routes.all(route => gap_between(route, spot) < 20.0)
  })

  var taken: List<Vector> = [porch]
  for _ in 0..weed_count {
    spot = try spots.max_by(spot => room_at(spot, taken))
    if room_at(spot, taken) < 85.0 { return none }
    taken.push(spot)
  }

  taken[1..].map(place => Plant { species: :weed, place })
}

fn room_at(spot: Vector, taken: [Vector]) -> F64 {
  taken.map(other => other.distance_to(spot)).min() else F64.infinity()
}

// Tulips grow in clumps, close enough to the route to be in danger.
fn pick_tulips(edit rng: Rng, bare: Garden, routes: [Chase]) -> List<Plant> {
  var places = List<Vector>()
  for _ in 0..60 {
    middle = pick_place(edit rng, 110)
    is_good_spot = gap_between(routes[0], middle) < 170.0 and room_at(middle, places) > 80.0
    if places.size >= 16 or not is_good_spot { continue }
    for offset in [at(-18, -10), at(18, -14), at(0, 20), at(36, 16)] {
      place = middle + offset
      is_safe = routes.all(route => gap_between(route, place) > 38.0)
      if is_safe and bare.has_room_at(place) and place.distance_to(porch) > 80.0 {
        places.push(place)
      }
    }
  }

  places.sorted_by(place => place.y).map(place => Plant { species: :tulip, place })
}
