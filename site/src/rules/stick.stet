// A throw, and the flight of the stick that follows from it.
import ./garden { Garden, hedge_height, hedge_radius, inside_fence, left_edge, porch, right_edge }
import ./geometry { Line, Vector, at }

// Time moves in ticks.
pub const ticks_per_second = 60

// The first hop lasts `ticks` and rises to `peak`. Each bounce keeps `grip` of the stick's speed.
pub table Style | label: Str | hops: Int | ticks: Int | peak: F64 | grip: F64 {
  skim          | "Skim"     | 4         | 80         | 36.0      | 0.66
  toss          | "Toss"     | 3         | 105        | 120.0     | 0.56
  lob           | "Lob"      | 2         | 160        | 200.0     | 0.4
}

// These are the whole centimeters that lie inside the fence.
pub type AimX = Int where 40 <= it <= 860
pub type AimY = Int where 56 <= it <= 540

// A negative curve swings the stick out to the thrower's left before it comes back to the aim.
pub type Curve = Int where -10 <= it <= 10

// How far each notch of curve swings the stick, as a share of the throw's length.
pub const swing_per_curve = 0.06

pub data Throw { x: AimX, y: AimY, curve: Curve = 0, style: Style = :toss }

// Where the stick first lands, unless it hits a hedge on the way.
pub fn Throw.aim(self) -> Vector { at(F64(@x), F64(@y)) }

// From the middle of the straight line to the middle of the curved one.
pub fn Throw.swing(self) -> Vector {
  (@aim() - porch).turned_right() * (F64(@curve) * swing_per_curve)
}

// The same throw, left for right about the porch.
pub fn Throw.mirrored(self) -> Throw {
  claim result.x + @x == 900 and result.curve + @curve == 0
  claim result.y == @y and result.style == @style

  Throw { ..self, x: left_edge + right_edge - @x, curve: -@curve }
}

pub data Stick { place: Vector, height: F64 = 0.0 }

pub fn Stick.is_above_hedges(self) -> Bool { @height > hedge_height }

// A place where the stick touched the ground.
pub data Mark { tick: Int, place: Vector }

// `path` has the stick at each tick until it stops. The first mark is the porch, where it lay.
pub type Flight { pub readonly path: List<Stick>, pub readonly marks: List<Mark> }
  claim @path.size > 0 and @marks.size > 0
  // The marks are in the order that they were made, from the porch to where the stick stops.
  claim identical(@marks[0], Mark { tick: 0, place: porch })
  claim @marks[@marks.size - 1].tick == @path.size - 1
  claim every later in 0..@marks.size {
    every earlier in 0..later { @marks[earlier].tick < @marks[later].tick }
  }
  claim every mark in @marks {
    0 <= mark.tick < @path.size and identical(@path[mark.tick], Stick { place: mark.place })
  }

pub fn Flight.stick_at(self, tick: Size) -> Stick {
  claim identical(result, if tick < @path.size { @path[tick] } else { @path[@path.size - 1] })

  @path[min(tick, @path.size - 1)]
}

pub fn Flight.resting_place(self) -> Vector { @path[@path.size - 1].place }

// This is none once the stick has stopped.
pub fn Flight.next_landing(self, tick: Int) -> Vector? {
  @marks.first_where(mark => mark.tick > tick)?.place
}

pub fn fly(garden: Garden, throw: Throw) -> Flight {
  claim result.marks.size == 1 + throw.style.hops and result.marks[1].tick == throw.style.ticks

  var path: List<Stick> = [Stick { place: porch }]
  var marks: List<Mark> = [Mark { tick: 0, place: porch }]
  var motion = launch(throw), ticks = throw.style.ticks, peak = throw.style.peak
  for _ in 0..throw.style.hops {
    for tick in 1..ticks {
      progress = F64(tick) / F64(ticks)
      height = 4.0 * peak * progress * (1.0 - progress)
      motion.advance(garden, height)
      path.push(Stick { place: motion.place, height })
    }

    motion.advance(garden, 0.0)
    marks.push(Mark { tick: path.size, place: motion.place })
    path.push(Stick { place: motion.place })
    motion = Motion { place: motion.place, velocity: motion.velocity * throw.style.grip }
    ticks = ticks * 7 / 10
    peak *= 0.4
  }

  Flight { path, marks }
}

// `swerve` is added to the velocity at each tick, until the stick first hits something.
data Motion { place: Vector, velocity: Vector, swerve: Vector? = none }

fn launch(throw: Throw) -> Motion {
  ticks = F64(throw.style.ticks)
  swerve = throw.swing() * (-8.0 / (ticks * ticks))
  velocity = (throw.aim() - porch) / ticks - swerve * ((ticks - 1.0) / 2.0)
  Motion { place: porch, velocity, swerve }
}

fn Motion.advance(edit self, garden: Garden, height: F64) {
  @place += @velocity
  if height <= hedge_height {
    for hedge in garden.hedges { @glance_off(hedge) }
  }

  // A curving stick may swing out over the fence, since it's on its way back to the aim.
  if @swerve is some(swerve) { @velocity += swerve } else { @rebound_from_fence() }
}

// A stick that drops on top of a hedge tumbles down its side, a little at each tick.
fn Motion.glance_off(edit self, hedge: Line) {
  overlap = hedge_radius + 5.0 - hedge.distance_to(@place)
  if overlap <= 0.0 { return }
  outward = way_off(hedge, @place)
  @place += outward * min(overlap, 6.0)
  @velocity -= outward * (1.8 * min(@velocity.dot(outward), 0.0))
  @swerve = none
}

// The direction in which a hedge pushes the stick. On its middle line neither side is nearer, so
// the stick goes toward the porch, or to the right if that would take it along the hedge.
fn way_off(hedge: Line, place: Vector) -> Vector {
  // This doesn't go by `away`, which rounding can leave pointing along the hedge.
  is_along = hedge.from.x == place.x == hedge.to.x
    and hedge.from.y != hedge.to.y
    and min(hedge.from.y, hedge.to.y) <= place.y <= max(hedge.from.y, hedge.to.y)
  if is_along { return at(1, 0) }
  away = place - hedge.nearest_to(place)
  if away.length() > 0.0 { away.with_length(1) } else { at(0, 1) }
}

fn Motion.rebound_from_fence(edit self) {
  inside = inside_fence(@place)
  if inside.x != @place.x { @velocity.x *= -0.8 }
  if inside.y != @place.y { @velocity.y *= -0.8 }
  @place = inside
}
