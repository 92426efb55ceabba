// The dog's run, from the throw until he's home or has given up.
import ./garden { Garden, porch }
import ./geometry { Vector }
import ./heads { Looks, is_snuffles_look, looks_homeward, looks_outward }
import ./laws
import ./stick { Flight, Mark, Throw, fly, ticks_per_second }

const bite_reach = 30.0
const bite_height = 20.0
const sniff_reach = 30.0
const porch_reach = 22.0

const longest_chase = 30 * ticks_per_second

// One tick of a chase. The replay draws these, and the dog is moved by them.
pub data Frame { dog: Vector, looks: Looks, has_stick: Bool }

// The sum of the three pulls.
pub fn Frame.step(self) -> Vector {
  @looks.pull(:dash, @dog) + @looks.pull(:hunch, @dog) + @looks.pull(:snuffle, @dog)
}

pub fn Frame.is_home(self) -> Bool { @has_stick and @dog.distance_to(porch) <= porch_reach }

// `trail` has the marks that Snuffle has yet to sniff, in the order that he wants them.
pub type Chase {
  pub readonly garden: Garden,
  pub readonly flight: Flight,
  pub readonly frames: List<Frame>,
  trail: List<Mark> = [],
}
  claim @frames.size > 0 and identical(@frames[0].dog, porch) and not @frames[0].has_stick
  claim every tick in 1..@frames.size {
    laws.moves_by_pulls(@garden, @frames[tick - 1], @frames[tick])
  }
  claim every tick in 1..@frames.size {
    laws.is_fair_bite(@flight, tick, @frames[tick - 1], @frames[tick])
  }
  claim every tick, frame in @frames { laws.has_true_cues(@garden, @flight, tick, frame) }
  claim every count in 1..=@frames.size { laws.follows_trail(@garden, @flight, @frames[..count]) }
  claim identical(@trail, laws.trail_after(@flight, @frames))
  claim every mark in @trail { laws.was_made(@flight, @frames.size, mark) }
  // He never takes the stick out of the thrower's hand.
  claim every tick, frame in @frames {
    if frame.has_stick { @flight.marks.size > 1 and @flight.marks[1].tick <= tick }
  }
  // The chase never goes on past its end.
  claim every count in 1..@frames.size { not laws.is_over(@flight, @frames[..count]) }
  // He's never in a hedge or over the fence.
  claim if @garden.has_room_at(porch) {
    every frame in @frames { @garden.has_room_at(frame.dog) }
  }

pub fn run(garden: Garden, throw: Throw) -> Chase {
  claim identical(result.garden, garden) and identical(result.flight, fly(garden, throw))
  claim laws.is_over(result.flight, result.frames)
  claim terminates

  // The page never has to show more than 30 seconds, or a chase that ends before the first bounce.
  claim result.flight.marks[1].tick <= result.last_tick() <= 30 * 60

  var chase = start(garden, fly(garden, throw))
  while not chase.is_over() {
    decreases longest_chase - chase.last_tick()

    chase.advance()
  }

  chase
}

pub fn Chase.last_tick(self) -> Size { @frames.size - 1 }
pub fn Chase.last_frame(self) -> Frame { @frames[@last_tick()] }

// The dog as he's shown waiting on the porch. At the first tick the stick is still over his head,
// so it's the second that says who will pull where.
pub fn Chase.waiting_frame(self) -> Frame { Frame { ..@frames[1], dog: porch } }

// It's `lodged` if he ends without the stick and it has stopped in a hedge. If he gives up before
// his time is up, he's `stranded` with the stick, or `lost` without it.
pub type Ending = home | lodged | out_of_time | stranded | lost

pub fn Chase.ending(self) -> Ending {
  spec end = @frames[@frames.size - 1]
  spec rest = @flight.marks[@flight.marks.size - 1].place
  spec is_home = end.has_stick and end.dog.distance_to(porch) <= 22.0
  spec is_lodged = not end.has_stick
    and any hedge in @garden.hedges { hedge.distance_to(rest) < 17.0 }
  spec is_late = @frames.size > 30 * 60
  claim (result == :home) == is_home
  claim (result == :lodged) == is_lodged
  claim (result == :out_of_time) == (is_late and not is_home and not is_lodged)
  claim (result == :stranded) == (end.has_stick and not is_home and not is_late)
  claim (result == :lost) == (not end.has_stick and not is_lodged and not is_late)

  last = @last_frame()
  if last.is_home() { return :home }
  if not last.has_stick and @garden.has_hedge_at(@flight.resting_place()) { return :lodged }
  if @last_tick() >= longest_chase { return :out_of_time }
  if last.has_stick { :stranded } else { :lost }
}

fn start(garden: Garden, flight: Flight) -> Chase {
  frame = look_around(garden, flight, 0, [], porch, false)
  Chase { garden, flight, frames: [frame] }
}

fn Chase.advance(edit self) {
  proved require not laws.is_over(@flight, @frames)
  claim @frames.size == old @frames.size + 1
  claim identical(@garden, old @garden) and identical(@flight, old @flight)

  @frames.push(next_frame(@garden, @flight, @frames.size, @last_frame(), edit @trail))
}

fn next_frame(
  garden: Garden,
  flight: Flight,
  tick: Size,
  before: Frame,
  edit trail: List<Mark>,
) -> Frame {
  proved require every mark in trail { laws.was_made(flight, tick, mark) }
  claim laws.moves_by_pulls(garden, before, result)
  claim laws.is_fair_bite(flight, tick, before, result)
  claim laws.has_true_cues(garden, flight, tick, result)
  claim identical(trail, laws.next_trail(flight, tick, before, result, old trail))
  claim is_snuffles_look(garden, trail, result.dog, result.looks.snuffle)
  claim every mark in trail { laws.was_made(flight, tick, mark) }

  dog = garden.walk(before.dog, before.step())
  is_biting = not before.has_stick and can_bite(flight, tick, dog)
  if is_biting {
    trail = flight.marks.filter(mark => mark.tick <= tick).reversed()
  } else if not before.has_stick {
    trail.extend(flight.marks.filter(mark => mark.tick == tick))
  }

  prove every mark in trail { laws.was_made(flight, tick, mark) }
  sniff(edit trail, dog)
  look_around(garden, flight, tick, trail, dog, before.has_stick or is_biting)
}

fn look_around(
  garden: Garden,
  flight: Flight,
  tick: Size,
  trail: [Mark],
  dog: Vector,
  has_stick: Bool,
) -> Frame {
  proved require every mark in trail { laws.was_made(flight, tick, mark) }
  claim laws.has_true_cues(garden, flight, tick, result)
  claim is_snuffles_look(garden, trail, dog, result.looks.snuffle)

  looks = if has_stick {
    looks_homeward(garden, trail, dog)
  } else {
    looks_outward(garden, flight, tick, trail, dog)
  }

  Frame { dog, looks, has_stick }
}

// Once Snuffle reaches a mark, he's done with it and with any that he skipped on the way.
fn sniff(edit trail: List<Mark>, dog: Vector) {
  claim identical(trail, laws.unsniffed(old trail, dog))

  reached = trail.find_last_where(mark => mark.place.distance_to(dog) <= sniff_reach)
  if reached is some(index) { trail.remove_range(0, index + 1) }
}

// The stick has to land once before he can have it, or he'd take it out of the thrower's hand.
fn can_bite(flight: Flight, tick: Size, dog: Vector) -> Bool {
  stick = flight.stick_at(tick)
  flight.marks.any(mark => 0 < mark.tick <= tick)
    and stick.height <= bite_height
    and stick.place.distance_to(dog) <= bite_reach
}

fn Chase.is_over(self) -> Bool {
  claim result == laws.is_over(@flight, @frames)

  @last_frame().is_home() or @has_given_up()
}

// A dog who edges round a bush can be very slow for a while, so he gets longer than one who stands.
fn Chase.has_given_up(self) -> Bool {
  is_standing = @has_lingered(ticks_per_second, 0.5)
  is_shuffling = @has_lingered(3 * ticks_per_second, 6.0)
  is_standing or is_shuffling or @last_tick() >= longest_chase
}

// For that many ticks he has had no bounce to wait for, and been less than `radius` from here.
fn Chase.has_lingered(self, ticks: Size, radius: F64) -> Bool {
  since = @last_tick() - ticks
  if since < 0 or (since < @flight.path.size and not @frames[since].has_stick) { return false }
  place = @last_frame().dog
  @frames[since..].all(frame => frame.dog.distance_to(place) < radius)
}
