// What must be true of every chase, said as plainly as possible. None of this runs on the page.
// The numbers are README.md's. They're written out, so that a slip in a constant breaks a proof.
import ./chase { Frame }
import ./garden { Garden, porch }
import ./geometry { Vector }
import ./heads { Head, Look, dash_look, hunch_look, is_snuffles_look }
import ./stick { Flight, Mark, Throw }

// The body moves by the pulls of the heads that the frame shows as pulling, and by nothing else.
pub spec fn moves_by_pulls(garden: Garden, before: Frame, after: Frame) -> Bool {
  opaque
  step = pull_of(before, :dash) + pull_of(before, :hunch) + pull_of(before, :snuffle)
  identical(after.dog, garden.walk(before.dog, step))
}

spec fn pull_of(frame: Frame, head: Head) -> Vector {
  :sees(cue) = frame.looks.of(head) else return Vector {}
  (cue - frame.dog).limited_to(head.strength)
}

// Each head goes by its own cue, and Snuffle only by ground that the stick has touched by then.
pub spec fn has_true_cues(garden: Garden, flight: Flight, tick: Size, frame: Frame) -> Bool {
  opaque
  (dog, looks) = (frame.dog, frame.looks)
  dash: Look = if frame.has_stick { :no_cue } else { dash_look(garden, flight, tick, dog) }
  hunch: Look = if frame.has_stick { :sees(porch) } else { hunch_look(garden, flight, tick, dog) }
  is_snuffle_true = match looks.snuffle {
    :sees(cue) => was_touched(flight, tick, cue) and not garden.blocks_view(dog, cue)
    else => true
  }

  identical(looks.dash, dash) and identical(looks.hunch, hunch) and is_snuffle_true
}

spec fn was_touched(flight: Flight, tick: Size, place: Vector) -> Bool {
  any mark in flight.marks { mark.tick <= tick and identical(mark.place, place) }
}

pub spec fn was_made(flight: Flight, tick: Size, mark: Mark) -> Bool {
  mark.tick <= tick and any own in flight.marks { identical(own, mark) }
}

// In the last of these frames, Snuffle goes by the marks that he has yet to sniff.
pub spec fn follows_trail(garden: Garden, flight: Flight, frames: [Frame]) -> Bool {
  now = frames.last() else return true
  is_snuffles_look(garden, trail_after(flight, frames), now.dog, now.looks.snuffle)
}

pub spec fn trail_after(flight: Flight, frames: [Frame]) -> [Mark] {
  if frames.size <= 1 { return [] }
  tick = frames.size - 1
  next_trail(flight, tick, frames[tick - 1], frames[tick], trail_after(flight, frames[..tick]))
}

// Going out, each bounce joins the end of the trail as it's made. When he takes the stick, the
// trail starts again with every mark so far, from the newest back to the porch.
pub spec fn next_trail(
  flight: Flight,
  tick: Int,
  before: Frame,
  now: Frame,
  trail: [Mark],
) -> [Mark] {
  opaque
  wanted = if before.has_stick {
    trail
  } else if now.has_stick {
    flight.marks.filter(mark => mark.tick <= tick).reversed()
  } else {
    trail + flight.marks.filter(mark => mark.tick == tick)
  }

  unsniffed(wanted, now.dog)
}

// The marks that come after the last one that's within 30 cm of him.
pub spec fn unsniffed(trail: [Mark], dog: Vector) -> [Mark] {
  reached = trail.find_last_where(mark => mark.place.distance_to(dog) <= 30.0) else return trail
  trail[reached + 1..]
}

// He takes the stick as soon as it has landed once and is in reach, and he never drops it.
pub spec fn is_fair_bite(flight: Flight, tick: Size, before: Frame, after: Frame) -> Bool {
  opaque
  stick = flight.stick_at(tick)
  has_landed = flight.marks.size > 1 and flight.marks[1].tick <= tick
  is_in_reach = stick.height <= 20.0 and stick.place.distance_to(after.dog) <= 30.0
  after.has_stick == (before.has_stick or (has_landed and is_in_reach))
}

// Whether the chase ends with the last of these frames: he's home, out of time or getting nowhere.
pub spec fn is_over(flight: Flight, frames: [Frame]) -> Bool {
  opaque
  now = frames.last() else return false
  (now.has_stick and now.dog.distance_to(porch) <= 22.0)
    or frames.size > 30 * 60
    or is_wasted(flight, frames, frames.size - 1 - 60, 0.5)
    or is_wasted(flight, frames, frames.size - 1 - 3 * 60, 6.0)
}

// From that tick on he had no bounce to wait for, and was less than `radius` from where he is now.
spec fn is_wasted(flight: Flight, frames: [Frame], since: Int, radius: F64) -> Bool {
  0 <= since < frames.size
    and (frames[since].has_stick or every mark in flight.marks { mark.tick < since })
    and every tick in since..frames.size {
      frames[tick].dog.distance_to(frames[frames.size - 1].dog) < radius
    }
}

// Until his time is up, he's never stopped within a second of being 6 cm away, or of having a
// bounce to wait for.
pub proof fn never_gives_up_early(flight: Flight, frames: [Frame], recent: Size) {
  require recent < frames.size <= recent + 1 + 60 and frames.size <= 30 * 60
  require is_over(flight, frames) and not frames[frames.size - 1].is_home()
  claim frames[recent].dog.distance_to(frames[frames.size - 1].dog) < 6.0
  claim flight.path.size <= recent or any tick in 0..=recent { frames[tick].has_stick }
}

// A dog who's still running is never called stuck: he has spent the last second within 6 cm.
pub proof fn is_only_stuck_if_still(garden: Garden, throw: Throw, recent: Size) {
  spec chased = chase.run(garden, throw)

  require chased.ending() is :stranded | :lost
  require recent <= chased.last_tick() <= recent + 60

  claim chased.frames[recent].dog.distance_to(chased.last_frame().dog) < 6.0

  never_gives_up_early(chased.flight, chased.frames, recent)
}

// With no head pulling, he stays where he is.
pub proof fn stands_still_unless_pulled(garden: Garden, before: Frame, after: Frame) {
  require moves_by_pulls(garden, before, after)
  require every head: Head { before.looks.of(head) is not :sees(_) }
  claim identical(after.dog, before.dog)
}
