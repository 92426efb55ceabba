// What must be true of every chase, said as plainly as possible. None of this runs on the page.
// The numbers are README.md's. They're written out, so that a slip in a constant breaks a proof.
import ./chase { Frame }
import ./garden { Garden, porch }
import ./geometry { Vector }
import ./heads { Head, Look, dash_look, hunch_look }
import ./stick { Flight, Mark }

// The body moves by the pulls of the heads that the frame shows as pulling, and by nothing else.
pub spec fn moves_by_pulls(garden: Garden, before: Frame, after: Frame) -> Bool {
  step = pull_of(before, :dash) + pull_of(before, :hunch) + pull_of(before, :snuffle)
  identical(after.dog, garden.walk(before.dog, step))
}

spec fn pull_of(frame: Frame, head: Head) -> Vector {
  :sees(cue) = frame.looks.of(head) else return Vector {}
  (cue - frame.dog).limited_to(head.strength)
}

// Each head goes by its own cue, and Snuffle only by ground that the stick has touched by then.
pub spec fn has_true_cues(garden: Garden, flight: Flight, tick: Size, frame: Frame) -> Bool {
  (dog, looks) = (frame.dog, frame.looks)
  dash: Look = if frame.has_stick { :no_cue } else { dash_look(garden, flight, tick, dog) }
  hunch: Look = if frame.has_stick { :sees(porch) } else { hunch_look(garden, flight, tick, dog) }
  is_snuffle_true = match looks.snuffle {
    :sees(cue) => was_touched(flight, tick, cue) and not garden.blocks_view(dog, cue)
    else => true
  }

  identical(looks.dash, dash) and identical(looks.hunch, hunch) and is_snuffle_true
}

spec fn was_touched(flight: Flight, tick: Size, place: Vector) -> Bool {
  any mark in flight.marks { mark.tick <= tick and identical(mark.place, place) }
}

pub spec fn was_made(flight: Flight, tick: Size, mark: Mark) -> Bool {
  mark.tick <= tick and any own in flight.marks { identical(own, mark) }
}

// He takes the stick as soon as it has landed once and is in reach, and he never drops it.
pub spec fn is_fair_bite(flight: Flight, tick: Size, before: Frame, after: Frame) -> Bool {
  stick = flight.stick_at(tick)
  has_landed = flight.marks.size > 1 and flight.marks[1].tick <= tick
  is_in_reach = stick.height <= 20.0 and stick.place.distance_to(after.dog) <= 30.0
  after.has_stick == (before.has_stick or (has_landed and is_in_reach))
}

// Whether the chase ends with the last of these frames: he's home, out of time or getting nowhere.
pub spec fn is_over(flight: Flight, frames: [Frame]) -> Bool {
  now = frames.last() else return false
  (now.has_stick and now.dog.distance_to(porch) <= 22.0)
    or frames.size > 30 * 60
    or (frames.size > 60 and is_wasted(flight, frames, frames.size - 61))
}

// From that tick on he had no bounce to wait for, and stayed within 6 cm of where he is now.
spec fn is_wasted(flight: Flight, frames: [Frame], since: Int) -> Bool {
  0 <= since < frames.size
    and (frames[since].has_stick or every mark in flight.marks { mark.tick < since })
    and every tick in since..frames.size {
      frames[tick].dog.distance_to(frames[frames.size - 1].dog) < 6.0
    }
}

// With no head pulling, he stays where he is.
pub proof fn stands_still_unless_pulled(garden: Garden, before: Frame, after: Frame) {
  require moves_by_pulls(garden, before, after)
  require every head: Head { before.looks.of(head) is not :sees(_) }
  claim identical(after.dog, before.dog)
}
