// What must be true of every chase, said as plainly as possible. None of this runs on the page.
import ./chase { Frame, bite_reach }
import ./garden { Garden, porch }
import ./geometry { Vector }
import ./heads { Head, Look, dash_look, hunch_look }
import ./stick { Flight, Mark, Stick }

// The body moves by the pulls of the heads that the frame shows as pulling, and by nothing else.
pub spec fn moves_by_pulls(garden: Garden, before: Frame, after: Frame) -> Bool {
  step = pull_of(before, :dash) + pull_of(before, :hunch) + pull_of(before, :snuffle)
  identical(after.dog, garden.walk(before.dog, step))
}

spec fn pull_of(frame: Frame, head: Head) -> Vector {
  :sees(cue) = frame.looks.of(head) else return Vector {}
  (cue - frame.dog).limited_to(head.strength)
}

// Each head goes by its own cue, and Snuffle only by ground that the stick has touched by then.
pub spec fn has_true_cues(garden: Garden, flight: Flight, tick: Size, frame: Frame) -> Bool {
  (dog, looks) = (frame.dog, frame.looks)
  dash: Look = if frame.has_stick { :no_cue } else { dash_look(garden, flight, tick, dog) }
  hunch: Look = if frame.has_stick { :sees(porch) } else { hunch_look(garden, flight, tick, dog) }
  is_snuffle_true = match looks.snuffle {
    :sees(cue) => was_touched(flight, tick, cue) and not garden.blocks_view(dog, cue)
    else => true
  }

  identical(looks.dash, dash) and identical(looks.hunch, hunch) and is_snuffle_true
}

spec fn was_touched(flight: Flight, tick: Size, place: Vector) -> Bool {
  any mark in flight.marks { mark.tick <= tick and identical(mark.place, place) }
}

pub spec fn was_made(flight: Flight, tick: Size, mark: Mark) -> Bool {
  mark.tick <= tick and any own in flight.marks { identical(own, mark) }
}

// He can only come by the stick when it's in reach of his mouth.
pub spec fn is_fair_bite(stick: Stick, before: Frame, after: Frame) -> Bool {
  before.has_stick or not after.has_stick or stick.place.distance_to(after.dog) <= bite_reach
}

// With no head pulling, he stays where he is.
pub proof fn stands_still_unless_pulled(garden: Garden, before: Frame, after: Frame) {
  require moves_by_pulls(garden, before, after)
  require every head: Head { before.looks.of(head) is not :sees(_) }
  claim identical(after.dog, before.dog)
}
