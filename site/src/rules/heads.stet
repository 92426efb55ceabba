// The three heads: what each one looks for, whether it can see that, and how it pulls.
import ./garden { Garden, porch }
import ./geometry { Vector }
import ./stick { Flight, Mark }

// A head's strength is how far it moves the dog in a tick, when it pulls alone. Snuffle is the
// strongest, so a tug of war between him and Dash ends with the mark being sniffed.
pub table Head | label: Str | strength: F64 {
  dash         | "Dash"     | 1.25
  hunch        | "Hunch"    | 1.25
  snuffle      | "Snuffle"  | 2.25
}

// A head either sees its cue, has it hidden by a hedge, or has nothing to look for.
pub type Look = sees(Vector) | blocked(Vector) | no_cue

pub data Looks { dash: Look = :no_cue, hunch: Look = :no_cue, snuffle: Look = :no_cue }

pub fn Looks.of(self, head: Head) -> Look {
  claim identical(result, [@dash, @hunch, @snuffle][Int(head)])

  match head {
    :dash => @dash
    :hunch => @hunch
    :snuffle => @snuffle
  }
}

pub fn Looks.pull(self, head: Head, dog: Vector) -> Vector {
  // A head that has lost its cue adds no pull.
  claim if @of(head) is not :sees(_) { result == Vector {} }

  match @of(head) {
    :sees(cue) => (cue - dog).limited_to(head.strength)
    :blocked(_) | :no_cue => Vector {}
  }
}

fn look_at(garden: Garden, dog: Vector, cue: Vector) -> Look {
  if garden.blocks_view(dog, cue) { :blocked(cue) } else { :sees(cue) }
}

// Dash runs at the stick, wherever it is now. No hedge hides a stick that's flying above it.
pub fn dash_look(garden: Garden, flight: Flight, tick: Size, dog: Vector) -> Look {
  spec stick = flight.stick_at(tick)
  spec is_hidden = garden.blocks_view(dog, stick.place) and not (stick.height > 55.0)
  claim identical(result, if is_hidden { :blocked(stick.place) } else { :sees(stick.place) })

  now = flight.stick_at(tick)
  if now.is_above_hedges() { :sees(now.place) } else { look_at(garden, dog, now.place) }
}

// Hunch runs to where the stick will land next.
pub fn hunch_look(garden: Garden, flight: Flight, tick: Size, dog: Vector) -> Look {
  claim (result is :no_cue) == flight.marks.all(mark => mark.tick <= tick)

  // He goes by the very next landing, and only loses it when a hedge is in the way.
  claim every mark in flight.marks {
    if is_next_landing(flight, tick, mark) {
      identical(
        result,
        if garden.blocks_view(dog, mark.place) { :blocked(mark.place) } else { :sees(mark.place) },
      )
    }
  }

  landing = flight.next_landing(tick) else return :no_cue
  look_at(garden, dog, landing)
}

spec fn is_next_landing(flight: Flight, tick: Int, mark: Mark) -> Bool {
  mark.tick > tick and every other in flight.marks { other.tick <= tick or other.tick >= mark.tick }
}

// Snuffle runs to the first mark of his trail that's in view.
pub fn snuffle_look(garden: Garden, trail: [Mark], dog: Vector) -> Look {
  claim is_snuffles_look(garden, trail, dog, result)

  first = trail.first() else return :no_cue
  in_view = trail.first_where(mark => not garden.blocks_view(dog, mark.place))
  if in_view is some(mark) { :sees(mark.place) } else { :blocked(first.place) }
}

// He never passes over a mark that's in view, and only "can't see" when all of them are hidden.
pub spec fn is_snuffles_look(garden: Garden, trail: [Mark], dog: Vector, look: Look) -> Bool {
  match look {
    :sees(cue) => any index, mark in trail {
      identical(mark.place, cue)
        and not garden.blocks_view(dog, cue)
        and every earlier in 0..index { garden.blocks_view(dog, trail[earlier].place) }
    }
    :blocked(cue) => trail.size > 0
      and identical(trail[0].place, cue)
      and every mark in trail { garden.blocks_view(dog, mark.place) }
    :no_cue => trail.size == 0
  }
}

pub fn looks_outward(
  garden: Garden,
  flight: Flight,
  tick: Size,
  trail: [Mark],
  dog: Vector,
) -> Looks {
  Looks {
    dash: dash_look(garden, flight, tick, dog),
    hunch: hunch_look(garden, flight, tick, dog),
    snuffle: snuffle_look(garden, trail, dog),
  }
}

// Dash has the stick in his mouth, so he has nothing to chase. Hunch knows that it will land next
// in the thrower's hand, which is held up on the porch where no hedge hides it.
pub fn looks_homeward(garden: Garden, trail: [Mark], dog: Vector) -> Looks {
  Looks { hunch: :sees(porch), snuffle: snuffle_look(garden, trail, dog) }
}
