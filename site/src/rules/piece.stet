// The things that a homemade garden is built from. They stand on whole centimeters, so the gaps
// between them are compared exactly, with no rounding.
import ./garden { porch }
import ./geometry { Line, Vector, at }

// A place as the page says it: `across` from the left, and `out` from the porch.
pub data Peg { across: Int, out: Int }

pub const porch_peg = Peg { across: 450, out: 0 }

pub fn nearest_peg(place: Vector) -> Peg {
  Peg { across: whole(place.x), out: whole(porch.y - place.y) }
}

fn whole(length: F64) -> Int { length.round().to_int() else panic("a place isn't a number") }

pub fn Peg.place(self) -> Vector { at(F64(@across), porch.y - F64(@out)) }

pub fn Peg.moved(self, across: Int, out: Int) -> Peg {
  Peg { across: @across + across, out: @out + out }
}

pub type Kind = weed | tulip | hedge

// A hedge whose ends meet is a round bush.
pub type Piece = weed(Peg) | tulip(Peg) | hedge(Peg, Peg)

pub fn Piece.kind(self) -> Kind {
  match self {
    :weed(_) => :weed
    :tulip(_) => :tulip
    :hedge(_, _) => :hedge
  }
}

// Both of a plant's ends are where it stands.
pub fn Piece.ends(self) -> (Peg, Peg) {
  match self {
    :weed(peg) | :tulip(peg) => (peg, peg)
    :hedge(from, to) => (from, to)
  }
}

pub fn Piece.line(self) -> Line {
  (from, to) = @ends()
  Line { from: from.place(), to: to.place() }
}

// The same piece, with a hedge drawn from its left end, or its near end if it runs straight out.
pub fn Piece.tidied(self) -> Piece {
  if self is :hedge(from, to) and (to.across, to.out) < (from.across, from.out) {
    return :hedge(to, from)
  }

  self
}

// Whether a plant, or all of a hedge's middle line, is at least `gap` from a peg.
pub fn Piece.keeps_from(self, peg: Peg, gap: Int) -> Bool {
  claim result == is_clear_of(self, peg, gap)

  (from, to) = @ends()
  is_far(
    peg.across - from.across,
    peg.out - from.out,
    to.across - from.across,
    to.out - from.out,
    gap * gap,
  )
}

pub spec fn is_clear_of(piece: Piece, peg: Peg, gap: Int) -> Bool {
  (from, to) = piece.ends()
  is_far_all_along(
    peg.across - from.across,
    peg.out - from.out,
    to.across - from.across,
    to.out - from.out,
    gap * gap,
  )
}

// Every place on the line from (0, 0) to (along_x, along_y), however finely it's divided, has a
// squared distance of `least` or more from (x, y).
spec fn is_far_all_along(x: Int, y: Int, along_x: Int, along_y: Int, least: Int) -> Bool {
  opaque
  every parts: Int {
    every part in 0..=parts {
      scaled_square(x, y, along_x, along_y, part, parts) >= least * parts * parts
    }
  }
}

// Pythagoras for the place `part / parts` of the way along, with each length multiplied by `parts`.
spec fn scaled_square(x: Int, y: Int, along_x: Int, along_y: Int, part: Int, parts: Int) -> Int {
  (x * parts - along_x * part) * (x * parts - along_x * part)
    + (y * parts - along_y * part) * (y * parts - along_y * part)
}

// The nearest place is one of the ends, or else the foot of the perpendicular.
fn is_far(x: Int, y: Int, along_x: Int, along_y: Int, least: Int) -> Bool {
  claim result == is_far_all_along(x, y, along_x, along_y, least)

  progress = x * along_x + y * along_y
  length_squared = squared(along_x, along_y)
  if progress <= 0 {
    proof start_decides(x, y, along_x, along_y, least)
    return squared(x, y) >= least
  }

  if progress >= length_squared {
    proof end_decides(x, y, along_x, along_y, least)
    return squared(x - along_x, y - along_y) >= least
  }

  aside = x * along_y - y * along_x
  proof foot_decides(x, y, along_x, along_y, least, progress, length_squared, aside)
  aside * aside >= least * length_squared
}

fn squared(x: Int, y: Int) -> Int { x * x + y * y }

proof fn start_decides(x: Int, y: Int, along_x: Int, along_y: Int, least: Int) {
  require x * along_x + y * along_y <= 0
  claim is_far_all_along(x, y, along_x, along_y, least) == (x * x + y * y >= least)

  prove scaled_square(x, y, along_x, along_y, 0, 1) == x * x + y * y
}

proof fn end_decides(x: Int, y: Int, along_x: Int, along_y: Int, least: Int) {
  require x * along_x + y * along_y >= along_x * along_x + along_y * along_y

  spec at_end = (x - along_x) * (x - along_x) + (y - along_y) * (y - along_y)
  claim is_far_all_along(x, y, along_x, along_y, least) == (at_end >= least)

  prove scaled_square(x, y, along_x, along_y, 1, 1) == at_end
  prove every parts: Int {
    every part in 0..=parts {
      if at_end >= least {
        scaled_square(x, y, along_x, along_y, part, parts) >= least * parts * parts
      }
    }
  } by {
    mul_nonnegative(
      x * along_x + y * along_y - along_x * along_x - along_y * along_y,
      (parts - part) * parts,
    )
    mul_nonnegative(along_x * along_x + along_y * along_y, (parts - part) * (parts - part))
  }
}

proof fn foot_decides(
  x: Int,
  y: Int,
  along_x: Int,
  along_y: Int,
  least: Int,
  progress: Int,
  length_squared: Int,
  aside: Int,
) {
  require progress == x * along_x + y * along_y and aside == x * along_y - y * along_x
  require length_squared == along_x * along_x + along_y * along_y and 0 < progress < length_squared
  claim is_far_all_along(x, y, along_x, along_y, least) == (aside * aside >= least * length_squared)

  prove scaled_square(x, y, along_x, along_y, progress, length_squared)
    == aside * aside * length_squared
  prove every parts: Int {
    every part in 0..=parts {
      if aside * aside >= least * length_squared {
        scaled_square(x, y, along_x, along_y, part, parts) >= least * parts * parts
      }
    }
  } by {
    prove scaled_square(x, y, along_x, along_y, part, parts) * length_squared
      == aside * aside * parts * parts
        + (progress * parts - length_squared * part) * (progress * parts - length_squared * part)
    mul_monotonic(least * length_squared, aside * aside, parts * parts)
    prove scaled_square(x, y, along_x, along_y, part, parts) * length_squared
      >= least * parts * parts * length_squared
  }
}
