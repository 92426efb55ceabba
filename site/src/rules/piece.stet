// The things that a homemade garden is built from. They stand on whole centimeters, so the gaps
// between them are compared exactly, with no rounding.
import ./gaps { is_far, is_far_all_along }
import ./garden { porch }
import ./geometry { Line, Vector, at }

// A place as the page says it: `across` from the left, and `out` from the porch.
pub data Peg { across: Int, out: Int }

pub const porch_peg = Peg { across: 450, out: 0 }

pub fn nearest_peg(place: Vector) -> Peg {
  Peg { across: whole(place.x), out: whole(porch.y - place.y) }
}

fn whole(length: F64) -> Int { length.round().to_int() else panic("a place isn't a number") }

pub fn Peg.place(self) -> Vector { at(F64(@across), porch.y - F64(@out)) }

pub fn Peg.moved(self, across: Int, out: Int) -> Peg {
  Peg { across: @across + across, out: @out + out }
}

pub fn Peg.mirrored(self) -> Peg { Peg { ..self, across: 2 * porch_peg.across - @across } }

pub type Kind = weed | tulip | hedge

// A hedge whose ends meet is a round bush.
pub type Piece = weed(Peg) | tulip(Peg) | hedge(Peg, Peg)

pub fn Piece.kind(self) -> Kind {
  match self {
    :weed(_) => :weed
    :tulip(_) => :tulip
    :hedge(_, _) => :hedge
  }
}

// Both of a plant's ends are where it stands.
pub fn Piece.ends(self) -> (Peg, Peg) {
  match self {
    :weed(peg) | :tulip(peg) => (peg, peg)
    :hedge(from, to) => (from, to)
  }
}

pub fn Piece.line(self) -> Line {
  (from, to) = @ends()
  Line { from: from.place(), to: to.place() }
}

// The same piece, with a hedge drawn from its left end, or its near end if it runs straight out.
pub fn Piece.tidied(self) -> Piece {
  if self is :hedge(from, to) and (to.across, to.out) < (from.across, from.out) {
    return :hedge(to, from)
  }

  self
}

pub fn Piece.mirrored(self) -> Piece {
  claim result.kind() == @kind()
  claim is_opposite(result.ends().0, @ends().0) and is_opposite(result.ends().1, @ends().1)

  match self {
    :weed(peg) => :weed(peg.mirrored())
    :tulip(peg) => :tulip(peg.mirrored())
    :hedge(from, to) => :hedge(from.mirrored(), to.mirrored())
  }
}

spec fn is_opposite(peg: Peg, other: Peg) -> Bool {
  peg.across + other.across == 900 and peg.out == other.out
}

// Whether a plant, or all of a hedge's middle line, is at least `gap` from a peg.
pub fn Piece.keeps_from(self, peg: Peg, gap: Int) -> Bool {
  claim result == is_clear_of(self, peg, gap)

  (from, to) = @ends()
  is_far(
    peg.across - from.across,
    peg.out - from.out,
    to.across - from.across,
    to.out - from.out,
    gap * gap,
  )
}

pub spec fn is_clear_of(piece: Piece, peg: Peg, gap: Int) -> Bool {
  (from, to) = piece.ends()
  is_far_all_along(
    peg.across - from.across,
    peg.out - from.out,
    to.across - from.across,
    to.out - from.out,
    gap * gap,
  )
}

pub proof fn mirror_keeps_gap(piece: Piece, peg: Peg, gap: Int) {
  require 0 <= peg.across <= 900
  require 0 <= piece.ends().0.across <= 900 and 0 <= piece.ends().1.across <= 900
  require is_clear_of(piece, peg, gap)
  claim is_clear_of(piece.mirrored().tidied(), peg.mirrored(), gap)

  spec from = piece.ends().0
  spec to = piece.ends().1
  gaps.is_same_mirrored(
    peg.across - from.across,
    peg.out - from.out,
    to.across - from.across,
    to.out - from.out,
    gap * gap,
  )
}
