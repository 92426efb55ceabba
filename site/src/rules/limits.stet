// The limits on what may stand where in a homemade garden.
import ./garden { furthest_out, left_edge, right_edge }
import ./piece { Kind, Peg, Piece, is_clear_of, porch_peg }

pub table most_of(kind: Kind) -> Int {
  :weed  => 12
  :tulip => 40
  :hedge => 8
}

pub const porch_gap = 60
pub const plant_gap = 20

pub type Limit = too_many(Kind) | fence | porch | plant_by_plant | plant_by_hedge

// The counts and the fence come first, so a link can't make the rest slow, or overflow it.
pub fn broken_limit(pieces: [Piece]) -> Limit? {
  claim (result is none) == is_within_limits(pieces)

  if has_too_many(pieces, :hedge) { return :too_many(:hedge) }
  if has_too_many(pieces, :weed) { return :too_many(:weed) }
  if has_too_many(pieces, :tulip) { return :too_many(:tulip) }
  if not pieces.all(piece => is_fenced_in(piece.ends().0) and is_fenced_in(piece.ends().1)) {
    return :fence
  }

  if not pieces.all(piece => piece.keeps_from(porch_peg, porch_gap)) { return :porch }
  for index, plant in pieces {
    invariant every done in 0..index { has_room(pieces, done) }

    if plant is :hedge(_, _) { continue }
    for other_index, other in pieces {
      if other_index != index and not other.keeps_from(plant.ends().0, plant_gap) {
        return if other is :hedge(_, _) { :plant_by_hedge } else { :plant_by_plant }
      }
    }
  }

  none
}

fn has_too_many(pieces: [Piece], kind: Kind) -> Bool {
  pieces.count(piece => piece.kind() == kind) > most_of(kind)
}

fn is_fenced_in(peg: Peg) -> Bool {
  left_edge <= peg.across <= right_edge and 0 <= peg.out <= furthest_out
}

// The limits, as README.md gives them. The numbers are written out, so that a slip in a constant
// breaks a proof.
pub spec fn is_within_limits(pieces: [Piece]) -> Bool {
  pieces.count(piece => piece.kind() == :hedge) <= 8
    and pieces.count(piece => piece.kind() == :weed) <= 12
    and pieces.count(piece => piece.kind() == :tulip) <= 40
    and (every piece in pieces { is_on_lawn(piece.ends().0) and is_on_lawn(piece.ends().1) })
    and (every piece in pieces { is_clear_of(piece, Peg { across: 450, out: 0 }, 60) })
    and every index in 0..pieces.size { has_room(pieces, index) }
}

pub spec fn has_room(pieces: [Piece], index: Int) -> Bool {
  if not (0 <= index < pieces.size) { return false }
  pieces[index].kind() == :hedge or every other_index, other in pieces {
    other_index == index or is_clear_of(other, pieces[index].ends().0, 20)
  }
}

spec fn is_on_lawn(peg: Peg) -> Bool { 40 <= peg.across <= 860 and 0 <= peg.out <= 484 }
