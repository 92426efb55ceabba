// The one order that a layout keeps its pieces in.
import ./piece { Peg, Piece }

pub fn in_order(pieces: [Piece]) -> List<Piece> {
  claim is_permutation(result, pieces.map(piece => piece.tidied()))
  claim is_in_order(result)

  pieces.map(piece => piece.tidied()).sorted_by(rank)
}

fn rank(piece: Piece) -> (Int, Int, Int, Int, Int) {
  (from, to) = piece.ends()
  (Int(piece.kind()), from.across, from.out, to.across, to.out)
}

pub spec fn is_in_order(pieces: [Piece]) -> Bool {
  (every piece in pieces { piece.tidied() == piece })
    and every index in 1..pieces.size { rank(pieces[index - 1]) <= rank(pieces[index]) }
}

// Neither the order that they came in nor the end that a hedge was drawn from makes any difference.
pub proof fn has_one_order(first: [Piece], second: [Piece]) {
  require is_permutation(first.map(piece => piece.tidied()), second.map(piece => piece.tidied()))
  claim in_order(first) == in_order(second)
}

pub proof fn ignores_direction(from: Peg, to: Peg) {
  claim Piece.hedge(from, to).tidied() == Piece.hedge(to, from).tidied()
  claim Piece.hedge(from, to).tidied() is :hedge(a, b)
    and ((a, b) == (from, to) or (b, a) == (from, to))
}
