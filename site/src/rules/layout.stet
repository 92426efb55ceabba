// What stands where in a homemade garden. It's always within the limits, and in the one order.
import ./garden { Garden }
import ./limits { broken_limit, is_within_limits }
import ./mirroring { mirror_fits }
import ./order { in_order, is_in_order }
import ./piece { Piece }
import ./planting { garden_of, pieces_of }

// The chase depends on the order of the hedges, and on which end of each comes first. So a layout
// has one order, however it was built, and two that look the same are equal and play the same.
pub type Layout { pub readonly pieces: List<Piece> }
  claim is_within_limits(@pieces)
  claim is_in_order(@pieces)

pub fn Layout.empty() -> Layout { Layout { pieces: [] } }

// This fails with a limit that the pieces break.
pub fn Layout.of(pieces: [Piece]) -> Layout {
  claim succeeds == is_within_limits(in_order(pieces))
  claim if succeeds { result.pieces == in_order(pieces) }

  tidy = in_order(pieces)
  if broken_limit(tidy) is some(limit) { fail limit }
  Layout { pieces: tidy }
}

pub proof fn is_made_of_its_pieces(layout: Layout) {
  claim Layout.of(layout.pieces) returns same and same == layout
}

// The same layout, left for right about the porch.
pub fn Layout.mirrored(self) -> Layout {
  claim is_permutation(result.pieces, @pieces.map(piece => piece.mirrored().tidied()))
  claim never panics

  proof mirror_fits(self)
  Layout.of(@pieces.map(piece => piece.mirrored())) catch _ { never }
}

pub fn Layout.garden(self) -> Garden { garden_of(@pieces) }
pub fn Layout.copy_of(garden: Garden) -> Layout { Layout.of(pieces_of(garden)) }
