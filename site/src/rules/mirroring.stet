// Why every layout can be mirrored, and is the same once it has been mirrored twice.
// None of this runs on the page.
import ./layout { Layout, is_made_of_its_pieces }
import ./limits { has_room, is_within_limits }
import ./order { has_one_order, in_order }
import ./piece { Piece, is_clear_of, porch_peg }

// So a flip is never refused.
pub proof fn mirror_fits(layout: Layout) {
  claim is_within_limits(in_order(layout.pieces.map(piece => piece.mirrored())))

  spec mirror = layout.pieces.map(piece => piece.mirrored().tidied())
  prove layout.pieces.map(piece => piece.mirrored()).map(piece => piece.tidied()) == mirror
  mirror_keeps_limits(layout.pieces)
  order_keeps_limits(mirror, in_order(layout.pieces.map(piece => piece.mirrored())))
}

proof fn mirror_keeps_limits(pieces: [Piece]) {
  require is_within_limits(pieces)

  spec mirror = pieces.map(piece => piece.mirrored().tidied())
  claim is_within_limits(mirror)

  prove every index in 0..pieces.size { is_clear_of(mirror[index], porch_peg, 60) } by {
    piece.mirror_keeps_gap(pieces[index], porch_peg, 60)
  }

  prove every index in 0..pieces.size {
    every other in 0..pieces.size {
      if other != index { leaves_room(mirror[index], mirror[other]) }
    }
  } by {
    prove has_room(pieces, index)
    if pieces[index].kind() != :hedge {
      piece.mirror_keeps_gap(pieces[other], pieces[index].ends().0, 20)
    }
  }
}

proof fn order_keeps_limits(pieces: [Piece], reordered: [Piece]) {
  require is_within_limits(pieces) and is_permutation(reordered, pieces)
  claim is_within_limits(reordered)
}

spec fn leaves_room(plant: Piece, other: Piece) -> Bool {
  plant.kind() == :hedge or is_clear_of(other, plant.ends().0, 20)
}

pub proof fn mirrors_back(layout: Layout) {
  claim layout.mirrored().mirrored() == layout

  spec mirror = layout.pieces.map(piece => piece.mirrored().tidied())
  prove mirror.map(piece => piece.mirrored().tidied()) == layout.pieces
  spec twice = layout.mirrored().mirrored().pieces
  prove is_permutation(twice, layout.pieces)
  has_one_order(twice, layout.pieces)
  is_made_of_its_pieces(layout)
  is_made_of_its_pieces(layout.mirrored().mirrored())
}
