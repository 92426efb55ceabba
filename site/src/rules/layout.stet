// What stands where in a homemade garden, and the limits on that.
import ./garden { Garden, Plant }
import ./piece { Kind, Peg, Piece, is_clear_of, nearest_peg, porch_peg }

pub table most_of(kind: Kind) -> Int {
  :weed  => 12
  :tulip => 40
  :hedge => 8
}

pub const porch_gap = 60
pub const plant_gap = 20

pub type Limit = too_many(Kind) | fence | porch | plant_by_plant | plant_by_hedge

// The chase depends on the order of the hedges, and on which end of each comes first. So a layout
// has one order, however it was built, and two that look the same are equal and play the same.
pub type Layout { pub readonly pieces: List<Piece> }
  claim is_within_limits(@pieces)
  claim is_in_order(@pieces)

// The limits, as README.md gives them.
pub spec fn is_within_limits(pieces: [Piece]) -> Bool {
  pieces.count(piece => piece.kind() == :hedge) <= 8
    and pieces.count(piece => piece.kind() == :weed) <= 12
    and pieces.count(piece => piece.kind() == :tulip) <= 40
    and (every piece in pieces { is_on_lawn(piece.ends().0) and is_on_lawn(piece.ends().1) })
    and (every piece in pieces { is_clear_of(piece, Peg { across: 450, out: 0 }, 60) })
    and every index in 0..pieces.size { has_room(pieces, index) }
}

spec fn has_room(pieces: [Piece], index: Int) -> Bool {
  if not (0 <= index < pieces.size) { return false }
  pieces[index].kind() == :hedge or every other_index, other in pieces {
    other_index == index or is_clear_of(other, pieces[index].ends().0, 20)
  }
}

spec fn is_on_lawn(peg: Peg) -> Bool { 40 <= peg.across <= 860 and 0 <= peg.out <= 484 }

pub fn Layout.empty() -> Layout { Layout { pieces: [] } }

// This fails with a limit that the pieces break.
pub fn Layout.of(pieces: [Piece]) -> Layout {
  claim succeeds == is_within_limits(in_order(pieces))
  claim if succeeds { result.pieces == in_order(pieces) }

  tidy = in_order(pieces)
  if broken_limit(tidy) is some(limit) { fail limit }
  Layout { pieces: tidy }
}

fn in_order(pieces: [Piece]) -> List<Piece> {
  claim is_permutation(result, pieces.map(piece => piece.tidied()))
  claim is_in_order(result)

  pieces.map(piece => piece.tidied()).sorted_by(rank)
}

spec fn is_in_order(pieces: [Piece]) -> Bool {
  (every piece in pieces { piece.tidied() == piece })
    and every index in 1..pieces.size { rank(pieces[index - 1]) <= rank(pieces[index]) }
}

// Neither the order that they came in nor the end that a hedge was drawn from makes any difference.
pub proof fn has_one_order(first: [Piece], second: [Piece]) {
  require is_permutation(first.map(piece => piece.tidied()), second.map(piece => piece.tidied()))
  claim in_order(first) == in_order(second)
}

pub proof fn ignores_direction(from: Peg, to: Peg) {
  claim Piece.hedge(from, to).tidied() == Piece.hedge(to, from).tidied()
  claim Piece.hedge(from, to).tidied() is :hedge(a, b)
    and ((a, b) == (from, to) or (b, a) == (from, to))
}

pub proof fn is_made_of_its_pieces(layout: Layout) {
  claim Layout.of(layout.pieces) returns same and same == layout
}

fn rank(piece: Piece) -> (Int, Int, Int, Int, Int) {
  (from, to) = piece.ends()
  (Int(piece.kind()), from.across, from.out, to.across, to.out)
}

// The counts and the fence come first, so a link can't make the rest slow, or overflow it.
fn broken_limit(pieces: [Piece]) -> Limit? {
  claim (result is none) == is_within_limits(pieces)

  if has_too_many(pieces, :hedge) { return :too_many(:hedge) }
  if has_too_many(pieces, :weed) { return :too_many(:weed) }
  if has_too_many(pieces, :tulip) { return :too_many(:tulip) }
  if not pieces.all(piece => is_fenced_in(piece.ends().0) and is_fenced_in(piece.ends().1)) {
    return :fence
  }

  if not pieces.all(piece => piece.keeps_from(porch_peg, porch_gap)) { return :porch }
  for index, plant in pieces {
    invariant every done in 0..index { has_room(pieces, done) }

    if plant is :hedge(_, _) { continue }
    for other_index, other in pieces {
      if other_index != index and not other.keeps_from(plant.ends().0, plant_gap) {
        return if other is :hedge(_, _) { :plant_by_hedge } else { :plant_by_plant }
      }
    }
  }

  none
}

fn has_too_many(pieces: [Piece], kind: Kind) -> Bool {
  pieces.count(piece => piece.kind() == kind) > most_of(kind)
}

fn is_fenced_in(peg: Peg) -> Bool { 40 <= peg.across <= 860 and 0 <= peg.out <= 484 }

// The same layout, left for right about the porch.
pub fn Layout.mirrored(self) -> Layout {
  claim is_permutation(result.pieces, @pieces.map(piece => piece.mirrored().tidied()))
  claim never panics

  proof mirror_fits(self)
  Layout.of(@pieces.map(piece => piece.mirrored())) catch _ { never }
}

// So a flip is never refused.
proof fn mirror_fits(layout: Layout) {
  claim is_within_limits(in_order(layout.pieces.map(piece => piece.mirrored())))

  spec mirror = layout.pieces.map(piece => piece.mirrored().tidied())
  prove layout.pieces.map(piece => piece.mirrored()).map(piece => piece.tidied()) == mirror
  mirror_keeps_limits(layout.pieces)
  order_keeps_limits(mirror, in_order(layout.pieces.map(piece => piece.mirrored())))
}

proof fn mirror_keeps_limits(pieces: [Piece]) {
  require is_within_limits(pieces)

  spec mirror = pieces.map(piece => piece.mirrored().tidied())
  claim is_within_limits(mirror)

  prove every index in 0..pieces.size { is_clear_of(mirror[index], porch_peg, 60) } by {
    piece.mirror_keeps_gap(pieces[index], porch_peg, 60)
  }

  prove every index in 0..pieces.size {
    every other in 0..pieces.size {
      if other != index { leaves_room(mirror[index], mirror[other]) }
    }
  } by {
    prove has_room(pieces, index)
    if pieces[index].kind() != :hedge {
      piece.mirror_keeps_gap(pieces[other], pieces[index].ends().0, 20)
    }
  }
}

proof fn order_keeps_limits(pieces: [Piece], reordered: [Piece]) {
  require is_within_limits(pieces) and is_permutation(reordered, pieces)
  claim is_within_limits(reordered)
}

spec fn leaves_room(plant: Piece, other: Piece) -> Bool {
  plant.kind() == :hedge or is_clear_of(other, plant.ends().0, 20)
}

pub proof fn mirrors_back(layout: Layout) {
  claim layout.mirrored().mirrored() == layout

  spec mirror = layout.pieces.map(piece => piece.mirrored().tidied())
  prove mirror.map(piece => piece.mirrored().tidied()) == layout.pieces
  spec twice = layout.mirrored().mirrored().pieces
  prove is_permutation(twice, layout.pieces)
  has_one_order(twice, layout.pieces)
  is_made_of_its_pieces(layout)
  is_made_of_its_pieces(layout.mirrored().mirrored())
}

pub fn Layout.garden(self) -> Garden { garden_of(@pieces) }

fn garden_of(pieces: [Piece]) -> Garden {
  hedges = pieces.filter(piece => piece is :hedge(_, _)).map(piece => piece.line())
  Garden { hedges, plants: pieces.filter_map(plant_of) }
}

fn plant_of(piece: Piece) -> Plant? {
  match piece {
    :weed(peg) => Plant { species: :weed, place: peg.place() }
    :tulip(peg) => Plant { species: :tulip, place: peg.place() }
    :hedge(_, _) => none
  }
}

// A garden, rounded to whole centimeters.
pub fn Layout.copy_of(garden: Garden) -> Layout {
  hedges = garden.hedges.map(hedge => Piece.hedge(nearest_peg(hedge.from), nearest_peg(hedge.to)))
  plants = garden.plants.map(plant => match plant.species {
    :weed => Piece.weed(nearest_peg(plant.place))
    :tulip => Piece.tulip(nearest_peg(plant.place))
  })

  Layout.of(hedges + plants)
}
