// What stands where in a homemade garden, and the limits on that.
import ./garden { Garden, Plant }
import ./piece { Kind, Peg, Piece, nearest_peg, porch_peg }

pub table most_of(kind: Kind) -> Int {
  :weed  => 12
  :tulip => 40
  :hedge => 8
}

pub const porch_gap = 60
pub const plant_gap = 20

pub type Limit = too_many(Kind) | fence | porch | plant_by_plant | plant_by_hedge

// The chase depends on the order of the hedges, and on which end of each comes first. So a layout
// has one order, however it was built, and two that look the same are equal and play the same.
pub type Layout { pub readonly pieces: List<Piece> }

pub fn Layout.empty() -> Layout { Layout { pieces: [] } }

// This fails with a limit that the pieces break.
pub fn Layout.of(pieces: [Piece]) -> Layout {
  tidy = pieces.map(piece => piece.tidied()).sorted_by(rank)
  if broken_limit(tidy) is some(limit) { fail limit }
  Layout { pieces: tidy }
}

fn rank(piece: Piece) -> (Int, Int, Int, Int, Int) {
  (from, to) = piece.ends()
  (Int(piece.kind()), from.across, from.out, to.across, to.out)
}

// The counts and the fence come first, so a link can't make the rest slow, or overflow it.
fn broken_limit(pieces: [Piece]) -> Limit? {
  for kind in Kind.all {
    if pieces.count(piece => piece.kind() == kind) > most_of(kind) { return :too_many(kind) }
  }

  if not pieces.all(piece => is_fenced_in(piece.ends().0) and is_fenced_in(piece.ends().1)) {
    return :fence
  }

  if not pieces.all(piece => piece.keeps_from(porch_peg, porch_gap)) { return :porch }
  for index, plant in pieces {
    if plant is :hedge(_, _) { continue }
    for other_index, other in pieces {
      if other_index != index and not other.keeps_from(plant.ends().0, plant_gap) {
        return if other is :hedge(_, _) { :plant_by_hedge } else { :plant_by_plant }
      }
    }
  }

  none
}

pub fn is_fenced_in(peg: Peg) -> Bool { 40 <= peg.across <= 860 and 0 <= peg.out <= 484 }

pub fn Layout.count_of(self, kind: Kind) -> Int { @pieces.count(piece => piece.kind() == kind) }

pub fn Layout.garden(self) -> Garden { garden_of(@pieces) }

pub fn garden_of(pieces: [Piece]) -> Garden {
  hedges = pieces.filter(piece => piece is :hedge(_, _)).map(piece => piece.line())
  Garden { hedges, plants: pieces.filter_map(plant_of) }
}

fn plant_of(piece: Piece) -> Plant? {
  match piece {
    :weed(peg) => Plant { species: :weed, place: peg.place() }
    :tulip(peg) => Plant { species: :tulip, place: peg.place() }
    :hedge(_, _) => none
  }
}

// A garden, rounded to whole centimeters.
pub fn Layout.copy_of(garden: Garden) -> Layout {
  hedges = garden.hedges.map(hedge => Piece.hedge(nearest_peg(hedge.from), nearest_peg(hedge.to)))
  plants = garden.plants.map(plant => match plant.species {
    :weed => Piece.weed(nearest_peg(plant.place))
    :tulip => Piece.tulip(nearest_peg(plant.place))
  })

  Layout.of(hedges + plants)
}
