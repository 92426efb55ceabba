// Turning pieces into the garden that's played, and a garden back into pieces.
import ./garden { Garden, Plant }
import ./piece { Piece, nearest_peg }

pub fn garden_of(pieces: [Piece]) -> Garden {
  hedges = pieces.filter(piece => piece is :hedge(_, _)).map(piece => piece.line())
  Garden { hedges, plants: pieces.filter_map(plant_of) }
}

fn plant_of(piece: Piece) -> Plant? {
  match piece {
    :weed(peg) => Plant { species: :weed, place: peg.place() }
    :tulip(peg) => Plant { species: :tulip, place: peg.place() }
    :hedge(_, _) => none
  }
}

// Each place is rounded to whole centimeters.
pub fn pieces_of(garden: Garden) -> List<Piece> {
  hedges = garden.hedges.map(hedge => Piece.hedge(nearest_peg(hedge.from), nearest_peg(hedge.to)))
  plants = garden.plants.map(plant => match plant.species {
    :weed => Piece.weed(nearest_peg(plant.place))
    :tulip => Piece.tulip(nearest_peg(plant.place))
  })

  hedges + plants
}
