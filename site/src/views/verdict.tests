import ../rules/garden { Plant, Species }
import ../rules/geometry { at }
import ../rules/score { Trample }

fn tally_of(crossed: [Species]) -> Tally {
  Tally {
    trampled: crossed.map(species => Trample {
      index: 0,
      tick: 0,
      plant: Plant { species, place: at(0, 0) },
    }),
  }
}

expect verdict_on(:home, tally_of([:weed, :tulip]), 3) == "Fetched, but he missed 2 weeds."
expect verdict_on(:home, tally_of([:weed, :tulip]), 1) == "Every weed is flat, and so is a tulip."

expect verdict_on(:home, tally_of([:weed, :tulip, :tulip]), 1)
  == "Every weed is flat, and so are 2 tulips."

expect verdict_on(:lost, tally_of([:weed]), 1) == "He never got to the stick."
