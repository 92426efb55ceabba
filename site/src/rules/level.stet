// A garden to play in, with a throw that's known to earn all three bones there.
import ./chase
import ./garden { Garden }
import ./score { Bones, final_tally }
import ./stick { Throw }

// The player's records are kept under `id`.
pub data Level { id: Text, name: Text, tip: Text, garden: Garden, answer: Throw }

pub fn Level.bones_for(self, throw: Throw) -> Bones { bones_in(@garden, throw) }

pub fn bones_in(garden: Garden, throw: Throw) -> Bones {
  final_tally(chase.run(garden, throw)).bones(garden.count_of(:weed))
}
