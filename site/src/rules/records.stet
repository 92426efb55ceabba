// The best that the player has done in each garden.
import json { Json }
import ./score { Bones }

// The best score and the most bones may come from different throws.
pub data Best { score: Int, bones: Bones }
Best is Json

pub data Records { by_garden: Map<Text, Best> = Map() }
pub Records is Json

pub fn Records.bones_in(self, garden: Str) -> Bones { @by_garden.get(garden)?.bones else 0 }

pub fn Records.add(edit self, garden: Str, throw: Best) {
  // A throw never costs the player what they've earned, or gives them what they haven't.
  claim every name: Text {
    @by_garden.get(name)
      == better_of((old @by_garden).get(name), if name == garden { throw } else { none })
  }

  edit best = @by_garden.get_or_insert(garden, throw)
  best = Best { score: max(best.score, throw.score), bones: max(best.bones, throw.bones) }
}

// Each garden gets the higher score and the more bones of the two, and no other garden appears.
pub fn Records.merged_with(self, other: Records) -> Records {
  claim every name: Text {
    result.by_garden.get(name) == better_of(@by_garden.get(name), other.by_garden.get(name))
  }

  var merged = self
  for name, best in other.by_garden { merged.add(name, best) }
  merged
}

spec fn better_of(first: Best?, second: Best?) -> Best? {
  one = first else return second
  another = second else return first
  Best { score: max(one.score, another.score), bones: max(one.bones, another.bones) }
}
