import test_tabs { css }
import ../helpers { best, open_draft, open_game, outcome, throw_and_skip, verdict }
import ../rules/garden { Plant, Species }
import ../rules/geometry { at }
import ../rules/piece { Piece }
import ../rules/samples { hedge }
import ../rules/score { Trample }

fn tally_of(crossed: [Species]) -> Tally {
  Tally {
    trampled: crossed.map(species => Trample {
      index: 0,
      tick: 0,
      plant: Plant { species, place: at(0, 0) },
    }),
  }
}

expect verdict_on(:home, tally_of([:weed, :tulip]), 3) == "Fetched, but he missed 2 weeds."
expect verdict_on(:home, tally_of([:weed, :tulip]), 1) == "Every weed is flat, and so is a tulip."

expect verdict_on(:home, tally_of([:weed, :tulip, :tulip]), 1)
  == "Every weed is flat, and so are 2 tulips."

expect verdict_on(:lost, tally_of([:weed]), 1) == "He never got to the stick."

const lodged = "The stick is stuck in a hedge."
const side_by_side: List<Piece> = [hedge(435, 200, 435, 400), hedge(465, 200, 465, 400)]

// The time, the score and the verdict at the end of a link's throw.
fn played(link: Str, drafted: [Piece] = []) -> List<Text> {
  tab = open_draft(drafted)
  tab.visit(link)
  throw_and_skip(tab)
  outcome(tab)[..2] + [verdict(tab)]
}

test "a stick that lodges between hedges, or by the fence, is said to be stuck" with test_tabs {
  expect played("/?garden=draft&throw=450_240_0_lob", side_by_side) == ["5.5 s", "0", lodged]
  expect played("/?garden=draft&throw=860_340_5_lob", [hedge(845, 100, 845, 400)])
    == ["5.5 s", "0", lodged]
}

test "a stick that's fetched before it can lodge isn't" with test_tabs {
  expect played("/?garden=draft&throw=420_378_-4_lob", side_by_side)
    == ["3.4 s", "200", "Fetched, but a bone takes a weed, and there are none."]
}

test "a dog who's cut off at 30 seconds ran out of time" with test_tabs {
  expect played("/?garden=wild-1&throw=624_59_10_skim") == ["30.0 s", "−550", "He ran out of time."]
}

test "a dog who gives up sooner is stuck, or never got to the stick" with test_tabs {
  stranded = played("/?garden=5&throw=186_130_-5_toss")
  expect stranded[0] == "6.6 s"
    and stranded[2] == "He has the stick, but he's stuck on the way home."
  expect played("/?garden=5&throw=366_136_-9_skim")
    == ["16.8 s", "−50", "He never got to the stick."]
}

test "a dog who runs out of time with the stick is still pulled, and earns no bone" with test_tabs {
  tab = open_game("/?garden=9&throw=805_104_-10_lob")
  throw_and_skip(tab)
  expect outcome(tab) == ["30.0 s", "−300", "0 of 3 bones"]
    and verdict(tab) == "He ran out of time."
  expect tab.texts(css(".doing")) == ["Has the stick", "Pulling", "Pulling"]
  expect tab.count(css(".crossed .weed")) == 0 and tab.count(css(".crossed .tulip")) == 2
  expect best(tab) == "Best −300, 0 bones" and not tab.is_visible("Next garden")
}
