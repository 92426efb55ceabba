import codec
import sha256 { sha256 }
import ../words { clock }
import ./aiming { aimed_at }
import ./geometry { at }
import ./link { parse_throw }
import ./samples { bush, hedge, laid_out, small_garden }
import ./stick { Style }
import ./tour

// Throws of every style and several curves, at places all over the lawn.
fn spread_of_throws() -> List<Throw> {
  List.filled_by(120, n => {
    throw = Throw { x: 450, y: 540, curve: n % 21 - 10, style: Style.all[n / 40] }
    aimed_at(throw, at(F64(40 + n * 317 % 821), F64(56 + n * 193 % 485)))
  })
}

// The fingerprints hold where he ended, and not which verdict the page gives for that.
fn whereabouts(end: chase.Frame) -> Str {
  if end.is_home() { "home" } else if end.has_stick { "stranded" } else { "lost" }
}

fn outcome_of(level: Level, throw: Throw) -> Text {
  run = chase.run(level.garden, throw)
  tally = final_tally(run)
  plants = tally.trampled.map(trample => "{trample.index}").join(" ")
  "{whereabouts(run.last_frame())} at {run.last_tick()} over {plants} for {tally.score()}"
}

// These were recorded from the game, so they only say that it has changed, and not which version is
// right. A change means that a shared link no longer plays as it did.
const recorded: List<Text> = [
  "2ee3fbc3", "329c3a57", "ae03cfb9", "72e7e1c3", "54c55aab", "14a7ce4e", "cd80143d", "5c35727a",
  "d7f683e9",
]

test "a link into each of the nine gardens plays as it always has" {
  fingerprints = List.filled_by(9, index => {
    level = tour.level_at(index + 1)
    outcomes = spread_of_throws().map(throw => outcome_of(level, throw))
    codec.hex(sha256(outcomes.join("\n"))[..4])
  })

  expect fingerprints == recorded
}

// Where hedges overlap, this also depends on the order that a layout keeps them in.
test "a link into a homemade garden plays as it always has" {
  tangle = [
    hedge(550, 300, 350, 200), bush(440, 270), hedge(350, 300, 550, 200), hedge(860, 484, 700, 0),
  ]
  level = Level { ..tour.level_at(1), garden: laid_out(small_garden[..2] + tangle).garden() }
  outcomes = spread_of_throws().map(throw => outcome_of(level, throw))
  expect codec.hex(sha256(outcomes.join("\n"))[..4]) == "e5d72614"
}

// How a link's throw ends and when, then its weeds, tulips, score and bones.
fn played(stop: tour.Stop, link: Str) -> (Text, Int, Int, Int, Int) {
  (level, throw) = (tour.level_at(stop), parse_throw(link) else panic("not a throw"))
  run = chase.run(level.garden, throw)
  tally = final_tally(run)
  end = "{run.ending().name} at {clock(run.last_tick())}"
  (end, tally.count_of(:weed), tally.count_of(:tulip), tally.score(), level.bones_for(throw))
}

test "a dog who's edging round a hedge is left to get home" {
  expect played(5, "712_138_-7_toss") == ("home at 8.0 s", 5, 0, 700, 3)
  expect played(7, "47_62_4_skim") == ("home at 5.5 s", 0, 1, 50, 0)
}

test "he gives up after a second of standing still, or three of shuffling" {
  expect played(4, "499_326_-9_toss") == ("lost at 4.8 s", 0, 0, 0, 0)
  expect played(5, "366_136_-9_skim") == ("lost at 16.8 s", 1, 1, -50, 0)
}

test "the eighth garden's opening throw falls off the hedge, and bounces on beside it" {
  flight = stick.fly(tour.level_at(8).garden, Throw { x: 450, y: 240, style: each(:toss, :lob) })
  expect flight.marks[1].place.distance_to(at(472, 240)) < 0.001
  expect flight.marks[2].place.y < 240.0
  expect played(8, "450_240_0_toss") == ("lost at 4.8 s", 0, 0, 0, 0)
  expect played(8, "450_240_0_lob") == ("home at 7.2 s", 1, 0, 300, 1)
}

test "1 cm to the left it falls to the left, and a skim bounces straight back from the end" {
  garden = tour.level_at(8).garden
  lob = stick.fly(garden, Throw { x: 449, y: 240, style: :lob })
  expect lob.marks[1].place.distance_to(at(428, 240)) < 0.1
  expect played(8, "449_240_0_lob") == ("home at 7.0 s", 0, 0, 200, 0)
  skim = stick.fly(garden, Throw { x: 450, y: 240, style: :skim })
  expect skim.path.all(flying => flying.place.x == 450.0 and flying.place.y > 417.0)
  expect played(8, "450_240_0_skim") == ("home at 1.3 s", 0, 0, 200, 0)
}
