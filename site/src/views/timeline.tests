import test_tabs { BrowserTab, css, wait }
import ../helpers { open_game, press_lawn, throw_and_skip, time_shown, verdict }
import ../rules/chase
import ../rules/heads { Look }
import ../rules/stick { Throw }
import ../rules/tour

with test_tabs

fn doings(tab: BrowserTab) -> List<Text> { tab.texts(css(".doing")) }

fn lane(tab: BrowserTab, head: Str) -> List<Text> {
  List.filled_by(tab.count(css(".{head} .lane i")), index => {
    tab.name_of(css(".{head} .lane i:nth-of-type({index + 1})"))
  })
}

// The opening throw is 300 cm long and takes 105 ticks. He's 1 tick late starting, runs 2.5 cm a
// tick until it lands, and then Snuffle joins in.
test "the replay says who is pulling at each moment" {
  tab = open_game()
  expect tab.is_disabled("Replay") and doings(tab) == ["Pulling", "Pulling", "No scent"]
  tab.click("Throw")
  tab.type("Replay time", "104")
  expect doings(tab) == ["Pulling", "Pulling", "No scent"] and time_shown(tab) == "1.7 s"
  tab.type("Replay time", "105")
  expect doings(tab) == ["Pulling", "Pulling", "Pulling"]
  tab.type("Replay time", "160")
  expect doings(tab) == ["Has the stick", "Pulling", "Pulling"]
  tab.click("Skip")
  expect doings(tab) == ["Home", "Home", "Home"]
  expect lane(tab, "hunch") == ["pulling from 0.0 s"]
  expect lane(tab, "snuffle")[..2] == ["idle from 0.0 s", "pulling from 1.8 s"]
}

test "Pause holds the replay, Play goes on, and Replay starts again" {
  tab = open_game()
  tab.click("Throw")
  wait(1s)
  tab.click("Pause")
  paused_at = time_shown(tab)
  wait(1s)
  expect time_shown(tab) == paused_at and paused_at != "0.0 s"
  tab.click("Play")
  wait(4s)
  expect doings(tab) == ["Home", "Home", "Home"] and tab.is_disabled("Skip")
  tab.click("Replay")
  expect time_shown(tab) == "0.0 s"
}

test "Slow plays at a quarter of the speed" {
  tab = open_game()
  tab.click("Slow")
  tab.click("Throw")
  wait(2s)
  expect time_shown(tab) == "0.5 s"
}

test "aiming stops the chase, and the last throw can still be replayed" {
  tab = open_game()
  tab.click("Throw")
  wait(1s)
  press_lawn(tab, 100, 440)
  stopped_at = time_shown(tab)
  wait(1s)
  expect time_shown(tab) == stopped_at
  tab.click("Replay")
  tab.type("Replay time", "160")
  expect doings(tab)[0] == "Has the stick"
}

test "throwing twice starts one chase afresh" {
  tab = open_game()
  tab.click("Throw")
  wait(1s)
  tab.click("Throw")
  wait(1s)
  expect time_shown(tab) == "1.0 s"
}

// In the sixth garden this lands behind the left hedge. Dash drags him a little way while it's
// high, and then all three are blind. Its bounces take 105 + 73 + 51 ticks.
const blind_throw = "/?garden=6&throw=250_200_2_toss"

test "the replay shows a hedge blinding each head at a different moment" {
  tab = open_game(blind_throw)
  expect doings(tab) == ["Pulling", "Can't see", "No scent"]
  throw_and_skip(tab)
  expect doings(tab) == ["Can't see", "It has landed", "Can't see"]
  expect lane(tab, "dash") == ["pulling from 0.0 s", "blocked from 1.5 s"]
  expect lane(tab, "hunch") == ["blocked from 0.0 s", "idle from 3.8 s"]
  expect lane(tab, "snuffle") == ["idle from 0.0 s", "blocked from 1.8 s"]
  expect verdict(tab) == "He never got to the stick."
}

test "a stretch is drawn over its share of the lane, and what's unwatched is covered" {
  tab = open_game(blind_throw)
  tab.click("Throw")
  tab.type("Replay time", "145")

  // He gives up a second after the stick stops, at tick 290.
  whole = tab.bounding_box(css(".snuffle .lane"))
  blocked = tab.bounding_box(css(".snuffle .lane .blocked"))
  unseen = tab.bounding_box(css(".snuffle .unseen"))
  expect (blocked.x - whole.x).is_near(whole.width * 105.0 / 290.0, 1)
  expect (blocked.x + blocked.width).is_near(whole.x + whole.width, 1)
  expect unseen.width.is_near(whole.width / 2.0, 1)
  tab.click("Throw")
  expect tab.bounding_box(css(".snuffle .unseen")).width.is_near(whole.width, 1)
}

fn is_pulling(look: Look) -> Bool { look is :sees(_) }

// The chase here is worked out by native code, and the page's by its own JavaScript.
test "the heads that are shown pulling are those that moved him, on both sides of every change" {
  set_time_limit(120s)
  throw = Throw { x: 520, y: 140, curve: -9, style: :lob }
  pulling = chase.run(tour.level_at(7).garden, throw).frames.map(frame => {
    [frame.looks.dash, frame.looks.hunch, frame.looks.snuffle].map(is_pulling)
  })

  tab = open_game("/?garden=7&throw=520_140_-9_lob")
  tab.click("Throw")
  var changes = 0
  for change in 1..pulling.size - 1 {
    if pulling[change] == pulling[change - 1] { continue }
    changes += 1
    for tick in [change - 1, change] {
      tab.type("Replay time", "{tick}")
      expect doings(tab).map(doing => doing == "Pulling") == pulling[tick]
      expect Head.all.map(head => tab.count(css(".{head.name} .doing.pulling")) == 1)
        == pulling[tick]
    }
  }

  expect changes >= 5
}

test "on a phone, what a head is doing isn't printed over what he's for" {
  tab = open_game()
  tab.resize(360, 740)
  (about, doing) = (tab.bounding_box(css(".dash small")), tab.bounding_box(css(".dash .doing")))
  expect not about.overlaps(doing)
}
