import test_tabs { BrowserTab, css }
import ../helpers { open_game, press_lawn, throw_and_skip, throw_at, time_shown, verdict }

with test_tabs

fn card(tab: BrowserTab) -> List<Text> { tab.texts(css(".counts li, .total")) }

test "there's no score before a throw" {
  tab = open_game()
  expect card(tab)
    == ["Weeds flattened 0 of 3 0", "Tulips trampled 0 0", "Stick brought back No 0", "Score 0"]
  expect verdict(tab) == ""
}

test "three weeds that are each crossed twice count once each" {
  tab = open_game()
  throw_at(tab, 680, 340)
  expect card(tab) == [
    "Weeds flattened 3 of 3 +300",
    "Tulips trampled 0 0",
    "Stick brought back Yes +200",
    "Score 500",
  ]

  // The weeds are 143, 246 and 349 cm out. He reaches 24 cm ahead, and covers 2.5 cm a tick
  // until Snuffle joins in at tick 105, and then 4.75.
  expect tab.texts(css(".crossed li")) == ["weed 0.8 s", "weed 1.5 s", "weed 2.0 s"]
  expect verdict(tab) == "Good boy, good boy, good boy!"
  expect tab.name_of(css(".verdict .bones")) == "3 of 3 bones"
}

test "tulips can take the score below zero" {
  tab = open_game()
  throw_at(tab, 780, 155)
  expect card(tab) == [
    "Weeds flattened 0 of 3 0",
    "Tulips trampled 3 −450",
    "Stick brought back Yes +200",
    "Score −250",
  ]
  expect verdict(tab) == "Fetched, but he missed 3 weeds."
  expect tab.name_of(css(".verdict .bones")) == "0 of 3 bones"
}

test "the score follows the replay backward, and isn't counted again going forward" {
  tab = open_game()
  throw_at(tab, 680, 340)
  tab.type("Replay time", "60")
  expect card(tab) == [
    "Weeds flattened 1 of 3 +100",
    "Tulips trampled 0 0",
    "Stick brought back No 0",
    "Score 100",
  ]
  expect verdict(tab) == ""
  tab.click("Skip")
  expect card(tab)[3] == "Score 500"
  press_lawn(tab, 100, 440)
  expect card(tab)[3] == "Last throw 500" and verdict(tab) == ""
}

test "a dog who's stuck behind a hedge gets his weeds' points, and no bones" {
  tab = open_game("/?garden=7&throw=550_120_3_lob")
  throw_and_skip(tab)
  expect verdict(tab) == "He has the stick, but he's stuck on the way home."
  expect card(tab)[2..] == ["Stick brought back No 0", "Score 100"]
  expect tab.name_of(css(".verdict .bones")) == "0 of 3 bones"
}

test "a dog who creeps round a bush isn't called stuck, and gets his bones" {
  tab = open_game("/?garden=5&throw=712_138_-7_toss")
  tab.click("Throw")
  tab.type("Replay time", "330")
  expect verdict(tab) == ""
  tab.click("Skip")
  expect verdict(tab) == "Good boy, good boy, good boy!" and time_shown(tab) == "8.0 s"
  expect card(tab) == [
    "Weeds flattened 5 of 5 +500",
    "Tulips trampled 0 0",
    "Stick brought back Yes +200",
    "Score 700",
  ]
  expect tab.is_visible("Best 700, 3 bones")
}

test "some of the weeds earn one bone, which opens the next garden" {
  tab = open_game("/?garden=1&throw=530_421_0_lob")
  throw_and_skip(tab)
  expect verdict(tab) == "Fetched, but he missed 2 weeds." and card(tab)[3] == "Score 300"
  expect tab.name_of(css(".verdict .bones")) == "1 of 3 bones"
  expect tab.count(css(".verdict .earned")) == 1 and tab.count(css(".pips .earned")) == 1
  expect tab.is_visible("Garden 1, 1 bone") and tab.is_visible("Next garden")
}

test "every weed and a tulip earn two bones" {
  tab = open_game("/?garden=4&throw=340_230_9_lob")
  throw_and_skip(tab)
  expect card(tab) == [
    "Weeds flattened 5 of 5 +500",
    "Tulips trampled 1 −150",
    "Stick brought back Yes +200",
    "Score 550",
  ]
  expect tab.texts(css(".crossed li")).map(line => line.starts_with("tulip"))
    == [true, false, false, false, false, false]
  expect tab.name_of(css(".verdict .bones")) == "2 of 3 bones"
  expect tab.count(css(".verdict .earned")) == 2 and tab.count(css(".pips .earned")) == 2
  expect tab.is_visible("Best 550, 2 bones")
}

test "looking away from a throw doesn't give its score away" {
  tab = open_game("/?garden=1&throw=680_200_0_toss")
  tab.click("Throw")
  tab.type("Replay time", "60")
  tab.type("Replay time", "0")
  press_lawn(tab, 100, 440)
  expect card(tab)[3] == "Last throw 100"
}
