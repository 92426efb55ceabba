import test_tabs { BrowserTab, css, wait }
import ./helpers {
  color_at, colors_down, contents, open_draft, open_game, outcome, press_lawn, throw_and_skip,
  throw_at, title, window_sizes,
}

with test_tabs

const tulip_red = "#ee3560"
const flattened = "#6f7440"

test "the page opens on the first garden" {
  tab = open_game()
  expect title(tab) == "First Fetch"
  expect contents(tab) == "A garden with 3 weeds, 17 tulips and 0 hedges"
}

test "README.md's first throw goes as it says" {
  tab = open_game("/?garden=1&throw=680_200_0_toss")
  tab.click("Throw")
  wait(7s)
  expect outcome(tab) == ["5.8 s", "500", "3 of 3 bones"] and tab.count(css(".crossed .weed")) == 3
}

test "a tulip that he runs over is drawn flat, and grows back for the next throw" {
  tab = open_game()
  expect color_at(tab, 716, 141) == tulip_red and color_at(tab, 766, 221) == tulip_red
  press_lawn(tab, 780, 155)
  tab.click("Throw")
  tab.type("Replay time", "20")
  expect color_at(tab, 716, 141) == tulip_red
  tab.click("Skip")
  expect color_at(tab, 715, 130) == flattened and color_at(tab, 716, 141) != tulip_red
  expect color_at(tab, 766, 221) == tulip_red
  press_lawn(tab, 200, 440)
  expect color_at(tab, 716, 141) == tulip_red
}

test "a weed that he runs over is drawn flat, and one that he misses still stands" {
  tab = open_game()
  leaf = "#628237"
  expect color_at(tab, 530, 116) == leaf and color_at(tab, 645, 286) == leaf
  tab.click("Lob")
  throw_at(tab, 530, 119)
  expect color_at(tab, 530, 116) == flattened and color_at(tab, 645, 286) == leaf
}

test "every hedge of the ninth garden is drawn" {
  tab = open_game("/?garden=9&throw=100_500_0_lob")
  for (across, out) in [(300.0, 140.0), (450.0, 240.0), (600.0, 120.0), (730.0, 370.0)] {
    expect colors_down(tab, across, out, 8).has("#316f3f")
  }
}

test "a bounce leaves its mark once the stick has landed, and not before" {
  tab = open_game("/?throw=450_60_0_skim")
  tab.click("Throw")
  tab.type("Replay time", "40")
  expect color_at(tab, 455, 480) == "clear"
  tab.type("Replay time", "120")
  expect color_at(tab, 455, 480) == "#8c6c45"
}

test "the stick is drawn on its target when it lands" {
  tab = open_game("/?throw=600_100_0_skim")
  tab.click("Throw")
  tab.type("Replay time", "80")
  expect colors_down(tab, 600, 444, 5).has("#b0733a")
}

test "on a phone, the garden and the Throw button share the first screen" {
  tab = open_game("/?garden=4")
  tab.resize(360, 740)
  throw_and_skip(tab)
  expect not tab.overflows_horizontally(css("html"))
  (top, throw) = (tab.bounding_box(css("h1")), tab.bounding_box("Throw"))
  expect throw.y + throw.height - top.y < 720.0
}

test "on a small laptop, the garden and its replay fit without scrolling" {
  tab = open_game()
  tab.resize(1366, 660)
  replay = tab.bounding_box(css(".timeline"))
  expect replay.y + replay.height <= 660.0
}

// Every button, lane and piece of text that's outside the garden.
const pieces = ":is(header, aside, .timeline, .toolbox) :is(button, .lane, .key, :is(h1, h2, p, b, small, span, label, li):not(:has(*)))"

fn crowded_sizes(tab: BrowserTab) -> List<(Int, Int)> {
  var crowded = List<(Int, Int)>()
  for (width, height) in window_sizes {
    tab.resize(width, height)
    boxes = tab.bounding_boxes(css(pieces))
    var is_crowded = tab.overflows_horizontally(css("html"))
    for index, box in boxes {
      if boxes[..index].any(other => other.overlaps(box)) { is_crowded = true }
    }

    if is_crowded { crowded.push((width, height)) }
  }

  crowded
}

test "nothing is printed over anything else or off the side, in any window" {
  set_time_limit(120s)
  tab = open_game("/?garden=4&throw=340_230_9_lob")
  expect crowded_sizes(tab) == []
  tab.click("Hint")
  throw_and_skip(tab)
  expect crowded_sizes(tab) == []
}

test "nothing in the draft is printed over anything else, while editing or throwing" {
  set_time_limit(120s)
  tab = open_draft()
  press_lawn(tab, 450, -60)
  expect crowded_sizes(tab) == []
  throw_and_skip(tab)
  expect crowded_sizes(tab) == []
}

test "clicking and typing at random never breaks the page" {
  set_time_limit(120s)
  open_game(each("/", "/?garden=draft")).run_random_steps(40)
}
