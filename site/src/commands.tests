import test_tabs { css, wait }
import ./helpers { lawn, open_game, point, target, verdict }

with test_tabs

test "a whole throw can be made from the keyboard" {
  tab = open_game()
  for key in ["e", "e", "e", "q", "3"] { tab.press(key) }
  expect tab.value("Curve") == "2" and tab.attribute("Lob", "aria-pressed") == "true"
  tab.press("t")
  expect tab.is_visible("Pause")
  tab.press("r")
  expect tab.is_visible("Play")
  tab.press("s")
  expect verdict(tab) == "Fetched, but he missed 3 weeds."
}

test "Replay and Skip do nothing before a throw" {
  tab = open_game()
  tab.press("r")
  tab.press("s")
  expect tab.is_disabled("Replay") and verdict(tab) == "" and tab.is_visible("Not tried yet")
}

test "Space in the middle of a drag throws, and lets go of the target" {
  tab = open_game()
  point(tab, 200, 400)
  tab.pointer_down()
  tab.press("space")
  point(tab, 600, 240)
  expect tab.is_visible("Pause") and target(tab) == "Aiming at 200 across, 400 out"
}

test "no key throws while the help is open" {
  tab = open_game()
  tab.click("How to play")
  expect tab.has_text(css("dialog"), "A weed is worth 100, a tulip costs 150")
  tab.press("t")
  tab.press("escape")
  expect tab.count(css("dialog")) == 0 and tab.is_disabled("Replay")
}

test "a replay that's started in the middle of a drag stops when the drag goes on" {
  tab = open_game()
  tab.press("t")
  point(tab, 200, 400)
  tab.pointer_down()
  tab.press("r")
  expect tab.is_visible("Pause")
  point(tab, 600, 240)
  expect not tab.is_visible("Pause")
}

test "opening the help pauses a chase, which can be played on from there" {
  tab = open_game("/?garden=1&throw=680_200_0_toss")
  tab.click("Throw")
  tab.type("Replay time", "60")
  tab.click("Play")
  tab.click("How to play")
  wait(6s)
  tab.click("Back to the garden")
  expect tab.value("Replay time") == "60" and tab.is_visible("Not tried yet")
  tab.click("Play")
  wait(6s)
  expect tab.is_visible("Best 500, 3 bones")
}

test "R pauses the chase even if it's held until it repeats" {
  tab = open_game()
  tab.press("t")
  tab.key_down("r")
  tab.key_repeat("r")
  expect tab.is_visible("Play")
}

test "a key that's held acts once, unless it curves the throw, and then it goes on" {
  set_time_limit(120s)
  tab = open_game()
  tab.focus(css(lawn))
  var repeating = List<Text>()
  for key in ["space", "enter", "t", "r", "s", "q", "e", "1", "2", "3", "?"] {
    tab.press("t")
    tab.key_down(key)
    wait(400ms)
    before = tab.screen()
    tab.key_repeat(key)
    if tab.screen() != before { repeating.push(key) }
    tab.key_up(key)
  }

  expect repeating == ["q", "e"]
}
