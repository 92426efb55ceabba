import test_tabs { css, wait }
import ../helpers {
  aim_by_hint, best, contents, open_game, press_lawn, target, throw_and_skip, throw_at, title,
  verdict,
}

with test_tabs

test "a throw only counts once it has been seen to the end" {
  tab = open_game()
  press_lawn(tab, 680, 340)
  tab.click("Throw")
  wait(1s)
  expect best(tab) == "Not tried yet"
  tab.click("Garden 2, 0 bones")
  wait(6s)
  expect best(tab) == "Not tried yet" and tab.is_visible("Garden 1, 0 bones")
  expect tab.is_disabled("Replay") and verdict(tab) == ""
}

test "a throw counts when it plays out by itself, and not a tick sooner" {
  tab = open_game("/?garden=1&throw=680_200_0_toss")
  tab.click("Throw")
  last_tick = tab.attribute("Replay time", "max")?.to_int() else panic("it has no end")
  tab.type("Replay time", "{last_tick - 1}")
  expect best(tab) == "Not tried yet" and verdict(tab) == ""
  tab.click("Play")
  wait(1s)
  expect best(tab) == "Best 500, 3 bones"
}

test "a replay that's watched after aiming elsewhere counts for the throw that was made" {
  tab = open_game("/?garden=1&throw=680_200_0_toss")
  tab.click("Throw")
  press_lawn(tab, 780, 155)
  tab.click("Replay")
  tab.click("Skip")
  expect best(tab) == "Best 500, 3 bones"
}

test "a bone offers the next garden, which starts afresh" {
  tab = open_game()
  throw_at(tab, 780, 155)
  expect not tab.is_visible("Next garden") and best(tab) == "Best −250, 0 bones"
  throw_at(tab, 680, 340)
  expect best(tab) == "Best 500, 3 bones"
  tab.click("Next garden")
  expect title(tab) == "A Difference of Opinion" and target(tab) == "Aiming at 450 across, 300 out"
  expect tab.texts(css(".counts li"))[0] == "Weeds flattened 0 of 4 0"
}

test "choosing the garden that's open keeps the throw" {
  tab = open_game()
  press_lawn(tab, 200, 400)
  tab.click("Garden 1, 0 bones")
  expect target(tab) == "Aiming at 200 across, 400 out"
}

test "Wild grows a new garden each time, and a reload stays in it" {
  tab = open_game()
  tab.click("Wild")
  first = title(tab)
  tab.click("Wild")
  second = title(tab)
  expect first.starts_with("Wild Garden ")
    and second.starts_with("Wild Garden ")
    and first != second
  tab.reload()
  expect title(tab) == second
}

// The rules' own tests run as native code, and this one runs the page's JavaScript.
test "the browser grows the same first wild garden as the rules' tests do" {
  tab = open_game("/?garden=wild-1")
  expect contents(tab) == "A garden with 5 weeds, 16 tulips and 2 hedges"
  aim_by_hint(tab)
  expect target(tab) == "Aiming at 268 across, 426 out" and tab.value("Curve") == "-5"
  throw_and_skip(tab)
  expect best(tab) == "Best 700, 3 bones"
}

test "the ninth garden comes after the eighth" {
  tab = open_game("/?garden=8&throw=380_120_-8_toss")
  throw_and_skip(tab)
  tab.click("Next garden")
  expect title(tab) == "Persephone's Border"
}

test "a wild garden comes after the ninth" {
  tab = open_game("/?garden=9&throw=220_110_9_lob")
  throw_and_skip(tab)
  tab.click("Next garden")
  expect title(tab).starts_with("Wild Garden ")
}
