import test_tabs { css, role, wait }
import ../helpers {
  aim_by_hint, best, contents, open_game, press_lawn, target, throw_and_skip, throw_at, title,
  verdict,
}

with test_tabs

test "the best throw is kept through a worse one and a reload" {
  tab = open_game()
  expect best(tab) == "Not tried yet"
  throw_at(tab, 680, 340)
  throw_at(tab, 780, 155)
  tab.reload()
  expect tab.is_visible("Garden 1, 3 bones") and title(tab) == "A Difference of Opinion"
  tab.click("Garden 1, 3 bones")
  expect best(tab) == "Best 500, 3 bones"
}

test "a throw only counts once it has been seen to the end" {
  tab = open_game()
  press_lawn(tab, 680, 340)
  tab.click("Throw")
  wait(1s)
  expect best(tab) == "Not tried yet"
  tab.click("Garden 2, 0 bones")
  wait(6s)
  expect best(tab) == "Not tried yet" and tab.is_visible("Garden 1, 0 bones")
  expect tab.is_disabled("Replay") and verdict(tab) == ""
}

test "a throw counts when it plays out by itself, and not a tick sooner" {
  tab = open_game("/?garden=1&throw=680_200_0_toss")
  tab.click("Throw")
  last_tick = tab.attribute("Replay time", "max")?.to_int() else panic("it has no end")
  tab.type("Replay time", "{last_tick - 1}")
  expect best(tab) == "Not tried yet" and verdict(tab) == ""
  tab.click("Play")
  wait(1s)
  expect best(tab) == "Best 500, 3 bones"
}

test "a replay that's watched after aiming elsewhere counts for the throw that was made" {
  tab = open_game("/?garden=1&throw=680_200_0_toss")
  tab.click("Throw")
  press_lawn(tab, 780, 155)
  tab.click("Replay")
  tab.click("Skip")
  expect best(tab) == "Best 500, 3 bones"
}

test "a bone offers the next garden, which starts afresh" {
  tab = open_game()
  throw_at(tab, 780, 155)
  expect not tab.is_visible("Next garden") and best(tab) == "Best −250, 0 bones"
  throw_at(tab, 680, 340)
  expect best(tab) == "Best 500, 3 bones"
  tab.click("Next garden")
  expect title(tab) == "A Difference of Opinion" and target(tab) == "Aiming at 450 across, 300 out"
  expect tab.texts(css(".counts li"))[0] == "Weeds flattened 0 of 4 0"
}

test "choosing the garden that's open keeps the throw" {
  tab = open_game()
  press_lawn(tab, 200, 400)
  tab.click("Garden 1, 0 bones")
  expect target(tab) == "Aiming at 200 across, 400 out"
}

test "two tabs keep each other's records" {
  set_time_limit(120s)
  (first, second) = (open_game(), open_game())
  second.click("Garden 2, 0 bones")
  throw_at(first, 680, 340)
  second.type("Curve", "8")
  throw_at(second, 400, 350)
  expect first.is_visible("Garden 1, 3 bones") and first.is_visible("Garden 2, 3 bones")
}

test "a tab that slept through another's win doesn't wipe it out" {
  tab = open_game("/?garden=1&throw=680_200_0_toss")
  tab.store(:local, "records", `{"by_garden":{"2":{"score":600,"bones":3}}}`, is_heard: false)
  throw_and_skip(tab)
  tab.reload()
  expect tab.is_visible("Garden 1, 3 bones") and tab.is_visible("Garden 2, 3 bones")
}

test "a win that can't be saved says so, and is saved with the next throw" {
  tab = open_game("/?garden=1&throw=680_200_0_toss")
  tab.set_storage_full(true)
  throw_and_skip(tab)
  expect tab.has_text(role(:alert), "couldn't be saved") and best(tab) == "Best 500, 3 bones"
  tab.set_storage_full(false)
  throw_at(tab, 780, 155)
  tab.reload()
  expect best(tab) == "Best 500, 3 bones"
}

// These were saved when the opening throw in garden 8 scored 200, and wild-5 was another garden.
test "a record is kept though its throw or its garden now plays differently" {
  tab = open_game()
  saved = `{"by_garden":{"8":{"score":200,"bones":0},"wild-5":{"score":700,"bones":3}}}`
  tab.store(:local, "records", saved)
  for (garden, record) in [("8", "Best 200, 0 bones"), ("wild-5", "Best 700, 3 bones")] {
    tab.visit("/?garden={garden}")
    expect best(tab) == record
    throw_and_skip(tab)
    expect best(tab) == record
  }
}

test "records that can't be read are treated as none" {
  tab = open_game()
  tab.store(:local, "records", `{"by_garden":{"1":{"score":5,"bones":7}}}`)
  tab.reload()
  expect best(tab) == "Not tried yet" and title(tab) == "First Fetch"
}

test "Wild grows a new garden each time, and a reload stays in it" {
  tab = open_game()
  tab.click("Wild")
  first = title(tab)
  tab.click("Wild")
  second = title(tab)
  expect first.starts_with("Wild Garden ")
    and second.starts_with("Wild Garden ")
    and first != second
  tab.reload()
  expect title(tab) == second
}

test "an address can name a garden, and one that doesn't exist opens the first" {
  tab = open_game("/?garden=wild-37")
  expect title(tab) == "Wild Garden 37"
  tab.visit("/?garden=12")
  expect title(tab) == "First Fetch"
}

// The rules' own tests run as native code, and this one runs the page's JavaScript.
test "the browser grows the same first wild garden as the rules' tests do" {
  tab = open_game("/?garden=wild-1")
  expect contents(tab) == "A garden with 5 weeds, 16 tulips and 2 hedges"
  aim_by_hint(tab)
  expect target(tab) == "Aiming at 268 across, 426 out" and tab.value("Curve") == "-5"
  throw_and_skip(tab)
  expect best(tab) == "Best 700, 3 bones"
}

test "the ninth garden comes after the eighth" {
  tab = open_game("/?garden=8&throw=380_120_-8_toss")
  throw_and_skip(tab)
  tab.click("Next garden")
  expect title(tab) == "Persephone's Border"
}

test "a wild garden comes after the ninth" {
  tab = open_game("/?garden=9&throw=220_110_9_lob")
  throw_and_skip(tab)
  tab.click("Next garden")
  expect title(tab).starts_with("Wild Garden ")
}
