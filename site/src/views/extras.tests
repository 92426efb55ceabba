import test_tabs { css, open_tab }
import ../helpers { open_game, press_lawn, shared_link, target, throw_and_skip, verdict }

with test_tabs

test "a hint tells the throw's shape, then aims it, and starts over in the next garden" {
  tab = open_game("/?garden=4")
  tab.click("Hint")
  expect tab.texts(css(".hint")) == ["Try a lob. Curve: 9 right."]
  expect tab.value("Curve") == "0"
  tab.click("Aim for me")
  throw_and_skip(tab)
  expect verdict(tab) == "Good boy, good boy, good boy!"
  tab.click("Next garden")
  expect tab.count(css(".hint")) == 0 and tab.is_visible("Hint")
}

test "a shared link lines up the same throw for a friend, and scores nothing by itself" {
  tab = open_game("/?garden=wild-37")
  press_lawn(tab, 200, 400)
  tab.type("Curve", "-3")
  tab.click("Lob")
  link = shared_link(tab)
  expect link == "/?garden=wild-37&throw=200_140_-3_lob"

  friend = open_tab(link, browser: "friend")
  expect friend.is_visible("Wild Garden 37") and friend.is_visible("Not tried yet")
  expect target(friend) == "Aiming at 200 across, 400 out" and friend.value("Curve") == "-3"
  expect friend.attribute("Lob", "aria-pressed") == "true"
}
