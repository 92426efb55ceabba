import test_tabs { css }
import ./helpers {
  aim_by_hint, best, contents, link_to, open_game, shared_link, target, throw_and_skip, throw_at,
  title,
}
import ./rules/samples { good_throw, small_garden, small_link, tulip }
import ./rules/stick { Throw }

with test_tabs

test "a homemade garden opens with the usual throw, and has a hint and a record" {
  tab = open_game(small_link)
  expect title(tab) == "A Homemade Garden" and best(tab) == "Not tried yet"
  expect contents(tab) == "A garden with 2 weeds, 1 tulip and 0 hedges"
  expect target(tab) == "Aiming at 450 across, 300 out" and tab.value("Curve") == "0"
  expect tab.attribute("Toss", "aria-pressed") == "true" and tab.count(css(".toast")) == 0
  throw_and_skip(tab)
  expect best(tab) == "Best 200, 0 bones"
  aim_by_hint(tab)
  expect target(tab) == "Aiming at 680 across, 340 out"
  throw_and_skip(tab)
  expect best(tab) == "Best 400, 3 bones"
  tab.reload()
  expect title(tab) == "A Homemade Garden" and best(tab) == "Best 400, 3 bones"
}

test "as in a wild garden, Share passes on your throw, and a wild garden comes next" {
  tab = open_game(small_link)
  throw_at(tab, 680, 340)
  link = shared_link(tab)
  expect link == "{small_link}&throw=680_200_0_toss"
  tab.click("Next garden")
  tab.reload()
  expect title(tab).starts_with("Wild Garden ")
  tab.visit(link)
  expect title(tab) == "A Homemade Garden" and target(tab) == "Aiming at 680 across, 340 out"
}

test "a layout has one record whatever its hint, and one that's 1 cm different has another" {
  tab = open_game(small_link)
  throw_at(tab, 680, 340)
  tab.visit(link_to(small_garden.reversed(), Throw { ..good_throw, style: :lob }))
  expect best(tab) == "Best 400, 3 bones"
  tab.click("Hint")
  expect tab.texts(css(".hint")) == ["Try a lob. Curve: straight."]
  tab.visit(link_to(small_garden[..2] + [tulip(401, 200)], good_throw))
  expect title(tab) == "A Homemade Garden" and best(tab) == "Not tried yet"
}
