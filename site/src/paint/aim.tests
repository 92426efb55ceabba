import test_tabs
import ../helpers {
  color_at, colors_down, open_game, press_lawn, throw_and_skip, throw_at, verdict,
}

with test_tabs

const white = "#ffffff"

test "the target and the bend handle are drawn where the throw has them" {
  tab = open_game("/?throw=450_140_5_lob")
  expect color_at(tab, 450, 400) == white and color_at(tab, 570, 208) == white
  press_lawn(tab, 150, 400)
  expect color_at(tab, 450, 400) != white and color_at(tab, 150, 400) == white
}

test "the last route stays on the lawn while the next throw is lined up" {
  tab = open_game("/?throw=100_500_0_lob")
  expect color_at(tab, 450, 240) == "clear"
  throw_at(tab, 450, 300)
  press_lawn(tab, 100, 40)
  expect color_at(tab, 450, 240) != "clear"
}

// A skim lands after 80 ticks, by when he has run 200 cm.
test "the paw prints stop where he'll be at the first bounce" {
  tab = open_game("/?throw=450_60_0_skim")
  expect colors_down(tab, 455, 195, 20).has("#35622f")
  expect not colors_down(tab, 455, 300, 20).has("#35622f")
}

test "the last route is only drawn as far as it was watched" {
  tab = open_game()
  tab.click("Throw")
  tab.type("Replay time", "40")
  press_lawn(tab, 100, 40)
  expect color_at(tab, 450, 80) != "clear" and color_at(tab, 450, 240) == "clear"
}

test "the eighth garden's opening throw is shown landing to the right of the hedge, and does" {
  tab = open_game("/?garden=8")
  expect color_at(tab, 480, 300) == "#7a5230"
  throw_and_skip(tab)
  expect color_at(tab, 475, 300) == "#8c6c45"
  expect verdict(tab) == "He never got to the stick."
}
