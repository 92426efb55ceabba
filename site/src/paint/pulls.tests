import test_tabs
import ../helpers { color_at, colors_down, open_game, throw_and_skip }

with test_tabs

// The opening throw sends him straight out at 450 across, with Dash's strand on the left. He's past
// 240 out before the stick lands and Snuffle joins in.
test "the route has a strand for just the heads that pulled there" {
  tab = open_game()
  tab.click("Throw")
  tab.type("Replay time", "104")
  expect color_at(tab, 445.4, 90) == colors.of(:dash)
  expect color_at(tab, 450.5, 90) == colors.of(:hunch)
  expect color_at(tab, 455, 90) != colors.of(:snuffle)

  // On the way back Dash has the stick, and the dog faces the other way.
  tab.click("Skip")
  expect color_at(tab, 445.4, 90) == colors.of(:snuffle)
}

test "the route isn't drawn ahead of the dog" {
  tab = open_game()
  tab.click("Throw")
  tab.type("Replay time", "0")
  expect color_at(tab, 450, 390) == "clear" and color_at(tab, 445.4, 190) == "clear"
}

// From the porch, the sixth garden's left hedge ends at (357, 210), so its shadow's edge passes
// close to (250, 460).
test "the shade covers what a hedge hides from the dog, and moves with him" {
  tab = open_game("/?garden=6&throw=450_100_0_lob")
  expect color_at(tab, 235, 460) != "clear" and color_at(tab, 265, 460) == "clear"
  tab.click("Throw")
  tab.type("Replay time", "100")
  expect color_at(tab, 235, 460) == "clear" and color_at(tab, 100, 90) != "clear"
}

// Hunch's ring has a radius of 16 cm, and Snuffle's of 20.
test "while the stick is in the air, its landing is ringed for Hunch and not for Snuffle" {
  tab = open_game("/?throw=450_140_0_lob")
  tab.click("Throw")
  tab.type("Replay time", "80")
  expect color_at(tab, 466.5, 400) == colors.of(:hunch)
  expect color_at(tab, 470.5, 400) != colors.of(:snuffle)
}

// The fifth garden has a bush straight ahead, which hides the landing from Hunch.
test "a head that can't see has no strand" {
  tab = open_game("/?garden=5&throw=450_240_0_lob")
  throw_and_skip(tab)
  expect color_at(tab, 445.4, 30) == colors.of(:dash)
  expect color_at(tab, 450.5, 30) != colors.of(:hunch)
}

// Hunch's head is 36 cm in front of the porch, and his arrow starts 19 cm beyond that.
test "a head's arrow points the way that it pulls, and goes when it can't see" {
  tab = open_game()
  expect color_at(tab, 450, 68) == colors.of(:hunch)
  tab.click("Garden 5, 0 bones")
  expect color_at(tab, 450, 73) != colors.of(:hunch)
}

test "the sixth garden's second hedge has its shade too, and the gate has none" {
  tab = open_game("/?garden=6&throw=100_500_0_lob")
  expect color_at(tab, 820, 380) != "clear" and color_at(tab, 480, 380) == "clear"
}

// Hunch's question mark is 24 cm in front of his head, in a bubble that's wider than his arrow.
test "a head that can't see has a question mark, and no line to its cue" {
  (garden, is_hidden) = each((1, false), (5, true))
  tab = open_game("/?garden={garden}&throw=450_240_0_lob")
  tab.click("Throw")
  tab.type("Replay time", "1")
  expect (color_at(tab, 443, 56) == colors.of(:hunch)) == is_hidden
  expect colors_down(tab, 450, 210, 10).has(colors.of(:hunch)) == not is_hidden
}
