import test_tabs
import ../helpers { color_at, colors_down, open_game, throw_and_skip }

with test_tabs

// The opening throw sends him up the line x = 450, with Dash's strand on the left. He's past
// y = 300 before the stick lands and Snuffle joins in.
test "the route has a strand for just the heads that pulled there" {
  tab = open_game()
  tab.click("Throw")
  tab.type("Replay time", "104")
  expect color_at(tab, 445.4, 450) == colors.of(:dash)
  expect color_at(tab, 450.5, 450) == colors.of(:hunch)
  expect color_at(tab, 455, 450) != colors.of(:snuffle)

  // On the way back Dash has the stick, and the dog faces the other way.
  tab.click("Skip")
  expect color_at(tab, 445.4, 450) == colors.of(:snuffle)
}

test "the route isn't drawn ahead of the dog" {
  tab = open_game()
  tab.click("Throw")
  tab.type("Replay time", "0")
  expect color_at(tab, 450, 150) == "clear" and color_at(tab, 445.4, 350) == "clear"
}

// From the porch, the sixth garden's left hedge ends at (357, 330), so its shadow's edge crosses
// y = 80 at about x = 250.
test "the shade covers what a hedge hides from the dog, and moves with him" {
  tab = open_game("/?garden=6&throw=450_100_0_lob")
  expect color_at(tab, 235, 80) != "clear" and color_at(tab, 265, 80) == "clear"
  tab.click("Throw")
  tab.type("Replay time", "100")
  expect color_at(tab, 235, 80) == "clear" and color_at(tab, 100, 450) != "clear"
}

// Hunch's ring has a radius of 16 cm, and Snuffle's of 20.
test "while the stick is in the air, its landing is ringed for Hunch and not for Snuffle" {
  tab = open_game("/?throw=450_140_0_lob")
  tab.click("Throw")
  tab.type("Replay time", "80")
  expect color_at(tab, 466.5, 140) == colors.of(:hunch)
  expect color_at(tab, 470.5, 140) != colors.of(:snuffle)
}

// The fifth garden has a bush straight ahead, which hides the landing from Hunch.
test "a head that can't see has no strand" {
  tab = open_game("/?garden=5&throw=450_240_0_lob")
  throw_and_skip(tab)
  expect color_at(tab, 445.4, 510) == colors.of(:dash)
  expect color_at(tab, 450.5, 510) != colors.of(:hunch)
}

// Hunch's head is 36 cm in front of the porch, and his arrow starts 19 cm beyond that.
test "a head's arrow points the way that it pulls, and goes when it can't see" {
  tab = open_game()
  expect color_at(tab, 450, 472) == colors.of(:hunch)
  tab.click("Garden 5, 0 bones")
  expect color_at(tab, 450, 467) != colors.of(:hunch)
}

test "the sixth garden's second hedge has its shade too, and the gate has none" {
  tab = open_game("/?garden=6&throw=100_500_0_lob")
  expect color_at(tab, 820, 160) != "clear" and color_at(tab, 480, 160) == "clear"
}

// Hunch's question mark is 24 cm in front of his head, in a bubble that's wider than his arrow.
test "a head that can't see has a question mark, and no line to its cue" {
  (garden, is_hidden) = each((1, false), (5, true))
  tab = open_game("/?garden={garden}&throw=450_240_0_lob")
  tab.click("Throw")
  tab.type("Replay time", "1")
  expect (color_at(tab, 443, 484) == colors.of(:hunch)) == is_hidden
  expect colors_down(tab, 450, 330, 10).has(colors.of(:hunch)) == not is_hidden
}
