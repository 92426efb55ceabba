import test_tabs { css }
import ../helpers { color_at, open_game }

with test_tabs

// The opening throw sends him up the line x = 450, with Dash's strand on the left. He's past
// y = 300 before the stick lands and Snuffle joins in.
test "the route has a strand for just the heads that pulled there" {
  tab = open_game()
  tab.click("Throw")
  tab.type("Replay time", "104")
  expect color_at(tab, 445.4, 450) == colors.of(:dash)
  expect color_at(tab, 450.5, 450) == colors.of(:hunch)
  expect color_at(tab, 455, 450) != colors.of(:snuffle)

  // On the way back Dash has the stick, and the dog faces the other way.
  tab.click("Skip")
  expect color_at(tab, 445.4, 450) == colors.of(:snuffle)
}

test "the route isn't drawn ahead of the dog" {
  tab = open_game()
  tab.click("Throw")
  tab.type("Replay time", "0")
  expect color_at(tab, 450, 150) == "clear" and color_at(tab, 445.4, 350) == "clear"
}
