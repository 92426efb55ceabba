import test_tabs { css }
import ../helpers { open_game }

with test_tabs

test "on a small phone, the help opens at its beginning" {
  tab = open_game()
  tab.resize(360, 640)
  tab.click("How to play")
  expect tab.bounding_box(css("dialog h2")).y >= tab.bounding_box(css("dialog")).y
}
