import test_tabs { BrowserTab, css }
import ../helpers { open_game, window_sizes }

with test_tabs

test "on a small phone, the help opens at its beginning" {
  tab = open_game()
  tab.resize(360, 640)
  tab.click("How to play")
  expect tab.bounding_box(css("dialog h2")).y >= tab.bounding_box(css("dialog")).y
}

fn is_in_view(tab: BrowserTab, target: Str) -> Bool {
  (part, sheet) = (tab.bounding_box(target), tab.bounding_box(css("dialog")))
  sheet.y <= part.y and part.y + part.height <= sheet.y + sheet.height
}

test "in any window the help opens at its title, and Tab goes down to the way out" {
  set_time_limit(120s)
  tab = open_game()
  var misfits = List<(Int, Int)>()
  for (width, height) in window_sizes {
    tab.resize(width, height)
    tab.press("?")
    shows_title = is_in_view(tab, css("dialog h2"))
    for _ in 0..3 {
      if not tab.is_focused("Back to the garden") { tab.press("tab") }
    }

    shows_exit = tab.is_focused("Back to the garden") and is_in_view(tab, "Back to the garden")
    if not (shows_title and shows_exit) { misfits.push((width, height)) }
    tab.press("escape")
  }

  expect misfits == []
}

test "the help on making a garden is unfolded in the draft, and has its keys" {
  tab = open_game("/?garden=draft")
  tab.click("How to play")
  expect tab.has_text(css("details[open]"), "There's room for 8 hedges, 12 weeds and 40 tulips")
  expect tab.has_text(css("details[open]"), "Edit or try")
  expect tab.has_text(css("details[open]"), "Flip mirrors the draft and your throw")
  expect tab.texts(css("details[open] dl > *")).any(text => text.starts_with("Flip"))
}

test "the help says when the stick is stuck in a hedge" {
  tab = open_game()
  tab.click("How to play")
  expect tab.has_text(css("dialog"), "can lodge between hedges, or between a hedge and the fence")
  expect tab.has_text(css("dialog"), "has stopped less than 17 cm from a hedge's middle line")
}
