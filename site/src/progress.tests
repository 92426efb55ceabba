import test_tabs { BrowserTab, css, role }
import ./helpers { best, open_game, throw_and_skip }

with test_tabs

fn says_unsaved(tab: BrowserTab) -> Bool {
  tab.texts(role(:alert)).any(text => text.contains("couldn't be saved"))
}

fn enter_garden(tab: BrowserTab, stop: Int) { tab.click(css("nav button:nth-child({stop})")) }

fn best_in(tab: BrowserTab, stop: Int) -> Text {
  enter_garden(tab, stop)
  best(tab)
}

fn win_by_hint(tab: BrowserTab, stop: Int) {
  enter_garden(tab, stop)
  for label in ["Hint", "Aim for me", "Throw", "Skip"] { tab.click(label) }
}

// A tab that has won garden 1 with the storage full, and dismissed the notice.
fn open_with_unsaved_win() -> BrowserTab {
  tab = open_game("/?garden=1&throw=680_200_0_toss")
  tab.set_storage_full(true)
  throw_and_skip(tab)
  expect says_unsaved(tab)
  tab.click("Dismiss")
  expect not says_unsaved(tab)
  tab
}

test "with room again, the next throw saves all of a tab's records beside another tab's" {
  set_time_limit(120s)
  first = open_with_unsaved_win()
  first.set_storage_full(false)
  throw_and_skip(open_game("/?garden=2&throw=400_190_8_toss"))
  win_by_hint(first, 3)
  expect not says_unsaved(first)
  first.reload()
  expect [1, 2, 3].map(stop => best_in(first, stop))
    == ["Best 500, 3 bones", "Best 600, 3 bones", "Best 600, 3 bones"]
}

test "a second record that can't be saved brings back the notice" {
  tab = open_with_unsaved_win()
  win_by_hint(tab, 3)
  expect says_unsaved(tab)
}

test "a tab with an unsaved record takes another tab's better one" {
  set_time_limit(120s)
  first = open_game("/?garden=1")
  first.set_storage_full(true)
  throw_and_skip(first)
  expect best(first) == "Best 200, 0 bones"
  first.set_storage_full(false)
  second = open_game("/?garden=1&throw=680_200_0_toss")
  throw_and_skip(second)
  throw_and_skip(first)
  for tab in [first, second] {
    expect best(tab) == "Best 500, 3 bones" and not says_unsaved(tab)
    tab.reload()
    expect best(tab) == "Best 500, 3 bones"
  }
}
