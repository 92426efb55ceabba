import random
import test_tabs { BrowserTab, css, role, wait }
import ./helpers {
  best, contents, empty_contents, is_locked, open_draft, open_game, press_lawn, saved_pieces,
  says_draft_unsaved, shared_link, small_contents, store_draft, throw_and_skip, throw_at,
  topiary_contents,
}
import ./rules/piece { Piece }
import ./rules/samples { bush, good_throw, small_garden, tulip, weed }

with test_tabs

fn says_replaced(tab: BrowserTab) -> Bool { tab.screen().contains("unsaved changes were replaced") }

// A tab that couldn't save its weed at (100, 440), though there's room again now.
fn open_with_unsaved_weed(pieces: [Piece]? = none) -> BrowserTab {
  tab = if pieces is some(before) { open_draft(before) } else { open_game("/?garden=draft") }
  tab.set_storage_full(true)
  press_lawn(tab, 100, 440)
  tab.set_storage_full(false)
  expect says_draft_unsaved(tab)
  tab
}

test "saving the draft never touches the records" {
  tab = open_draft()
  records = `{ "by_garden": {"2":{"score":600,"bones":3}} }`
  tab.store(:local, "records", records)
  throw_and_skip(tab)
  for label in ["Clear", "Undo", "Redo"] { tab.click(label) }
  expect tab.stored(:local, "records") == records
}

test "a saved draft that can't be read opens empty" {
  tab = open_game("/?garden=draft")
  for text in [`{"pieces":`, `7`, `"w530_"`, `"w450_10-"`] {
    tab.store(:local, "draft", text)
    tab.reload()
    expect contents(tab) == empty_contents and is_locked(tab)
  }
}

test "a draft that can't be saved says so, and editing, winning and sharing go on" {
  tab = open_game("/?garden=1")
  tab.set_storage_full(true)
  tab.click("Edit a copy")
  expect tab.has_text(role(:alert), "Your draft couldn't be saved")
  for label in ["Clear", "Undo", "Try"] { tab.click(label) }
  throw_at(tab, 680, 340)
  expect shared_link(tab).starts_with("/?homemade=w530_119-")
  tab.set_storage_full(false)
  for label in ["Clear", "Undo"] { tab.click(label) }
  expect not tab.has_text(css("body"), "couldn't be saved")
  tab.reload()
  expect contents(tab) == "A garden with 3 weeds, 17 tulips and 0 hedges" and not is_locked(tab)
}

test "another tab's edit ends this one's replay, and can't be undone from here" {
  set_time_limit(120s)
  first = open_draft()
  for label in ["Clear", "Undo", "Throw", "Pause"] { first.click(label) }
  second = open_game("/?garden=5")
  second.click("Edit a copy")
  expect contents(first) == topiary_contents
    and first.is_disabled("Redo")
    and first.is_disabled("Replay")
}

test "another tab's edit doesn't disturb a throw in any other garden" {
  tab = open_game("/?garden=1&throw=680_200_0_toss")
  tab.click("Throw")
  store_draft(tab, small_garden, hint: good_throw)
  tab.click("Skip")
  expect best(tab) == "Best 500, 3 bones"
}

test "another tab's win unlocks Share here, and silently ends this tab's replay and steps" {
  set_time_limit(120s)
  first = open_draft()
  first.click("Tulip")
  press_lawn(first, 100, 440)
  for label in ["Throw", "Pause"] { first.click(label) }
  expect is_locked(first) and not first.is_disabled("Undo")
  throw_and_skip(open_game("/?garden=draft&throw=680_200_0_toss"))
  expect contents(first) == "A garden with 2 weeds, 2 tulips and 0 hedges" and not is_locked(first)
  expect first.is_disabled("Replay") and first.is_disabled("Undo")
  expect first.count(css(".toast")) == 0 and not says_draft_unsaved(first)
}

test "a tab that slept through another's edit doesn't wipe it out with a win or an Undo" {
  tab = open_draft()
  for label in ["Clear", "Undo", "Clear", "Undo", "Throw"] { tab.click(label) }
  store_draft(tab, [bush(200, 200)], is_heard: false)
  tab.click(each("Skip", "Redo"))
  expect saved_pieces(tab) == [bush(200, 200)] and is_locked(tab)
}

test "a win that couldn't be saved is saved by a flip, with its mirrored hint" {
  tab = open_draft()
  tab.set_storage_full(true)
  throw_and_skip(tab)
  expect says_draft_unsaved(tab)
  tab.set_storage_full(false)
  tab.click("Flip")
  expect not says_draft_unsaved(tab)
  tab.reload()
  expect shared_link(tab) == "/?homemade=w310_200-w370_120-t500_200-3232305f3230305f305f746f7373"
}

test "a tab with unsaved changes follows another's save, and says that they were replaced" {
  set_time_limit(120s)
  first = open_with_unsaved_weed()
  second = open_game("/?garden=draft")
  second.click("Tulip")
  for across in [600.0, 650.0, 700.0] { press_lawn(second, across, 340) }
  expect contents(first) == "A garden with 0 weeds, 3 tulips and 0 hedges"
  expect first.is_disabled("Undo") and says_replaced(first) and not says_draft_unsaved(first)
  expect first.count(css(".toast")) == 1 and not says_replaced(second)

  press_lawn(first, 200, 440)
  expect saved_pieces(first) == [weed(200, 440), tulip(600, 340), tulip(650, 340), tulip(700, 340)]
  for tab in [first, second] {
    expect contents(tab) == "A garden with 1 weed, 3 tulips and 0 hedges"
    tab.reload()
    expect contents(tab) == "A garden with 1 weed, 3 tulips and 0 hedges"
  }
}

test "until another tab saves, unsaved changes are kept, and saved with the next edit" {
  first = open_with_unsaved_weed()
  throw_and_skip(open_game("/?garden=draft"))
  press_lawn(first, 200, 440)
  expect saved_pieces(first) == [weed(100, 440), weed(200, 440)]
  expect not says_replaced(first) and not says_draft_unsaved(first)
}

test "however two tabs edit and fill the storage, what's saved is only ever built on" {
  set_time_limit(120s)
  var rng = random.new(each(1, 2, 3))
  var kept = List<Piece>(), waiting: List<List<Piece>> = [[], []]
  tabs = [open_game("/?garden=draft"), open_game("/?garden=draft")]
  for tab in tabs { tab.click("Tulip") }
  for turn in 0..14 {
    (editing, is_full) = (rng.below(2), rng.chance(0.5))
    (tab, other) = (tabs[editing], tabs[1 - editing])
    tab.set_storage_full(is_full)
    press_lawn(tab, 100.0 + 50.0 * F64(turn), 340)
    waiting[editing].push(tulip(100 + 50 * turn, 340))
    expect says_replaced(other) == (not is_full and not waiting[1 - editing].is_empty())
    if says_replaced(other) { other.click("Dismiss") }
    if not is_full {
      kept.extend(waiting[editing])
      waiting = [[], []]
      expect other.is_disabled("Undo")
    }

    expect saved_pieces(tab) == kept and not says_replaced(tab) and not tab.is_disabled("Undo")
    for index, shown in tabs {
      tulips = (kept.size + waiting[index].size).with_noun("tulip")
      expect contents(shown) == "A garden with 0 weeds, {tulips} and 0 hedges"
      expect says_draft_unsaved(shown) == not waiting[index].is_empty()
    }
  }
}

test "a tab with unsaved changes that slept through another's save doesn't wipe it out" {
  tab = open_with_unsaved_weed()
  store_draft(tab, [bush(200, 200)], is_heard: false)
  (label, after) = each(("Undo", bush(200, 200)), ("Flip", bush(700, 200)))
  tab.click(label)
  expect saved_pieces(tab) == [after] and says_replaced(tab)
}

test "a tab that's in another garden is told too, and the message waits to be read" {
  tab = open_with_unsaved_weed()
  tab.click("Garden 2, 0 bones")
  store_draft(tab, small_garden, hint: good_throw)
  wait(20s)
  expect says_replaced(tab)
  tab.click("Make")
  expect contents(tab) == small_contents and not is_locked(tab)
}

test "nothing is said to be replaced if the changes were undone, or the other tab made them too" {
  tab = open_with_unsaved_weed()
  tab.set_storage_full(true)
  is_undone = each(true, false)
  if is_undone { tab.click("Undo") }
  expect says_draft_unsaved(tab) == not is_undone
  tab.set_storage_full(false)
  store_draft(tab, [weed(100, 440)])
  expect contents(tab) == "A garden with 1 weed, 0 tulips and 0 hedges" and tab.is_disabled("Undo")
  expect not says_replaced(tab) and not says_draft_unsaved(tab)
}

test "clearing the storage to make room doesn't cost a tab its unsaved changes" {
  tab = open_with_unsaved_weed([bush(200, 200)])
  tab.store(:local, "draft", none, is_heard: each(true, false))
  press_lawn(tab, 200, 440)
  expect saved_pieces(tab) == [weed(100, 440), weed(200, 440), bush(200, 200)]
  expect not says_replaced(tab)
}

test "an unsaved Clear has nothing left to save once the storage is cleared" {
  tab = open_with_unsaved_weed([bush(200, 200)])
  tab.set_storage_full(true)
  tab.click("Clear")
  expect says_draft_unsaved(tab)
  tab.store(:local, "draft", none)
  expect not says_draft_unsaved(tab) and not tab.is_disabled("Undo")
}
