import json
import random
import test_tabs { BrowserTab, css, role }
import ./helpers { aim_by_hint, best, open_game, throw_and_skip, throw_at, title }
import ./rules/samples { small_link }

with test_tabs

fn says_records_unsaved(tab: BrowserTab) -> Bool {
  tab.texts(role(:alert)).any(text => text.contains("Your changes couldn't be saved"))
}

fn enter_garden(tab: BrowserTab, stop: Int) { tab.click(css("nav button:nth-child({stop})")) }

fn best_in(tab: BrowserTab, stop: Int) -> Text {
  enter_garden(tab, stop)
  best(tab)
}

fn win_by_hint(tab: BrowserTab, stop: Int) {
  enter_garden(tab, stop)
  aim_by_hint(tab)
  throw_and_skip(tab)
}

// A tab that has won garden 1 with the storage full, and dismissed the notice.
fn open_with_unsaved_win() -> BrowserTab {
  tab = open_game("/?garden=1&throw=680_200_0_toss")
  tab.set_storage_full(true)
  throw_and_skip(tab)
  expect says_records_unsaved(tab)
  tab.click("Dismiss")
  expect not says_records_unsaved(tab)
  tab
}

test "the best throw is kept through a worse one and a reload" {
  tab = open_game()
  expect best(tab) == "Not tried yet"
  throw_at(tab, 680, 340)
  throw_at(tab, 780, 155)
  tab.reload()
  expect tab.is_visible("Garden 1, 3 bones") and title(tab) == "A Difference of Opinion"
  tab.click("Garden 1, 3 bones")
  expect best(tab) == "Best 500, 3 bones"
}

test "two tabs keep each other's records" {
  set_time_limit(120s)
  (first, second) = (open_game(), open_game())
  second.click("Garden 2, 0 bones")
  throw_at(first, 680, 340)
  second.type("Curve", "8")
  throw_at(second, 400, 350)
  expect first.is_visible("Garden 1, 3 bones") and first.is_visible("Garden 2, 3 bones")
}

test "a tab that slept through another's win doesn't wipe it out" {
  tab = open_game("/?garden=1&throw=680_200_0_toss")
  tab.store(:local, "records", `{"by_garden":{"2":{"score":600,"bones":3}}}`, is_heard: false)
  throw_and_skip(tab)
  tab.reload()
  expect tab.is_visible("Garden 1, 3 bones") and tab.is_visible("Garden 2, 3 bones")
}

test "a win that can't be saved says so, and is saved with the next throw" {
  tab = open_game("/?garden=1&throw=680_200_0_toss")
  tab.set_storage_full(true)
  throw_and_skip(tab)
  expect tab.has_text(role(:alert), "couldn't be saved") and best(tab) == "Best 500, 3 bones"
  tab.set_storage_full(false)
  throw_at(tab, 780, 155)
  tab.reload()
  expect best(tab) == "Best 500, 3 bones"
}

// These were saved when the opening throw in garden 8 scored 200, and wild-5 was another garden.
test "a record is kept though its throw or its garden now plays differently" {
  tab = open_game()
  old_records = `{"by_garden":{"8":{"score":200,"bones":0},"wild-5":{"score":700,"bones":3}}}`
  tab.store(:local, "records", old_records)
  for (garden, record) in [("8", "Best 200, 0 bones"), ("wild-5", "Best 700, 3 bones")] {
    tab.visit("/?garden={garden}")
    expect best(tab) == record
    throw_and_skip(tab)
    expect best(tab) == record
  }
}

test "records that can't be read are treated as none" {
  tab = open_game()
  tab.store(:local, "records", `{"by_garden":{"1":{"score":5,"bones":7}}}`)
  tab.reload()
  expect best(tab) == "Not tried yet" and title(tab) == "First Fetch"
}

test "with room again, the next throw saves all of a tab's records beside another tab's" {
  set_time_limit(120s)
  first = open_with_unsaved_win()
  first.set_storage_full(false)
  throw_and_skip(open_game("/?garden=2&throw=400_190_8_toss"))
  win_by_hint(first, 3)
  expect not says_records_unsaved(first)
  first.reload()
  expect [1, 2, 3].map(stop => best_in(first, stop))
    == ["Best 500, 3 bones", "Best 600, 3 bones", "Best 600, 3 bones"]
}

test "a second record that can't be saved brings back the notice" {
  tab = open_with_unsaved_win()
  win_by_hint(tab, 3)
  expect says_records_unsaved(tab)
}

test "a tab with an unsaved record takes another tab's better one" {
  set_time_limit(120s)
  first = open_game("/?garden=1")
  first.set_storage_full(true)
  throw_and_skip(first)
  expect best(first) == "Best 200, 0 bones"
  first.set_storage_full(false)
  second = open_game("/?garden=1&throw=680_200_0_toss")
  throw_and_skip(second)
  throw_and_skip(first)
  for tab in [first, second] {
    expect best(tab) == "Best 500, 3 bones" and not says_records_unsaved(tab)
    tab.reload()
    expect best(tab) == "Best 500, 3 bones"
  }
}

// A plain model of the records is the list of every throw that's in them.
data Result { stop: Int, score: Int, bones: Int }

fn best_of(results: [Result], stop: Int) -> (Int, Int)? {
  there = results.filter(result => result.stop == stop)
  (try there.map(result => result.score).max(), try there.map(result => result.bones).max())
}

fn bests_of(results: [Result]) -> List<(Int, Int)?> {
  List.filled_by(9, index => best_of(results, index + 1))
}

fn saved_bests(tab: BrowserTab) -> List<(Int, Int)?> {
  decoded = json.decode<Records>(tab.stored(:local, "records") else "\{}")
  List.filled_by(9, index => {
    decoded.by_garden.get("{index + 1}").map(found => (found.score, Int(found.bones)))
  })
}

// Makes the hint's throw or the one that's lined up, and reads what it earned.
fn play(tab: BrowserTab, stop: Int, takes_hint: Bool) -> Result {
  enter_garden(tab, stop)
  for label in ["Hint", "Aim for me"] {
    if takes_hint and tab.is_visible(label) { tab.click(label) }
  }

  throw_and_skip(tab)
  score = tab.texts(css(".total b"))[0].replace("−", "-").to_int() else panic("not a score")
  Result { stop, score, bones: tab.count(css(".verdict .earned")) }
}

test "however two tabs throw, reload and fill the storage, no record is lost unannounced" {
  set_time_limit(120s)
  var rng = random.new(each(1, 2, 3))
  var kept = List<Result>(), waiting: List<List<Result>> = [[], []]
  tabs = [open_game(), open_game()]
  for _ in 0..14 {
    (which, stop) = (rng.below(2), rng.between(1, 6))
    tab = tabs[which]
    is_full = rng.chance(0.5)
    tab.set_storage_full(is_full)
    if says_records_unsaved(tab) and rng.chance(0.5) { tab.click("Dismiss") }
    if rng.chance(0.1) {
      tab.reload()
      waiting[which].clear()
    }

    waiting[which].push(play(tab, stop, rng.chance(0.5)))
    if not is_full { kept.append(replace(edit waiting[which], [])) }
    expect saved_bests(tab) == bests_of(kept)
    expect says_records_unsaved(tab) == (bests_of(kept + waiting[which]) != bests_of(kept))
    for index, shown in tabs {
      for garden, record in bests_of(kept + waiting[index]) {
        bones = record.map(found => found.1) else 0
        expect shown.count(css("nav button:nth-child({garden + 1}) .earned")) == bones
      }
    }
  }
}

test "a throw in the draft saves the records that were waiting, and adds none" {
  tab = open_with_unsaved_win()
  tab.set_storage_full(false)
  tab.click("Make")
  throw_and_skip(tab)
  expect tab.stored(:local, "records") == `{"by_garden":{"1":{"score":500,"bones":3}}}`
}

test "a tab with an unsaved record that slept through another's win doesn't wipe it out" {
  tab = open_with_unsaved_win()
  tab.set_storage_full(false)
  tab.store(:local, "records", `{"by_garden":{"2":{"score":600,"bones":3}}}`, is_heard: false)
  throw_and_skip(tab)
  expect saved_bests(tab)[..2] == [(500, 3), (600, 3)]
}

test "records that can't be read are set aside before they're saved over" {
  tab = open_with_unsaved_win()
  tab.set_storage_full(false)
  tab.store(:local, "records", `{"by_garden":`, is_heard: each(true, false))
  throw_and_skip(tab)
  expect saved_bests(tab)[0] == (500, 3) and tab.stored(:local, "records.unread") == `{"by_garden":`
}

test "a win is saved again if the storage was cleared while the tab slept" {
  tab = open_game("/?garden=1&throw=680_200_0_toss")
  throw_and_skip(tab)
  tab.store(:local, "records", none, is_heard: false)
  throw_and_skip(tab)
  expect saved_bests(tab)[0] == (500, 3) and tab.stored_keys(:local) == ["records"]
}

test "a homemade garden's unsaved record and its notice last until a throw in another garden" {
  tab = open_game()
  tab.set_storage_full(true)
  tab.visit(small_link)
  throw_at(tab, 680, 340)
  expect best(tab) == "Best 400, 3 bones" and says_records_unsaved(tab)
  tab.set_storage_full(false)
  enter_garden(tab, 1)
  expect says_records_unsaved(tab)
  throw_and_skip(tab)
  expect not says_records_unsaved(tab)
  tab.reload()
  expect best(tab) == "Best 200, 0 bones"
  tab.visit(small_link)
  expect best(tab) == "Best 400, 3 bones"
}
