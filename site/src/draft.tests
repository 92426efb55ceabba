import random
import test_tabs { BrowserTab, css, open_tab }
import ./helpers {
  aim_by_hint, best, contents, curve_shown, empty_contents, is_locked, open_draft, open_game,
  outcome, point, press_lawn, saved_pieces, shared_link, small_contents, store_draft, target,
  throw_and_skip, throw_at, title, topiary_contents, verdict,
}
import ./rules/piece { Piece }
import ./rules/samples {
  bush, crossed_garden, crossed_throw, flipped_garden, hedge, one_sided_garden, one_sided_throw,
  small_code, small_garden, small_link, tulip, weed,
}
import ./rules/stick { Throw }

with test_tabs

test "the draft starts empty, has no hint and earns no record" {
  tab = open_game()
  tab.click("Make")
  expect contents(tab) == empty_contents and is_locked(tab) and not tab.is_visible("Hint")
  throw_and_skip(tab)
  expect verdict(tab) == "Fetched, but a bone takes a weed, and there are none." and is_locked(tab)
  expect tab.stored(:local, "records") is none
  tab.reload()
  expect title(tab) == "Your Garden"
}

test "Share unlocks at the end of a winning throw, and its link holds the latest one" {
  tab = open_draft()
  tab.click("Throw")
  tab.type("Replay time", "174")
  expect is_locked(tab)
  tab.click("Skip")
  expect outcome(tab) == ["5.8 s", "400", "3 of 3 bones"] and not is_locked(tab)
  expect tab.stored(:local, "records") is none and not tab.is_visible("Next garden")
  expect shared_link(tab) == small_link

  tab.click("Lob")
  throw_and_skip(tab)
  expect outcome(tab) == ["4.5 s", "400", "3 of 3 bones"]
  throw_at(tab, 200, 340)
  friend = open_tab(shared_link(tab), browser: "friend")
  friend.click("Hint")
  expect friend.texts(css(".hint")) == ["Try a lob. Curve: straight."]
  expect target(friend) == "Aiming at 450 across, 300 out"
}

test "the draft and its win outlast a reload, and the steps to undo don't" {
  tab = open_draft()
  throw_and_skip(tab)
  tab.click("Clear")
  expect contents(tab) == empty_contents and is_locked(tab)
  tab.click("Undo")
  tab.reload()
  tab.click("Garden 3, 0 bones")
  tab.click("Make")
  expect contents(tab) == small_contents and not is_locked(tab)
  expect tab.is_disabled("Undo") and tab.is_disabled("Redo")
}

test "a copy replaces the draft in one step, has to be won, and leaves its garden alone" {
  tab = open_draft()
  tab.click("Garden 5, 0 bones")
  tab.click("Edit a copy")
  expect contents(tab) == topiary_contents and is_locked(tab)
  tab.click("Undo")
  expect contents(tab) == small_contents
  tab.click("Redo")
  tab.visit("/?garden=draft&throw=712_138_-7_toss")
  throw_and_skip(tab)
  expect outcome(tab) == ["8.0 s", "700", "3 of 3 bones"] and not is_locked(tab)
  tab.click("Garden 5, 0 bones")
  expect contents(tab) == topiary_contents and best(tab) == "Not tried yet"
}

test "a copy of a homemade garden doesn't bring its hint, even to the draft that it came from" {
  tab = open_draft()
  throw_and_skip(tab)
  tab.visit(shared_link(tab))
  tab.click("Edit a copy")
  expect contents(tab) == small_contents and is_locked(tab)
  tab.click("Undo")
  expect not is_locked(tab)
}

test "opening a link, or being refused one, leaves the draft alone" {
  tab = open_draft([bush(200, 200)])
  for code in [small_code[..30], small_code] {
    tab.visit("/?homemade={code}")
    throw_at(tab, 680, 340)
    tab.click("Make")
    expect saved_pieces(tab) == [bush(200, 200)] and is_locked(tab)
    expect contents(tab) == "A garden with 0 weeds, 0 tulips and 1 hedge"
  }
}

// Flip, and its warning that a win was lost.

// The whole throw that's lined up, as the page says it.
fn lined_up(tab: BrowserTab) -> Text {
  style = tab.texts(css(".controls [aria-pressed=true]")).join("")
  "{style}, {curve_shown(tab)}. {target(tab)}"
}

fn shows_warning(tab: BrowserTab) -> Bool {
  tab.is_visible(
    "The chase goes differently this way round, and the mirrored hint doesn't earn three bones. Win it again to share it, or Undo."
  )
}

fn open_won_draft(pieces: [Piece], throw: Throw) -> BrowserTab {
  tab = open_draft(pieces, throw: throw)
  throw_and_skip(tab)
  expect not is_locked(tab)
  tab
}

const good = "Toss, Straight. Aiming at 680 across, 340 out"
const mirrored = "Toss, Straight. Aiming at 220 across, 340 out"
const flipped_link = "/?homemade=w310_200-w370_120-t500_200-3232305f3230305f305f746f7373"

test "Flip mirrors the draft and the throw, discards the replay, and keeps the win over a reload" {
  tab = open_draft()
  throw_and_skip(tab)
  tab.click(each("Edit", "Try"))
  tab.click("Flip")
  expect saved_pieces(tab) == flipped_garden and lined_up(tab) == mirrored and not is_locked(tab)
  tab.click("Try")
  expect tab.is_disabled("Replay") and not shows_warning(tab)
  tab.reload()
  expect not is_locked(tab) and shared_link(tab) == flipped_link
  expect tab.stored(:local, "records") is none
}

test "the flipped link is another garden, with its own record and no Flip" {
  tab = open_game(small_link)
  throw_at(tab, 680, 340)
  expect best(tab) == "Best 400, 3 bones"
  tab.visit(flipped_link)
  expect best(tab) == "Not tried yet"
  aim_by_hint(tab)
  tab.press("f")
  expect lined_up(tab) == mirrored and not tab.is_visible("Flip") and saved_pieces(tab) == []
  throw_and_skip(tab)
  expect outcome(tab) == ["5.8 s", "400", "3 of 3 bones"]
}

test "the hint becomes the mirror of the old hint, whatever is lined up" {
  tab = open_draft()
  tab.click("Lob")
  throw_and_skip(tab)
  tab.visit("/?garden=draft&throw=600_300_3_skim")
  tab.press_in("Curve", "f")
  expect lined_up(tab) == "Skim, 3 left. Aiming at 300 across, 240 out"
  friend = open_tab(shared_link(tab), browser: "friend")
  aim_by_hint(friend)
  expect lined_up(friend) == "Lob, Straight. Aiming at 220 across, 340 out"
  throw_and_skip(friend)
  expect outcome(friend) == ["4.5 s", "400", "3 of 3 bones"]
}

test "a flip is one step, and undoing or redoing it mirrors the throw again" {
  tab = open_draft()
  throw_and_skip(tab)
  link = shared_link(tab)
  for label in ["Flip", "Undo"] { tab.click(label) }
  expect lined_up(tab) == good and shared_link(tab) == link and tab.is_disabled("Undo")
  tab.click("Redo")
  expect lined_up(tab) == mirrored and shared_link(tab) == flipped_link
  tab.click("Flip")
  expect lined_up(tab) == good and shared_link(tab) == link
}

test "undoing any other edit leaves the throw alone, even one that mirrored the layout by hand" {
  tab = open_draft([weed(300, 200)])
  for label in ["Flip", "Move"] { tab.click(label) }
  point(tab, 600, 200)
  tab.pointer_down()
  point(tab, 300, 200)
  tab.pointer_up()
  for (label, across, throw) in [
    ("Undo", 600, mirrored),
    ("Undo", 300, good),
    ("Redo", 600, mirrored),
    ("Redo", 300, mirrored),
  ] {
    tab.click(label)
    expect saved_pieces(tab) == [weed(across, 200)] and lined_up(tab) == throw
  }
}

test "a flip in the middle of a winning throw leaves Share locked, until the mirror is thrown" {
  tab = open_draft(small_garden + [hedge(40, 484, 200, 300)])
  tab.click("Throw")
  tab.type("Replay time", "174")
  tab.click("Flip")
  expect saved_pieces(tab) == flipped_garden + [hedge(700, 300, 860, 484)]
  expect tab.is_disabled("Replay") and is_locked(tab) and not shows_warning(tab)
  throw_and_skip(tab)
  expect outcome(tab) == ["5.8 s", "400", "3 of 3 bones"] and not is_locked(tab)
}

test "a flipped copy of garden 5 is won by the mirrored curve, and changes no record" {
  tab = open_game("/?garden=5&throw=712_138_-7_toss")
  throw_and_skip(tab)
  records = tab.stored(:local, "records")
  tab.click("Edit a copy")
  tab.visit("/?garden=draft&throw=712_138_-7_toss")
  throw_and_skip(tab)
  tab.click("Flip")
  expect lined_up(tab) == "Toss, 7 right. Aiming at 188 across, 402 out" and not is_locked(tab)
  throw_and_skip(tab)
  expect outcome(tab) == ["8.0 s", "700", "3 of 3 bones"]
  tab.visit("/?garden=5&throw=712_138_-7_toss")
  throw_and_skip(tab)
  expect outcome(tab) == ["8.0 s", "700", "3 of 3 bones"]
  expect tab.stored(:local, "records") == records
}

test "in a layout that's its own mirror image, only the throw changes" {
  tab = open_draft([weed(450, 120), tulip(350, 200), tulip(550, 200)])
  tab.click("Try")
  throw_at(tab, 470, 300)
  link = shared_link(tab)
  tab.visit("/?garden=draft&throw=470_240_0_toss")
  tab.click("Flip")
  expect lined_up(tab) == "Toss, Straight. Aiming at 430 across, 300 out"
  expect shared_link(tab) == link and tab.is_disabled("Undo")
}

test "a flip that changes no piece keeps the replay, and the steps to undo and redo" {
  tab = open_draft([weed(450, 120)])
  for label in ["Clear", "Undo", "Throw", "Flip"] { tab.click(label) }
  expect lined_up(tab) == mirrored and not tab.is_disabled("Replay")
  for label in ["Redo", "Flip", "Undo"] { tab.click(label) }
  expect saved_pieces(tab) == [weed(450, 120)] and lined_up(tab) == good
}

test "if the mirrored hint falls short, the page says so and locks Share, until Undo" {
  tab = open_won_draft(one_sided_garden, one_sided_throw)
  link = shared_link(tab)
  tab.click("Flip")
  expect saved_pieces(tab) == [weed(417, 296), hedge(450, 200, 450, 400)]
  expect is_locked(tab) and shows_warning(tab)
  tab.click("Flip")
  expect saved_pieces(tab) == one_sided_garden and is_locked(tab)
  for label in ["Undo", "Undo"] { tab.click(label) }
  expect shared_link(tab) == link
}

test "a tab that slept through another's edit flips the newest draft" {
  tab = open_draft()
  tab.click("Flip")
  store_draft(tab, [bush(200, 200)], is_heard: false)
  tab.click("Flip")
  expect saved_pieces(tab) == [bush(700, 200)] and lined_up(tab) == good
  tab.click("Undo")
  expect saved_pieces(tab) == [bush(200, 200)] and lined_up(tab) == mirrored
  expect tab.is_disabled("Undo")
}

test "F acts once if it's held, and ends a drag of a piece or of the target" {
  (pieces, flipped) = each((small_garden, flipped_garden), ([], []))
  tab = open_draft(pieces)
  tab.click(each("Edit", "Try"))
  point(tab, 680, 340)
  tab.pointer_down()
  tab.key_down("f")
  tab.key_repeat("f")
  point(tab, 700, 440)
  tab.pointer_up()
  expect saved_pieces(tab) == flipped and lined_up(tab) == mirrored
}

test "the warning that a flip lost the win goes on Undo, comes back on Redo, and goes on Clear" {
  tab = open_won_draft(crossed_garden, crossed_throw)
  for (label, locks, warns) in [
    ("Flip", true, true),
    ("Undo", false, false),
    ("Redo", true, true),
    ("Clear", true, false),
  ] {
    tab.click(label)
    expect (label, is_locked(tab), shows_warning(tab)) == (label, locks, warns)
  }
}

// A plain model of a step. Its lob is its own mirror image, and wins only the first layout.
type Side = first | mirror | cleared
data Made { side: Side, is_won: Bool = false, flip_lost_win: Bool = false }

test "whatever is flipped, won, undone and redone, the warning shows just after such a flip" {
  set_time_limit(120s)
  tab = open_won_draft(one_sided_garden, one_sided_throw)
  var rng = random.new(each(1, 2)), warns = false, warnings = 0
  var model: List<Made> = [Made { side: :first, is_won: true }], now = 0
  for _ in 0..40 {
    labels = ["Flip", "Flip", "Undo", "Undo", "Undo", "Undo", "Redo", "Redo", "Throw", "Clear"]
    enabled = labels.filter(choice => not tab.is_disabled(choice))
    label = enabled[rng.below(enabled.size)]
    if label == "Throw" { throw_and_skip(tab) } else { tab.click(label) }
    made = copy model[now]
    match label {
      "Undo" => now -= 1
      "Redo" => now += 1
      "Throw" => model[now].is_won = made.side == :first
      _ if made.side == :cleared => {}
      else => {
        flipped: Side = if made.side == :first { :mirror } else { :first }
        now += 1
        model.truncate(now)
        model.push(Made {
          side: if label == "Flip" { flipped } else { :cleared },
          flip_lost_win: label == "Flip" and made.is_won,
        })
      }
    }

    if label != "Throw" { warns = label != "Undo" and model[now].flip_lost_win }
    expect shows_warning(tab) == warns
    expect is_locked(tab) == not model[now].is_won
    if warns { warnings += 1 }
  }

  expect warnings >= 3
}

test "the warning goes at a win, and Redo then brings back the win and not the warning" {
  tab = open_won_draft(one_sided_garden, one_sided_throw)
  tab.click("Flip")
  expect shows_warning(tab)
  throw_at(tab, 430, 300)
  expect not is_locked(tab) and not shows_warning(tab)
  for label in ["Undo", "Redo"] { tab.click(label) }
  expect not is_locked(tab) and not shows_warning(tab)
}

test "the warning stays through a refused edit, and goes at a real one, here or in another tab" {
  tab = open_won_draft(crossed_garden, crossed_throw)
  for label in ["Flip", "Edit"] { tab.click(label) }
  press_lawn(tab, 450, 10)
  expect shows_warning(tab)
  if each(true, false) { press_lawn(tab, 100, 440) } else { store_draft(tab, [bush(200, 200)]) }

  expect not shows_warning(tab)
}

test "the warning waits in the draft while you're in another garden, but not over a reload" {
  tab = open_won_draft(crossed_garden, crossed_throw)
  for label in ["Flip", "Garden 2, 0 bones"] { tab.click(label) }
  expect not shows_warning(tab)
  tab.click("Make")
  expect shows_warning(tab) and target(tab) == "Aiming at 450 across, 300 out"
  tab.reload()
  expect saved_pieces(tab)[0] == weed(433, 204) and is_locked(tab)
  expect not shows_warning(tab) and tab.is_disabled("Undo")
}
