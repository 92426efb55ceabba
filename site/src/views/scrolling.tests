import test_tabs { BrowserTab, becomes_true, css, wait }
import ../helpers { best, curve_shown, open_touch_screen, outcome, throw_and_skip, time_shown }

with test_tabs

const winning_link = "/?garden=5&throw=712_138_-7_toss"
const curve = "#curve"
const lanes = ".scrubber"

fn open_phone(height: Int) -> BrowserTab {
  tab = open_touch_screen(winning_link, size: (390, height))
  tab.set_frame_rate(5)
  tab
}

fn scrolled(tab: BrowserTab) -> F64 { -tab.bounding_box(css("html")).y }
fn covered(tab: BrowserTab) -> Text? { tab.attribute(css(".dash .unseen"), "style") }

// A spot near a slider's right end, in pixels from its left one.
fn right_end(tab: BrowserTab, slider: Str) -> F64 {
  if slider == curve { 197.0 } else { tab.bounding_box(css(slider)).width - 1.0 }
}

fn swipe_up(tab: BrowserTab, slider: Str) {
  (x, before) = (right_end(tab, slider), scrolled(tab))
  tab.finger_down(css(slider), x, 12)
  tab.finger_move(css(slider), x, -188)
  tab.finger_up()
  expect scrolled(tab) > before
}

test "a swipe up from the Curve slider scrolls, and the winning throw still wins" {
  tab = open_phone(664)
  swipe_up(tab, curve)
  expect curve_shown(tab) == "7 left" and tab.value("Curve") == "-7"
  throw_and_skip(tab)
  expect outcome(tab) == ["8.0 s", "700", "3 of 3 bones"]
}

test "a swipe up from either slider lets the chase play on, with its lanes still covered" {
  set_time_limit(120s)
  tab = open_phone(844)
  tab.tap("Throw")
  expect becomes_true(1s, () => time_shown(tab) == "0.4 s")
  cover = covered(tab)
  swipe_up(tab, each(lanes, curve))
  expect time_shown(tab) == "0.4 s" and covered(tab) == cover and best(tab) == "Not tried yet"
  wait(1s)
  expect time_shown(tab) == "1.4 s" and tab.value("Replay time") == "84" and covered(tab) != cover
  wait(7s)
  expect outcome(tab) == ["8.0 s", "700", "3 of 3 bones"] and best(tab) == "Best 700, 3 bones"
}

test "a tap sets the curve, and so does a sideways drag as it goes" {
  tab = open_phone(664)
  tab.finger_down(css(curve), 197, 12)
  if each(true, false) {
    tab.finger_up()
    expect curve_shown(tab) == "9 right" and tab.value("Curve") == "9"
  } else {
    tab.finger_move(css(curve), tab.bounding_box(css(curve)).width / 2.0, 12)
    expect curve_shown(tab) == "Straight"
    tab.finger_up()
    expect curve_shown(tab) == "Straight" and tab.value("Curve") == "0"
  }
}

fn game_state(tab: BrowserTab) -> (Text, List<Text?>) {
  cover = if tab.count(css(".unseen")) > 0 { covered(tab) } else { none }
  (tab.screen(), [cover, tab.stored(:local, "records"), tab.stored(:local, "draft")])
}

// This finds the controls on the page, so it covers any that's added later.
test "a swipe from any control scrolls and changes nothing, aiming, playing, paused or editing" {
  set_time_limit(120s)
  labels: List<Text> = each([], ["Throw"], ["Throw", "Pause"], ["Edit a copy"])

  // These windows show every control, and still leave the score to scroll to.
  tab = open_phone(if labels.has("Edit a copy") { 960 } else { 800 })
  for label in labels { tab.tap(label) }
  before = game_state(tab)
  for index, box in tab.bounding_boxes(css(":is(main, .tools) :is(button, input, label, a)")) {
    (x, y) = (box.x + box.width * 0.8, box.y + box.height / 2.0)
    tab.finger_down(css("html"), x, y)

    // A thumb seldom goes straight, and may turn aside once the page is moving.
    tab.finger_move(css("html"), x - 10.0 * F64(index % 3), y - 28.0)
    tab.finger_move(css("html"), max(x - 150.0, 1.0), y - 28.0 + scrolled(tab))
    tab.finger_up()
    expect scrolled(tab) > 0.0 and game_state(tab) == before
    tab.scroll_by(css("h1"), 0, -100)
  }
}

// The chase is 8 seconds long, so each eighth of the lanes is a second.
test "a tap or a sideways drag on the lanes goes there and pauses, even after a swipe" {
  tab = open_phone(844)
  tab.tap("Throw")
  swipe_up(tab, lanes)
  second = tab.bounding_box(css(lanes)).width / 8.0
  tab.finger_down(css(lanes), 4.0 * second, 40)
  tab.finger_up()
  expect time_shown(tab) == "4.0 s" and tab.is_visible("Play")

  // Once it's a drag, it may wander up or down.
  tab.finger_down(css(lanes), 6.0 * second, 40)
  tab.finger_move(css(lanes), 2.0 * second, 45)
  expect time_shown(tab) == "2.0 s"
  before = scrolled(tab)
  tab.finger_move(css(lanes), 6.0 * second, -60)
  tab.finger_up()
  expect time_shown(tab) == "6.0 s" and scrolled(tab) == before
}

test "after a swipe, the mouse and the keys move a slider at once" {
  tab = open_phone(664)
  swipe_up(tab, curve)
  tab.press_in("Curve", "right")
  expect curve_shown(tab) == "6 left"
  tab.point_at(css(curve), 197, 12)
  tab.pointer_down()
  expect curve_shown(tab) == "9 right"
  tab.point_at(css(curve), -20, -50)
  expect curve_shown(tab) == "10 left"
}

test "a finger that lands on a slider during a scroll, or is interrupted, changes nothing" {
  tab = open_phone(664)
  tab.finger_down(css(".brief p"), 100, 30)
  tab.finger_move(css(".brief p"), 100, -70)
  tab.finger_down(css(curve), 197, 12, finger: 2)
  for finger in [2, 1] { tab.finger_up(finger: finger) }
  expect scrolled(tab) > 0.0 and curve_shown(tab) == "7 left" and tab.value("Curve") == "-7"
  tab.finger_down(css(curve), 197, 12)
  tab.cancel_touch()
  expect curve_shown(tab) == "7 left" and tab.value("Curve") == "-7"
}

test "a finger that rests on the lanes before it swipes doesn't hold up the chase" {
  tab = open_phone(844)
  tab.tap("Throw")
  x = right_end(tab, lanes)
  tab.finger_down(css(lanes), x, 40)
  wait(1s)
  tab.finger_move(css(lanes), x - 8.0, 40)
  tab.finger_move(css(lanes), x - 8.0, -160)
  wait(1s)
  tab.finger_up()
  expect scrolled(tab) > 0.0 and time_shown(tab) == "2.0 s" and tab.value("Replay time") == "120"
}
