import test_tabs { BrowserTab, css }
import ./helpers {
  color_at, contents, is_locked, lawn, open_draft, open_game, open_touch_screen, outcome, point,
  press_lawn, put_finger, saved_pieces, slide_finger, store_draft, target, throw_and_skip, throw_at,
}
import ./rules/samples { bush, fullest_garden, hedge, small_garden, tulip, weed }

with test_tabs

fn apply(tab: BrowserTab, tool: Str, across: F64, out: F64) {
  tab.click(tool)
  press_lawn(tab, across, out)
}

// This leaves the button down.
fn begin_drag(tab: BrowserTab, tool: Str, stops: [(F64, F64)]) {
  tab.click(tool)
  for index, (across, out) in stops {
    point(tab, across, out)
    if index == 0 { tab.pointer_down() }
  }
}

fn drag(tab: BrowserTab, tool: Str, stops: [(F64, F64)]) {
  begin_drag(tab, tool, stops)
  tab.pointer_up()
}

fn refusal_shown(tab: BrowserTab) -> Text { tab.texts(css(".advice b")).join("") }

test "the small garden is made and won, a tulip spoils it, and Undo unlocks Share again" {
  set_time_limit(120s)
  tab = open_game()
  tab.click("Make")
  apply(tab, "Tulip", 400, 200)
  apply(tab, "Weed", 590, 200)
  apply(tab, "Weed", 530, 120)
  expect saved_pieces(tab) == small_garden and is_locked(tab)
  tab.click("Try")
  throw_at(tab, 680, 340)
  expect outcome(tab) == ["5.8 s", "400", "3 of 3 bones"] and not is_locked(tab)

  for label in ["Edit", "Try"] { tab.click(label) }
  expect not tab.is_disabled("Replay")
  tab.click("Edit")
  apply(tab, "Tulip", 650, 290)
  tab.click("Try")
  expect tab.is_disabled("Replay") and is_locked(tab)
  expect target(tab) == "Aiming at 680 across, 340 out"
  throw_and_skip(tab)
  expect outcome(tab) == ["5.8 s", "250", "2 of 3 bones"] and is_locked(tab)
  tab.click("Undo")
  expect saved_pieces(tab) == small_garden and not is_locked(tab) and tab.is_disabled("Replay")
}

test "a refused edit names its limit, leaves nothing to undo, and doesn't lock Share" {
  set_time_limit(120s)
  tab = open_draft()
  throw_and_skip(tab)
  tab.click("Edit")
  apply(tab, "Hedge", 450, 59)
  expect refusal_shown(tab) == "Everything must be at least 60 cm from the porch."
  apply(tab, "Tulip", 419, 200)
  expect refusal_shown(tab) == "Plants must be at least 20 cm apart."
  drag(tab, "Hedge", [(350, 50), (550, 50)])
  expect refusal_shown(tab) == "Everything must be at least 60 cm from the porch."
  drag(tab, "Hedge", [(300, 210), (500, 210)])
  expect refusal_shown(tab) == "Plants must be at least 20 cm from a hedge's middle line."
  drag(tab, "Move", [(400, 200), (300, 200), (39, 200)])
  expect refusal_shown(tab) == "Everything must be from 40 to 860 across, and 0 to 484 out."
  drag(tab, "Move", [(400, 200), (300, 200), (400, 200)])
  expect saved_pieces(tab) == small_garden and tab.is_disabled("Undo") and not is_locked(tab)

  apply(tab, "Hedge", 450, 60)
  apply(tab, "Tulip", 420, 200)
  expect saved_pieces(tab) == small_garden + [tulip(420, 200), bush(450, 60)]
  expect refusal_shown(tab) == "" and is_locked(tab)
}

test "a full garden refuses one more of anything, but its pieces still move" {
  tab = open_draft(fullest_garden())
  for (tool, most) in [("Tulip", "40 tulips"), ("Weed", "12 weeds"), ("Hedge", "8 hedges")] {
    apply(tab, tool, 800, 100)
    expect refusal_shown(tab) == "A garden has at most {most}." and tab.is_disabled("Undo")
  }

  drag(tab, "Move", [(100, 100), (800, 100)])
  expect saved_pieces(tab).has(tulip(800, 100)) and saved_pieces(tab).size == 60
}

test "each drag is one step to undo and redo, even if it passes where it couldn't stop" {
  set_time_limit(120s)
  tab = open_draft([])
  drag(tab, "Hedge", [(100, 100), (200, 150), (300, 100)])
  drag(tab, "Move", [(200, 100), (450, 20), (250, 300)])
  drag(tab, "Stretch", [(150, 300), (100, 400)])
  drag(tab, "Stretch", [(350, 300), (101, 401)])
  apply(tab, "Remove", 100, 400)
  steps = [
    hedge(100, 100, 300, 100), hedge(150, 300, 350, 300), hedge(100, 400, 350, 300), bush(100, 400),
  ]
  expect saved_pieces(tab) == []
  for step in steps.reversed() {
    tab.click("Undo")
    expect saved_pieces(tab) == [step]
  }

  tab.click("Redo")
  expect saved_pieces(tab) == [steps[1]]
  apply(tab, "Weed", 700, 100)
  expect tab.is_disabled("Redo")
}

// With this curve he passes (523, 207) going out, and (585, 172) and (555, 134) coming home.
test "his whole route is drawn while editing, and follows a hedge as it's dragged" {
  (route, tab) = ("#35622f", open_draft([bush(100, 400)]))
  tab.type("Curve", "-6")
  expect color_at(tab, 523, 207) == route and color_at(tab, 585, 172) == route
  begin_drag(tab, "Move", [(100, 400), (610, 190)])
  expect color_at(tab, 555, 134) != route and saved_pieces(tab) == [bush(100, 400)]
  tab.pointer_up()
  tab.click("Undo")
  expect color_at(tab, 555, 134) == route
  tab.click("Try")
  expect color_at(tab, 555, 134) != route
}

test "a plant that's held is marked, though both of its ends are in one place" {
  tab = open_draft([])
  begin_drag(tab, "Tulip", [(200, 300)])
  expect color_at(tab, 187, 313) != "clear" and color_at(tab, 183, 317) == "clear"
  tab.pointer_up()
  expect color_at(tab, 187, 313) == "clear"
}

test "a finger edits on a phone, and a second one or a canceled touch changes nothing" {
  tab = open_touch_screen("/", size: (360, 740))
  for label in ["Make", "Hedge"] { tab.tap(label) }
  put_finger(tab, 200, 340)
  put_finger(tab, 700, 240, finger: 2)
  slide_finger(tab, 750, 240, finger: 2)
  tab.finger_up(finger: 2)
  slide_finger(tab, 400, 440)
  tab.finger_up()
  expect saved_pieces(tab) == [hedge(200, 340, 400, 440)]
  tab.tap("Remove")
  put_finger(tab, 200, 340)
  tab.cancel_touch()
  expect contents(tab) == "A garden with 0 weeds, 0 tulips and 1 hedge"
  expect tab.bounding_box("Remove").y + tab.bounding_box("Remove").height < 740.0
}

test "a drag is dropped if another tab changes the draft under it, heard or not" {
  tab = open_draft()
  begin_drag(tab, "Move", [(400, 200), (300, 200)])
  store_draft(tab, [weed(700, 100)], is_heard: each(true, false))
  tab.pointer_up()
  expect saved_pieces(tab) == [weed(700, 100)]
}

test "a throw in the middle of a drag drops it" {
  tab = open_draft()
  begin_drag(tab, "Move", [(400, 200), (300, 200)])
  tab.press("t")
  tab.pointer_up()
  expect tab.is_visible("Pause") and saved_pieces(tab) == small_garden
  tab.click("Edit")
  for key in ["r", "s"] { tab.press(key) }
  expect is_locked(tab) and color_at(tab, 403, 211) == "#ee3560"
}

fn press_keys(tab: BrowserTab, keys: Str) {
  for key in keys.split(' ') { tab.press(key) }
}

test "a garden can be made, changed, won and shared by keyboard alone" {
  set_time_limit(120s)
  tab = open_game()
  tab.press_in("Make", "enter")
  press_keys(tab, "tab tab tab")
  expect tab.is_focused(css(lawn))
  press_keys(tab, "w space u right right right right shift+right enter")
  expect saved_pieces(tab) == [weed(450, 240), tulip(491, 240)]
  expect tab.texts(css("#cursor")) == ["Pointing at 491 across, 240 out, by a tulip"]
  press_keys(tab, "m space right up space h right right right space up shift+up space")
  expect saved_pieces(tab) == [weed(450, 240), tulip(501, 250), hedge(531, 250, 531, 261)]
  press_keys(tab, "l space down shift+down space")
  expect saved_pieces(tab).has(bush(531, 250))
  press_keys(tab, "x space ctrl+z ctrl+z ctrl+shift+z ctrl+shift+z")
  expect saved_pieces(tab) == [weed(450, 240), tulip(501, 250)]
  press_keys(tab, "d space s")
  tab.press_in("Share", "enter")
  expect (tab.copied() else "").contains("?homemade=w450_240-t501_250-")
}

test "a piece that's held by the keys is put back by Escape, a new tool or leaving the garden" {
  tab = open_draft([weed(450, 240)])
  tab.focus(css(lawn))
  press_keys(tab, "m space up up up up")
  expect tab.is_visible("The arrows move it, Space puts it down, and Escape cancels.")
  press_keys(tab, each("escape", "m", "tab shift+tab", "d d") + " space")
  expect saved_pieces(tab) == [weed(450, 240)] and tab.is_disabled("Undo")
}

test "a held Space plants once, and the cross stops at the fence" {
  tab = open_draft([])
  point(tab, 45, 480)
  tab.focus(css(lawn))
  press_keys(tab, "left up")
  tab.key_down("space")
  tab.key_repeat("space")
  expect saved_pieces(tab) == [weed(40, 484)] and refusal_shown(tab) == ""
}

test "the draft's keys do nothing in any other garden" {
  tab = open_draft()
  for label in ["Clear", "Garden 2, 0 bones"] { tab.click(label) }
  press_keys(tab, "w d ctrl+z")
  expect saved_pieces(tab) == [] and not tab.is_visible("Weed")
}

test "switching to Try in the middle of an edit drops it, and doesn't aim" {
  tab = open_draft()
  begin_drag(tab, "Weed", [(200, 300)])
  tab.press("d")
  point(tab, 300, 300)
  tab.pointer_up()
  expect saved_pieces(tab) == small_garden and tab.is_disabled("Undo")
  expect target(tab) == "Aiming at 680 across, 340 out" and not tab.is_visible("Weed")
}

test "switching to Edit in the middle of aiming leaves the target there, and edits nothing" {
  tab = open_draft()
  begin_drag(tab, "Try", [(680, 340), (600, 300)])
  tab.press("d")
  point(tab, 300, 300)
  tab.pointer_up()
  expect target(tab) == "Aiming at 600 across, 300 out" and tab.is_visible("Weed")
  expect saved_pieces(tab) == small_garden
}
