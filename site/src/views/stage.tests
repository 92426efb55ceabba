import test_tabs { css, open_tab, wait }
import ../helpers {
  lawn, open_touch_screen, point, press_lawn, put_finger, slide_finger, target, window_sizes, zoom,
}

with test_tabs

test "a drag moves the target until it's let go" {
  tab = open_tab("/")
  point(tab, 200, 340)
  expect target(tab) == "Aiming at 450 across, 300 out"
  tab.pointer_down()
  point(tab, 300, 400)
  tab.pointer_up()
  point(tab, 600, 140)
  expect target(tab) == "Aiming at 300 across, 400 out"
}

test "a drag that leaves the garden stops at the fence" {
  tab = open_tab("/")
  point(tab, 200, 340)
  tab.pointer_down()
  point(tab, 1000, 560)
  expect target(tab) == "Aiming at 860 across, 484 out"
}

test "dragging the bend handle moves the Curve slider, and not the target" {
  tab = open_tab("/")
  point(tab, 450, 150)
  tab.pointer_down()
  point(tab, 378, 150)
  expect tab.value("Curve") == "-4" and tab.is_visible("4 left")
  expect target(tab) == "Aiming at 450 across, 300 out"
}

test "the right button doesn't aim" {
  tab = open_tab("/")
  tab.right_click(css(lawn))
  expect target(tab) == "Aiming at 450 across, 300 out"
}

test "a second finger is ignored, and a touch that's canceled puts the target back" {
  tab = open_touch_screen("/")
  put_finger(tab, 200, 340)
  put_finger(tab, 700, 240, finger: 2)
  slide_finger(tab, 750, 240, finger: 2)
  expect target(tab) == "Aiming at 200 across, 340 out"
  tab.cancel_touch()
  expect target(tab) == "Aiming at 450 across, 300 out"
}

// An event that's fired has the mouse's id, so to a finger it's another pointer, as a palm would
// be.
test "a palm that the browser rejects doesn't undo the finger's drag" {
  tab = open_tab("/")
  put_finger(tab, 200, 340)
  tab.fire_event(css(lawn), "pointercancel")
  expect target(tab) == "Aiming at 200 across, 340 out"
}

test "nothing that another pointer does moves, ends or undoes a drag" {
  set_time_limit(120s)
  event = each("pointerdown", "pointermove", "pointerup", "pointercancel")
  tab = open_tab("/")
  put_finger(tab, 200, 340)
  tab.fire_event(css(lawn), event)
  expect target(tab) == "Aiming at 200 across, 340 out"
  slide_finger(tab, 300, 400)
  expect target(tab) == "Aiming at 300 across, 400 out"
}

test "the arrow keys nudge the target, and less with Shift" {
  tab = open_tab("/")
  tab.press_in(css(lawn), "right")
  tab.press_in(css(lawn), "shift+up")
  expect target(tab) == "Aiming at 460 across, 302 out"
}

test "on a phone, a press 20 pixels from the bend handle still picks it up" {
  tab = open_tab("/")
  tab.resize(360, 740)
  press_lawn(tab, 450.0 + 20.0 / zoom(tab), 150)
  expect target(tab) == "Aiming at 450 across, 300 out" and tab.value("Curve") == "3"
}

test "a garden that's as wide as a new canvas is still drawn in full" {
  tab = open_tab("/")
  tab.resize(316, 740)
  wait(100ms)
  expect tab.attribute(css(lawn), "width") == "300" and tab.attribute(css(lawn), "height") == "213"
}

// A finger on the garden aims, so only one that's off it can scroll.
test "a phone that's held sideways shows the whole garden, with room beside it to scroll by" {
  tab = open_tab("/")
  tab.resize(740, 360)
  shown = tab.bounding_box(css(lawn))
  expect shown.height <= 360.0 and shown.width <= 740.0 - 2.0 * 44.0
}

test "in any window the garden fits with a fingertip to spare, and is a fair size and true to shape" {
  set_time_limit(120s)
  tab = open_tab("/")
  var misfits = List<(Int, Int)>()
  for (across, down) in window_sizes {
    tab.resize(across, down)
    shown = tab.bounding_box(css(lawn))
    fits = shown.width <= F64(across) and shown.height <= F64(down) - 44.0
    is_fair_size = shown.width >= F64(across) * 0.55 or shown.height >= F64(down) * 0.55
    is_true = shown.height.is_near(shown.width * 640.0 / 900.0, 1)
    if not (fits and is_fair_size and is_true) { misfits.push((across, down)) }
  }

  expect misfits == []
}

test "an arrow with Ctrl or Alt is left to the browser" {
  tab = open_tab("/?garden=1&throw=680_200_0_toss")
  tab.focus(css(lawn))
  for key in ["ctrl+left", "alt+up"] { tab.press(key) }
  expect target(tab) == "Aiming at 680 across, 340 out"
  tab.press("shift+left")
  expect target(tab) == "Aiming at 678 across, 340 out"
}
