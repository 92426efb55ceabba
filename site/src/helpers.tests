// Steps that the page's tests share. A place is (across, out) in centimeters, as the page says it.
// A link's throw is spelled as the rules have it, so "680_200_0_toss" aims at (680, 340).
import json
import test_tabs { BrowserTab, css, open_blank_tab, open_tab, wait }
import ./rules/link { write_throw }
import ./rules/piece { Piece }
import ./rules/samples { good_throw, small_garden }
import ./rules/spelling { parse_pieces, write_hint, write_pieces }
import ./rules/stick { Throw }

pub const lawn = "#garden"

// What `contents` says of three gardens.
pub const empty_contents = "A garden with 0 weeds, 0 tulips and 0 hedges"
pub const small_contents = "A garden with 2 weeds, 1 tulip and 0 hedges"
pub const topiary_contents = "A garden with 5 weeds, 17 tulips and 4 hedges"

// Phones held either way, tablets and laptops, with a width on each side of the styles'
// breakpoints.
pub const window_sizes: List<(Int, Int)> = [
  (320, 480), (360, 640), (390, 844), (568, 320), (667, 375), (740, 360), (768, 1024), (832, 400),
  (844, 340), (1056, 700), (1058, 600), (1366, 660), (1920, 1080),
]

// Opening the page, and what the browser has saved.

// Opens the page with few frames a second, so that a whole chase is quick to test.
pub fn open_game(address: Str = "/") -> BrowserTab {
  tab = open_tab(address)
  tab.set_frame_rate(5)
  tab
}

// A homemade link, which may be one that the page refuses.
pub fn link_to(pieces: [Piece], hint: Throw) -> Text {
  "/?homemade={write_pieces(pieces)}{write_hint(hint)}"
}

pub fn open_touch_screen(address: Str, size: (Int, Int)? = none) -> BrowserTab {
  tab = open_blank_tab()
  tab.add_touch_screen()
  if size is some((width, height)) { tab.resize(width, height) }
  tab.visit(address)
  tab
}

// Opens the draft, in a browser that has saved those pieces, with a throw lined up.
pub fn open_draft(pieces: [Piece] = small_garden, throw: Throw = good_throw) -> BrowserTab {
  tab = open_game()
  store_draft(tab, pieces)
  tab.visit("/?garden=draft&throw={write_throw(throw)}")
  tab
}

// Saves a draft as another tab would. It's won if it has a hint.
pub fn store_draft(tab: BrowserTab, pieces: [Piece], hint: Throw? = none, is_heard: Bool = true) {
  code = write_pieces(pieces) + (hint.map(write_hint) else "")
  tab.store(:local, "draft", json.quote(code), is_heard: is_heard)
}

// The draft's pieces as the browser has saved them.
pub fn saved_pieces(tab: BrowserTab) -> List<Piece> {
  code = json.decode<Text>(tab.stored(:local, "draft") else return [])
  (parse_pieces(code) else panic("the saved draft can't be read")).0
}

// Pointing at the garden.

// How many of the screen's pixels there are to a centimeter.
pub fn zoom(tab: BrowserTab) -> F64 { tab.bounding_box(css(lawn)).width / 900.0 }

// A place in the screen's pixels, from the canvas's top left corner.
fn on_screen(tab: BrowserTab, across: F64, out: F64) -> (F64, F64) {
  scale = zoom(tab)
  (across * scale, (540.0 - out) * scale)
}

pub fn point(tab: BrowserTab, across: F64, out: F64) {
  (x, y) = on_screen(tab, across, out)
  tab.point_at(css(lawn), x, y)
}

pub fn press_lawn(tab: BrowserTab, across: F64, out: F64) {
  point(tab, across, out)
  tab.pointer_down()
  tab.pointer_up()
}

pub fn put_finger(tab: BrowserTab, across: F64, out: F64, finger: Int = 1) {
  (x, y) = on_screen(tab, across, out)
  tab.finger_down(css(lawn), x, y, finger: finger)
}

pub fn slide_finger(tab: BrowserTab, across: F64, out: F64, finger: Int = 1) {
  (x, y) = on_screen(tab, across, out)
  tab.finger_move(css(lawn), x, y, finger: finger)
}

// Playing.

pub fn aim_by_hint(tab: BrowserTab) {
  tab.click("Hint")
  tab.click("Aim for me")
}

pub fn throw_and_skip(tab: BrowserTab) {
  tab.click("Throw")
  tab.click("Skip")
}

// Throws at a place, and skips to the end of the chase.
pub fn throw_at(tab: BrowserTab, across: F64, out: F64) {
  press_lawn(tab, across, out)
  throw_and_skip(tab)
}

// Presses Share, and gives the link's path and query.
pub fn shared_link(tab: BrowserTab) -> Text {
  tab.click("Share")
  (_, some(query)) = (tab.copied() else "").cut('?') else panic("no link was copied")
  "/?{query}"
}

// Reading the page back.

pub fn title(tab: BrowserTab) -> Text { tab.texts(css(".brief h2")).join("") }
pub fn contents(tab: BrowserTab) -> Text { tab.name_of(css(lawn)) }
pub fn best(tab: BrowserTab) -> Text { tab.texts(css(".best")).join("") }
pub fn verdict(tab: BrowserTab) -> Text { tab.texts(css(".verdict p")).join("") }
pub fn curve_shown(tab: BrowserTab) -> Text { tab.texts(css(".curve span")).join("") }
pub fn time_shown(tab: BrowserTab) -> Text { tab.texts(css(".clock")).join("") }

// Where the page tells a screen reader that the target is.
pub fn target(tab: BrowserTab) -> Text { tab.texts(css("#aim")).join("") }

// The replay's time, the score and the bones.
pub fn outcome(tab: BrowserTab) -> List<Text> {
  [time_shown(tab)] + tab.texts(css(".total b")) + [tab.name_of(css(".verdict .bones"))]
}

pub fn is_locked(tab: BrowserTab) -> Bool {
  says_why = tab.is_visible("Share is locked until you earn three bones in exactly this layout.")
  expect says_why == tab.is_disabled("Share")
  says_why
}

pub fn says_draft_unsaved(tab: BrowserTab) -> Bool {
  tab.screen().contains("Your draft couldn't be saved")
}

// The canvas's color at a place, once it has been drawn again, as in "#ff8000".
pub fn color_at(tab: BrowserTab, across: F64, out: F64) -> Text {
  wait(250ms)
  drawn_color(tab, across, out)
}

// The colors at every other centimeter of a stretch that runs down the canvas from a place.
pub fn colors_down(tab: BrowserTab, across: F64, out: F64, count: Size) -> List<Text> {
  wait(250ms)
  List.filled_by(count, index => drawn_color(tab, across, out - 2.0 * F64(index)))
}

fn drawn_color(tab: BrowserTab, across: F64, out: F64) -> Text {
  (x, y) = on_screen(tab, across, out)
  color = tab.color_at(css(lawn), x, y)
  if color.a == 0 { "clear" } else { "#{color.r.hex(2)}{color.g.hex(2)}{color.b.hex(2)}" }
}
