// Steps that the page's tests share. Places are in the garden's centimeters.
import test_tabs { BrowserTab, css }

pub const lawn = "#garden"

// How many of the screen's pixels there are to a centimeter.
pub fn zoom(tab: BrowserTab) -> F64 { tab.bounding_box(css(lawn)).width / 900.0 }

pub fn point(tab: BrowserTab, x: F64, y: F64) {
  tab.point_at(css(lawn), x * zoom(tab), y * zoom(tab))
}

pub fn press_lawn(tab: BrowserTab, x: F64, y: F64) {
  point(tab, x, y)
  tab.pointer_down()
  tab.pointer_up()
}

// Where the page tells a screen reader that the target is.
pub fn target(tab: BrowserTab) -> Text { tab.texts(css("#aim")).join("") }
