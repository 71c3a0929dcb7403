// Pointing at the timeline. An `x` is in pixels from the show's start, with the timeline taken as
// unscrolled. So the same `x` is always the same place in the window, whatever has scrolled there.
import test_tabs { BrowserTab, css }

// `y` is how far down the timeline a row is pointed at.
pub table Row | y: F64 {
  ruler       | 12.0
  lane        | 125.0
}

// The timeline has this much room before the show's start.
const padding = 3.0

// The `x` of a time in the show that the tab has.
pub fn x_of(tab: BrowserTab, seconds: F64) -> F64 {
  tenths = tab.attribute("Playhead", "max")?.to_float() else panic("the ruler has no length")
  tab.bounding_box(css(".lanes")).width * seconds * 10.0 / tenths
}

pub fn point_on(tab: BrowserTab, row: Row, x: F64) {
  tab.point_at(css("#schedule"), padding + x, row.y)
}

pub fn point_at_time(tab: BrowserTab, seconds: F64) { point_on(tab, :lane, x_of(tab, seconds)) }

pub fn touch_on(tab: BrowserTab, row: Row, x: F64) {
  tab.finger_down(css("#schedule"), padding + x, row.y)
}

pub fn slide_on(tab: BrowserTab, row: Row, x: F64, up: F64 = 0.0) {
  tab.finger_move(css("#schedule"), padding + x, row.y - up)
}

// How far the timeline has been scrolled.
pub fn scrolled(tab: BrowserTab) -> F64 {
  tab.bounding_box(css("#schedule")).x + padding - tab.bounding_box(css(".lanes")).x
}
