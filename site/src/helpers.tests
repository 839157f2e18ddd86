import test_tabs { BrowserTab, TestColor, css, open_tab }
import ./paint/theater { origin, width }
import ./point { Point, at }

// Opens the page with few frames, so that time passes quickly.
pub fn open_nursery() -> BrowserTab {
  tab = open_tab("/")
  tab.set_frame_rate(4)
  tab
}

pub fn text_of(tab: BrowserTab, selector: Str) -> Text { tab.texts(css(selector)).join(" | ") }

fn pixel(tab: BrowserTab, x: F64, y: F64) -> Point {
  (at(x, y) + origin) * (tab.bounding_box(css("#scene")).width / width)
}

// These take a place on the stage, where the puppet stands at (0, 0).
pub fn point_at_stage(tab: BrowserTab, x: F64, y: F64) {
  place = pixel(tab, x, y)
  tab.point_at(css("#scene"), place.x, place.y)
}

pub fn color_on_stage(tab: BrowserTab, x: F64, y: F64) -> (Int, Int, Int) {
  place = pixel(tab, x, y)
  TestColor { r, g, b, .. } = tab.color_at(css("#scene"), place.x, place.y)
  (r, g, b)
}
