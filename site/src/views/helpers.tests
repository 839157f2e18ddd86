// Pressing on the stage, and looking at it. Each place here is where something is drawn, with Pip
// standing at (0, 0). A grown-up's place is the same once Pip is grown, and until then it has to go
// through `for_newborn`.
import test_tabs { BrowserTab, TestColor, css, wait }
import ../life/helpers as lessons { newborn_size }
import ../paint/theater { origin, width }
import ../point { Point, at }
import ../senses { Part }

// Where a grown-up's place is on a newborn's stage.
pub fn for_newborn(x: F64, y: F64) -> Point { at(x, y) * newborn_size }

pub fn pixels_per_step(tab: BrowserTab) -> F64 { tab.bounding_box(css("#scene")).width / width }

fn pixel(tab: BrowserTab, place: Point) -> Point { (place + origin) * pixels_per_step(tab) }

pub fn point_at_stage(tab: BrowserTab, place: Point) {
  Point { x, y } = pixel(tab, place)
  tab.point_at(css("#scene"), x, y)
}

// Leaves the mouse's button down.
pub fn press_stage(tab: BrowserTab, place: Point) {
  point_at_stage(tab, place)
  tab.pointer_down()
}

pub fn click_stage(tab: BrowserTab, place: Point) {
  press_stage(tab, place)
  tab.pointer_up()
}

pub fn drag(tab: BrowserTab, from: Point, to: Point) {
  press_stage(tab, from)
  point_at_stage(tab, to)
  tab.pointer_up()
}

// Leaves the finger down.
pub fn touch_stage(tab: BrowserTab, place: Point) {
  Point { x, y } = pixel(tab, place)
  tab.finger_down(css("#scene"), x, y)
}

pub fn tap_stage(tab: BrowserTab, place: Point) {
  touch_stage(tab, place)
  tab.finger_up()
}

pub fn stage_top(tab: BrowserTab) -> F64 { tab.bounding_box(css("#scene")).y }

// Leaves the finger down, and says how far the page has scrolled.
pub fn begin_swipe(tab: BrowserTab, from: Point, to: Point) -> ignorable F64 {
  touch_stage(tab, from)
  (top, end) = (stage_top(tab), pixel(tab, to))
  tab.finger_move(css("#scene"), end.x, end.y)
  top - stage_top(tab)
}

// Lifts the finger, and says how far the page has scrolled.
pub fn swipe(tab: BrowserTab, from: Point, to: Point) -> ignorable F64 {
  scrolled = begin_swipe(tab, from, to)
  tab.finger_up()
  scrolled
}

pub fn color_on_stage(tab: BrowserTab, place: Point) -> (Int, Int, Int) {
  Point { x, y } = pixel(tab, place)
  TestColor { r, g, b, .. } = tab.color_at(css("#scene"), x, y)
  (r, g, b)
}

// The stage shows a change only at its next frame.
pub fn wait_for_frame() { wait(300ms) }

pub fn shows_star_at(tab: BrowserTab, place: Point) -> Bool {
  wait_for_frame()
  color_on_stage(tab, place + at(0.0, -9.0)) == (255, 216, 77)
}

table mark_color(part: Part) -> (Int, Int, Int) {
  :hand       => (255, 212, 121)
  :nose       => (255, 159, 178)
  :front_foot => (134, 227, 195)
  :back_foot  => (157, 188, 255)
}

pub fn shows_mark_at(tab: BrowserTab, part: Part, place: Point) -> Bool {
  wait_for_frame()
  color_on_stage(tab, place + at(9.0, 0.0)) == mark_color(part)
}

pub fn is_shaded(tab: BrowserTab, place: Point) -> Bool {
  Point { x, y } = pixel(tab, place)
  tab.count(css(".range")) == 1 and tab.color_at(css(".range"), x, y).r > 0
}
