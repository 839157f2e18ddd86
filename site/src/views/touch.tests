// A finger on the stage: what scrolls the page, and what moves something.
import json
import test_tabs { BrowserTab, css, open_blank_tab, wait }
import ../body/skeleton { Skeleton, at_rest }
import ../helpers { color_on_stage, pixel, saved_life, text_of }
import ../life/helpers as lessons { with_stretch }
import ../life/life { Life }
import ../paint/strings { Bar }
import ../point { Point, at }
import ../senses { Cord, Part }

with test_tabs

// These are places on a newborn's stage.
const bare = at(-120.0, -250.0)

table Lure | control: Str     | place: Point {
  star     | "Star"           | at(132.0, -237.0)
  draft    | "Invent a trick" | at(114.0, -274.0)
  lesson   | "Teach Stretch"  | at(187.0, -237.0)
}

fn tip(part: Part) -> Point { Skeleton(at_rest, 0.76).tip(part) }
fn reel(cord: Cord) -> Point { Bar(Skeleton(at_rest, 0.76), [0.0; 8]).reel(cord) }

// Opens the page, paused, and taps one control.
fn on_a_phone(width: Int, height: Int, control: Str, life: Life = Life {}) -> BrowserTab {
  tab = open_blank_tab()
  tab.add_touch_screen()
  tab.resize(width, height)
  tab.store(:local, "marionette", json.encode(life))
  tab.set_frame_rate(4)
  tab.visit("/")
  for it in ["Pause", control] { tab.tap(it) }
  tab
}

fn stage_top(tab: BrowserTab) -> F64 { tab.bounding_box(css("#scene")).y }

// Says how far the page has scrolled. The finger goes by this many pixels.
fn swipe(tab: BrowserTab, from: Point, by: Point) -> F64 {
  start = pixel(tab, from.x, from.y)
  tab.finger_down(css("#scene"), start.x, start.y)
  top = stage_top(tab)
  if by != Point {} {
    tab.finger_move(css("#scene"), start.x + by.x, start.y + by.y)
  }

  scrolled = top - stage_top(tab)
  tab.finger_up()
  scrolled
}

fn tap(tab: BrowserTab, place: Point) { _ = swipe(tab, place, Point {}) }

// Whether the star, or else mark 1, is drawn at this place.
fn hangs_at(tab: BrowserTab, lure: Lure, place: Point) -> Bool {
  wait(300ms)
  if lure == :star {
    return color_on_stage(tab, place.x, place.y - 9.0) == (255, 216, 77)
  }

  color_on_stage(tab, place.x + 9.0, place.y) == (255, 212, 121)
}

test "on a phone held sideways, a swipe scrolls, a tap places, and a drag doesn't scroll" {
  set_time_limit(120s)
  lure = each(Lure.star, Lure.draft)
  tab = on_a_phone(667, 375, lure.control)
  tab.hover(css("#scene"))
  tab.scroll_by(css("#scene"), 0.0, stage_top(tab))
  expect stage_top(tab).abs() <= 1.0
  expect swipe(tab, bare, at(0.0, -100.0)) > 50.0
  expect hangs_at(tab, lure, lure.place)

  tap(tab, bare)
  expect hangs_at(tab, lure, bare)
  lower = bare + at(-60.0, 80.0)
  expect swipe(tab, bare, pixel(tab, lower.x, lower.y) - pixel(tab, bare.x, bare.y)) == 0.0
  expect hangs_at(tab, lure, lower) and saved_life(tab) == Life {}
}

test "with a toy out, a swipe from a limb or a reel only scrolls, and a tap steadies or ties" {
  set_time_limit(120s)
  tab = on_a_phone(390, 664, "Star")
  for place in [tip(:hand), reel(:green)] {
    // So that there's room above the reel to swipe.
    tab.scroll_by(css("#scene"), 0.0, -1000.0)
    expect swipe(tab, place, at(0.0, -150.0)) > 100.0
    expect saved_life(tab) == Life {}
  }

  tap(tab, tip(:hand))
  expect saved_life(tab).puppet.rig.is_steadied(:hand)
  tap(tab, reel(:green))
  expect saved_life(tab).puppet.rig.is_tied(:green)
}

// The last is too short for the browser to take it over.
test "whatever is out, a swipe from anything else changes nothing, whichever way it goes" {
  set_time_limit(120s)
  (lure, life) = (each(Lure.all), with_stretch([]))
  by = each(at(0.0, -60.0), at(60.0, 0.0), at(0.0, 13.0))
  tab = on_a_phone(390, 664, lure.control, life: life)
  before = tab.screen()
  for place in [bare, reel(:red), reel(:pink)] + Part.all.map(tip) {
    scrolled = swipe(tab, place, by)
    expect saved_life(tab) == life and tab.screen() == before and hangs_at(tab, lure, lure.place)
    if by.y < 0.0 { expect scrolled > 0.0 }
  }
}

test "whatever is out, a finger that wobbles still taps, and one that drags it doesn't scroll" {
  set_time_limit(120s)
  lure = each(Lure.all)
  tab = on_a_phone(390, 664, lure.control, life: with_stretch([]))
  _ = swipe(tab, tip(:hand), at(3.0, 3.0))
  if lure == :draft {
    expect text_of(tab, ".whereabouts") != "150 ahead, 360 up | 120 ahead, 84 up"
  } else {
    expect saved_life(tab).puppet.rig.is_steadied(:hand)
  }

  expect swipe(tab, if lure == :draft { at(91.0, -64.0) } else { lure.place }, at(0.0, -40.0))
    == 0.0
}
