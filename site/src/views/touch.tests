// A finger on the stage: what scrolls the page, and what moves something.
import test_tabs { BrowserTab, css }
import ../body/skeleton { Skeleton, at_rest }
import ../helpers { on_a_phone, saved_life, text_of }
import ../life/helpers as lessons { newborn_size, with_stretch }
import ../life/life { Life }
import ../paint/strings { Bar }
import ../point { Point, at }
import ../senses { Cord, Part }
import ./helpers as staging {
  pixels_per_step, shows_mark_at, shows_star_at, stage_top, swipe, tap_stage,
}

with test_tabs

// These are places on a newborn's stage.
const bare = at(-120.0, -250.0)

table Movable | control: Str     | place: Point {
  star        | "Star"           | at(132.0, -237.0)
  draft       | "Invent a trick" | at(114.0, -274.0)
  lesson      | "Teach Stretch"  | at(187.0, -237.0)
}

fn tip(part: Part) -> Point { Skeleton(at_rest, newborn_size).tip(part) }
fn reel(cord: Cord) -> Point { Bar(Skeleton(at_rest, newborn_size), [0.0; 8]).reel(cord) }

// A browser tells a tap from a swipe by pixels, and not by steps on the stage.
fn swipe_by(tab: BrowserTab, from: Point, pixels: Point) -> ignorable F64 {
  swipe(tab, from, from + pixels / pixels_per_step(tab))
}

// Mark 1 is the hand's, in both the draft and the lesson.
fn Movable.shows_at(self, tab: BrowserTab, place: Point) -> Bool {
  if self == :star { shows_star_at(tab, place) } else { shows_mark_at(tab, :hand, place) }
}

test "on a phone held sideways, a swipe scrolls, a tap places, and a drag doesn't scroll" {
  set_time_limit(120s)
  movable = each(Movable.star, Movable.draft)
  tab = on_a_phone(Life {}, [movable.control], width: 667, height: 375)
  tab.hover(css("#scene"))
  tab.scroll_by(css("#scene"), 0.0, stage_top(tab))
  expect stage_top(tab).abs() <= 1.0
  expect swipe_by(tab, bare, at(0.0, -100.0)) > 50.0
  expect movable.shows_at(tab, movable.place)

  tap_stage(tab, bare)
  expect movable.shows_at(tab, bare)
  lower = bare + at(-60.0, 80.0)
  expect swipe(tab, bare, lower) == 0.0
  expect movable.shows_at(tab, lower) and saved_life(tab) == Life {}
}

test "with a toy out, a swipe from a limb or a reel only scrolls, and a tap steadies or ties" {
  set_time_limit(120s)
  tab = on_a_phone(Life {}, ["Star"], width: 390, height: 664)
  for place in [tip(:hand), reel(:green)] {
    // So that there's room above the reel to swipe.
    tab.scroll_by(css("#scene"), 0.0, -1000.0)
    expect swipe_by(tab, place, at(0.0, -150.0)) > 100.0
    expect saved_life(tab) == Life {}
  }

  tap_stage(tab, tip(:hand))
  expect saved_life(tab).puppet.rig.is_steadied(:hand)
  tap_stage(tab, reel(:green))
  expect saved_life(tab).puppet.rig.is_tied(:green)
}

// The last is too short for the browser to take it over.
test "whatever is out, a swipe from anything else changes nothing, whichever way it goes" {
  set_time_limit(120s)
  (movable, life) = (each(Movable.all), with_stretch([]))
  by = each(at(0.0, -60.0), at(60.0, 0.0), at(0.0, 13.0))
  tab = on_a_phone(life, [movable.control], width: 390, height: 664)
  before = tab.screen()
  for place in [bare, reel(:red), reel(:pink)] + Part.all.map(tip) {
    scrolled = swipe_by(tab, place, by)
    expect saved_life(tab) == life
      and tab.screen() == before
      and movable.shows_at(tab, movable.place)
    if by.y < 0.0 { expect scrolled > 0.0 }
  }
}

test "whatever is out, a finger that wobbles still taps, and one that drags it doesn't scroll" {
  set_time_limit(120s)
  movable = each(Movable.all)
  tab = on_a_phone(with_stretch([]), [movable.control], width: 390, height: 664)
  swipe_by(tab, tip(:hand), at(3.0, 3.0))
  if movable == :draft {
    expect text_of(tab, ".whereabouts") != "150 ahead, 360 up | 120 ahead, 84 up"
  } else {
    expect saved_life(tab).puppet.rig.is_steadied(:hand)
  }

  expect swipe_by(
    tab,
    if movable == :draft { at(91.0, -64.0) } else { movable.place },
    at(0.0, -40.0),
  ) == 0.0
}
