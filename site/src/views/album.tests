import json
import test_tabs { BrowserTab, TestColor, becomes_true, css }
import ../body/rig { Rig }
import ../body/skeleton { at_rest }
import ../helpers { open_nursery, open_with, saved_life, text_of }
import ../life/album { Frame }
import ../life/life { Life }
import ../point { at }
import ../senses { slack }

with test_tabs

test "a first bow goes in the album with its tug, and can be asked for again" {
  set_time_limit(120s)
  tab = open_nursery()
  expect tab.count(css(".blank")) == 5
  tab.click("Flower")
  tab.click("Time-lapse")
  expect becomes_true(60s, () => text_of(tab, ".thought") == "My very first bow!")
  expect saved_life(tab).album.has(:gesture(:bow))
  tab.click("Pause")
  (_, tugs) = text_of(tab, ".vitals").cut_text("Newborn · ")
  expect "{text_of(tab, ".snapshot p")} tugs" == "Newborn, tug {tugs else ""}"
  expect text_of(tab, ".snapshot h3") == "First bow" and tab.count(css(".blank")) == 4
  expect tab.is_visible("Pip's first bow is in the album.")

  tab.click("Encore the bow")
  expect tab.attribute("Flower", "aria-pressed") == "false"
  expect becomes_true(5s, () => text_of(tab, ".thought") == "Ta-da! A bow.")
  tab.type("Where the yellow string is tied", "Heel")
  tab.click("Encore the bow")
  expect becomes_true(5s, () => text_of(tab, ".thought") == "Er. That was meant to be a bow.")
}

fn deep_bow() -> Photo {
  var bowed = at_rest
  bowed[2] = 1.0
  frames: List<Frame> = [Frame { part: :nose, pulls: slack, pose: bowed }]
  Photo {
    act: :gesture(:bow),
    age: :trouper,
    rig: Rig(),
    tug_number: 9,
    toy_place: at(182.0, -226.0),
    frames,
  }
}

fn life_with(photo: Photo) -> Life {
  var life = Life {}
  _ = life.record(photo)
  life
}

test "a photo shows the pose and the clothes of its own day" {
  tab = open_with(life_with(deep_bow()))
  photo = css(".snapshot canvas")
  scale = tab.bounding_box(photo).width / 440.0

  // The red shirt is out in front of the hips, and not above them.
  (ahead, above) = (
    tab.color_at(photo, 245.0 * scale, 275.0 * scale),
    tab.color_at(photo, 185.0 * scale, 225.0 * scale),
  )
  expect (ahead.r, ahead.g, ahead.b) == (214, 69, 61)
  expect (above.r, above.g, above.b) != (214, 69, 61)
}

test "another puppet's photo is drawn afresh, even if it was taken at the same tug" {
  tab = open_with(life_with(Photo { ..deep_bow(), age: :newborn }))
  tab.store(:local, "marionette", json.encode(life_with(deep_bow())))
  expect text_of(tab, ".snapshot p") == "Trouper, tug 9"
  photo = css(".snapshot canvas")
  scale = tab.bounding_box(photo).width / 440.0
  shirt = tab.color_at(photo, 245.0 * scale, 275.0 * scale)
  expect (shirt.r, shirt.g, shirt.b) == (214, 69, 61)
}

// A row of pixels across the photo, through the puppet's chest and its toy.
fn stripe(tab: BrowserTab) -> List<TestColor> {
  photo = css(".snapshot canvas")
  scale = tab.bounding_box(photo).width / 440.0
  List.filled_by(30, i => tab.color_at(photo, (130.0 + 8.0 * F64(i)) * scale, 265.0 * scale))
}

test "however another tab's photo differs, it looks just as it would after a reload" {
  set_time_limit(120s)
  upright: List<Frame> = [Frame { part: :nose, pulls: slack, pose: at_rest }]
  other = each(
    Photo { ..deep_bow(), age: :toddler },
    Photo { ..deep_bow(), frames: upright },
    Photo { ..deep_bow(), toy_place: at(182.0, -120.0) },
  )

  tab = open_with(life_with(deep_bow()))
  before = stripe(tab)
  tab.store(:local, "marionette", json.encode(life_with(other)))
  after = stripe(tab)
  tab.reload()
  expect stripe(tab) != before
  expect stripe(tab) == after
}
