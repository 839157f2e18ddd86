import json
import test_tabs { BrowserTab, css, wait }
import ../helpers { color_on_stage, open_with, pixel, saved_life, tab_to, text_of }
import ../life/helpers as lessons { shelve, stretch, with_flourish, with_stretch }
import ../life/life { Life }
import ../life/nursery { Nursery }

with test_tabs

// Opens the page, paused, in Stretch's lesson.
fn teaching(life: Life) -> BrowserTab {
  tab = open_with(life)
  tab.click("Teach Stretch")
  tab
}

fn saved_marks(tab: BrowserTab, trick: Int = 0) -> List<(Int, Int)> {
  saved_life(tab).tricks[trick].beats.map(beat => (beat.x, beat.y))
}

// These take a grown-up's place, and look for it on a newborn's stage.
fn has_arrows_at(tab: BrowserTab, x: F64, y: F64) -> Bool {
  wait(300ms)
  color_on_stage(tab, x * 0.76, y * 0.76 - 34.0) == (255, 250, 240)
}

fn is_shaded(tab: BrowserTab, x: F64, y: F64) -> Bool {
  place = pixel(tab, x * 0.76, y * 0.76)
  tab.count(css(".range")) == 1 and tab.color_at(css(".range"), place.x, place.y).r > 0
}

test "Stretch's marks can be moved by keyboard alone, and stay moved after a reload" {
  life = with_stretch([:bow])
  tab = teaching(life)
  tab_to(tab, "Mark 1")
  for _ in 0..6 { tab.press("left") }
  tab_to(tab, "Mark 2")
  for key in ["left", "shift+down"] { tab.press(key) }
  expect text_of(tab, ".whereabouts") == "174 ahead, 312 up | 138 ahead, 117 up"
  expect saved_life(tab).puppet == life.puppet
  tab.reload()
  expect text_of(tab, ".trick .name") == "Stretch"
  tab.click("Teach Stretch")
  expect text_of(tab, ".whereabouts") == "174 ahead, 312 up | 138 ahead, 117 up"
}

test "a key that would take a mark out of reach does nothing, and the page says why" {
  tab = teaching(with_stretch([]))
  (key, way) = each(("right", "further out"), ("up", "higher"))
  tab.press_in("Mark 1", key)
  expect text_of(tab, ".whereabouts") == "246 ahead, 312 up | 150 ahead, 118 up"
  expect tab.is_visible("Pip's hand could never touch mark 1 any {way}.")
  expect saved_life(tab) == with_stretch([])
}

test "the stage shows the chosen mark and its part's reach, until it's let go" {
  tab = teaching(with_stretch([]))
  expect not has_arrows_at(tab, 246.0, -312.0) and not is_shaded(tab, 174.0, -312.0)
  tab.click("Mark 1")
  expect has_arrows_at(tab, 246.0, -312.0) and is_shaded(tab, 174.0, -312.0)
  tab.click("Mark 2")
  tab.press_in(css("#scene"), "left")
  expect has_arrows_at(tab, 138.0, -118.0) and not has_arrows_at(tab, 246.0, -312.0)
  expect is_shaded(tab, 60.0, -20.0) and not is_shaded(tab, 174.0, -312.0)
  expect text_of(tab, ".hung-marks [aria-pressed=true]") == "Mark 2"
  match each("escape", "pick again", "draft") {
    "pick again" => for _ in 0..2 { tab.click("Teach Stretch") }
    "draft" => for control in ["Invent a trick", "Cancel"] { tab.click(control) }
    key => tab.press(key)
  }

  tab.press_in(css("#scene"), "left")
  expect not has_arrows_at(tab, 138.0, -118.0) and not is_shaded(tab, 60.0, -20.0)
  expect saved_marks(tab) == [(246, -312), (138, -118)]
}

test "in a trick's lesson the guide says that its marks can be moved, and they can be under help" {
  sentence = "You can move the trick's marks."
  tab = teaching(with_stretch([]))
  expect text_of(tab, ".guide p").ends_with(sentence)
  tab.click("Steady the arm")
  expect text_of(tab, ".guide p").starts_with("Pip is held back.")
  expect text_of(tab, ".guide p").ends_with(sentence)
  for _ in 0..6 { tab.press_in("Mark 1", "left") }
  expect saved_marks(tab) == [(174, -312), (150, -118)]
  tab.click("Star")
  expect not text_of(tab, ".guide p").contains(sentence) and tab.count(css(".hung-marks")) == 0
}

test "a learned trick's marks can be moved, and its tick, its photo and the bill stay" {
  var nursery = Nursery(with_flourish([:bow], is_learned: true))
  for act in nursery.life.repertoire().reversed() { nursery.add_act(act) }
  tab = open_with(nursery.life)
  for control in ["Matinee", "Teach Flourish"] { tab.click(control) }
  expect text_of(tab, ".guide p").ends_with("You can move the trick's marks.")
  tab.press_in("Mark 1", "left")
  expect saved_marks(tab)[0] == (162, -312) and saved_life(tab).album == nursery.life.album
  expect text_of(tab, ".learned .name") == "Flourish" and not tab.screen().contains("(retired)")
  expect text_of(tab, ".bill .name") == "Flourish | Bow"
  expect text_of(tab, ".repertoire button") == "Bow | Flourish"
}

test "a tab that's behind moves no mark, and saves over nothing" {
  tab = teaching(with_stretch([]))
  tab.store(:local, "marionette", json.encode(with_flourish([])), is_heard: false)
  tab.press_in("Mark 1", "left")
  expect saved_life(tab) == with_flourish([]) and text_of(tab, ".trick .name") == "Flourish"
  expect tab.count(css(".hung-marks, .range")) == 0
}
