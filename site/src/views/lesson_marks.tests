import json
import test_tabs { BrowserTab, becomes_true, css, wait }
import ../helpers { has_saved_mark_near, on_a_phone, open_with, saved_life, tab_to, text_of }
import ../life/helpers as lessons { shelve, stretch, toddler_size, with_flourish, with_stretch }
import ../life/life { Life }
import ../life/nursery { Nursery }
import ../point { Point, at }
import ./helpers as staging {
  begin_swipe, click_stage, color_on_stage, drag, for_newborn, is_shaded, point_at_stage,
  press_stage, shows_mark_at, swipe, wait_for_frame,
}

with test_tabs

// Opens the page, paused, in Stretch's lesson.
fn teaching(life: Life) -> BrowserTab {
  tab = open_with(life)
  tab.click("Teach Stretch")
  tab
}

fn saved_marks(tab: BrowserTab, trick: Int = 0) -> List<(Int, Int)> {
  saved_life(tab).tricks[trick].beats.map(beat => (beat.x, beat.y))
}

fn refusal(tab: BrowserTab) -> Text { text_of(tab, ".hung-marks [role=alert]") }

fn has_arrows_at(tab: BrowserTab, place: Point) -> Bool {
  wait_for_frame()
  color_on_stage(tab, place + at(0.0, -34.0)) == (255, 250, 240)
}

test "Stretch's marks can be moved by keyboard alone, and stay moved after a reload" {
  set_time_limit(120s)
  life = with_stretch([:bow])
  tab = teaching(life)
  tab_to(tab, "Mark 1")
  for _ in 0..6 { tab.press("left") }
  tab_to(tab, "Mark 2")
  for key in ["left", "shift+down"] { tab.press(key) }
  expect text_of(tab, ".whereabouts") == "174 ahead, 312 up | 138 ahead, 117 up"
  expect saved_life(tab).puppet == life.puppet
  tab.reload()
  expect text_of(tab, ".trick .name") == "Stretch"
  tab.click("Teach Stretch")
  expect text_of(tab, ".whereabouts") == "174 ahead, 312 up | 138 ahead, 117 up"
}

test "a key that would take a mark out of reach does nothing, and the page says why" {
  set_time_limit(120s)
  tab = teaching(with_stretch([]))
  (key, way) = each(("right", "further out"), ("up", "higher"))
  for _ in 0..3 { tab.press_in("Mark 1", key) }
  expect text_of(tab, ".whereabouts") == "246 ahead, 312 up | 150 ahead, 118 up"
  expect refusal(tab) == "Pip's hand could never touch mark 1 any {way}."
  expect saved_life(tab) == with_stretch([])
  tab.press("left")
  expect refusal(tab) == ""
}

test "Stretch's second mark stops at the last step that the foot can touch" {
  tab = teaching(with_stretch([]))
  for _ in 0..4 { tab.press_in("Mark 2", "up") }
  expect saved_marks(tab) == [(246, -312), (150, -154)]
  expect refusal(tab) == "Pip's front foot could never touch mark 2 any higher."
}

test "Stretch's second mark stops at the lowest step that the foot can touch" {
  tab = teaching(with_stretch([]))
  for _ in 0..7 { tab.press_in("Mark 2", "down") }
  expect text_of(tab, ".whereabouts") == "246 ahead, 312 up | 150 ahead, 46 up"
  expect refusal(tab) == "Pip's front foot could never touch mark 2 any lower."
}

test "a save with a mark that's out of reach opens, no help is blamed, and the mark can come in" {
  var life = with_stretch([:bow])
  life.tricks[0].beats[1].y = -166
  tab = teaching(life)
  expect text_of(tab, ".whereabouts") == "246 ahead, 312 up | 150 ahead, 166 up"
  expect text_of(tab, ".snapshot h3") == "First bow"
  tab.click("Steady the back leg")
  expect text_of(tab, ".guide p").starts_with("Pip has to touch the 2 marks of Stretch")
  tab.press_in("Mark 2", "down")
  expect saved_marks(tab) == [(246, -312), (150, -154)] and saved_life(tab).album == life.album
}

test "a held key takes a mark to the edge, and leaves it there with the reason" {
  tab = teaching(with_stretch([]))
  for _ in 0..2 { tab.press_in("Mark 1", "left") }
  tab.key_down("right")
  for _ in 0..5 { tab.key_repeat("right") }
  tab.key_up("right")
  expect saved_marks(tab)[0] == (246, -312) and refusal(tab).ends_with("any further out.")
}

test "the stage shows the chosen mark and its part's reach, until it's let go" {
  set_time_limit(120s)
  tab = teaching(with_stretch([]))
  expect not has_arrows_at(tab, for_newborn(246.0, -312.0))
    and not is_shaded(tab, for_newborn(174.0, -312.0))
  tab.click("Mark 1")
  expect has_arrows_at(tab, for_newborn(246.0, -312.0))
    and is_shaded(tab, for_newborn(174.0, -312.0))
  tab.click("Mark 2")
  tab.press_in(css("#scene"), "left")
  expect has_arrows_at(tab, for_newborn(138.0, -118.0))
    and not has_arrows_at(tab, for_newborn(246.0, -312.0))
  expect is_shaded(tab, for_newborn(60.0, -20.0)) and not is_shaded(tab, for_newborn(174.0, -312.0))
  expect text_of(tab, ".hung-marks [aria-pressed=true]") == "Mark 2"
  match each("escape", "pick again", "draft") {
    "pick again" => for _ in 0..2 { tab.click("Teach Stretch") }
    "draft" => for control in ["Invent a trick", "Cancel"] { tab.click(control) }
    key => tab.press(key)
  }

  tab.press_in(css("#scene"), "left")
  expect not has_arrows_at(tab, for_newborn(138.0, -118.0))
    and not is_shaded(tab, for_newborn(60.0, -20.0))
  expect saved_marks(tab) == [(246, -312), (138, -118)]
}

test "in a trick's lesson the guide says that its marks can be moved, and they can be under help" {
  sentence = "You can move the trick's marks."
  tab = teaching(with_stretch([]))
  expect text_of(tab, ".guide p").ends_with(sentence)
  tab.click("Steady the arm")
  expect text_of(tab, ".guide p").starts_with("Pip is held back.")
  expect text_of(tab, ".guide p").ends_with(sentence)
  for _ in 0..6 { tab.press_in("Mark 1", "left") }
  expect saved_marks(tab) == [(174, -312), (150, -118)]
  tab.click("Star")
  expect not text_of(tab, ".guide p").contains(sentence) and tab.count(css(".hung-marks")) == 0
}

test "a move costs a trick its tick until a new row earns it, and its photo and the bill stay" {
  set_time_limit(120s)
  var nursery = Nursery(with_flourish([:bow], is_learned: true))
  for act in nursery.life.repertoire().reversed() { nursery.add_act(act) }
  tab = open_with(nursery.life)
  for control in ["Matinee", "Teach Flourish"] { tab.click(control) }
  expect text_of(tab, ".guide p").ends_with("You can move the trick's marks.")
  expect text_of(tab, ".learned .name") == "Flourish"
  tab.press_in("Mark 1", "left")
  for _ in 0..2 {
    expect saved_marks(tab)[0] == (162, -312) and saved_life(tab).album == nursery.life.album
    expect saved_life(tab).puppet == nursery.life.puppet
    expect text_of(tab, ".learned .name") == "" and text_of(tab, ".shelf .learned small") == "Bow"
    expect text_of(tab, ".guide p").starts_with("Pip has to touch the 4 marks of Flourish")
    expect text_of(tab, ".bill .name") == "Flourish | Bow"
      and not tab.screen().contains("(retired)")
    expect text_of(tab, ".repertoire button") == "Bow | Flourish"
    tab.reload()
    for control in ["Pause", "Matinee", "Teach Flourish"] { tab.click(control) }
  }

  tab.press_in("Mark 1", "right")
  expect saved_marks(tab)[0] == (174, -312) and text_of(tab, ".learned .name") == ""
  tab.click("Time-lapse")
  expect becomes_true(60s, () => text_of(tab, ".learned .name") == "Flourish")
  expect saved_life(tab).album == nursery.life.album
}

test "a tab that's behind moves no mark, and saves over nothing" {
  tab = teaching(with_stretch([]))
  tab.store(:local, "marionette", json.encode(with_flourish([])), is_heard: false)
  tab.press_in("Mark 1", "left")
  expect saved_life(tab) == with_flourish([]) and text_of(tab, ".trick .name") == "Flourish"
  expect tab.count(css(".hung-marks, .range")) == 0
}

test "a mark that's dropped out of reach goes back, and one that's dragged through there doesn't" {
  reason = "Pip's front foot could never touch mark 2 there, so it has gone back."
  tab = teaching(with_stretch([]))
  press_stage(tab, for_newborn(150.0, -118.0))
  point_at_stage(tab, for_newborn(130.0, -100.0))
  point_at_stage(tab, for_newborn(200.0, -400.0))
  expect has_arrows_at(tab, for_newborn(200.0, -400.0))
    and is_shaded(tab, for_newborn(120.0, -84.0))
  tab.pointer_up()
  expect text_of(tab, ".whereabouts") == "246 ahead, 312 up | 150 ahead, 118 up"
  expect has_arrows_at(tab, for_newborn(150.0, -118.0)) and saved_life(tab) == with_stretch([])
  expect refusal(tab) == reason

  // It's picked up by its edge, and keeps that distance from the pointer.
  press_stage(tab, for_newborn(165.0, -118.0))
  point_at_stage(tab, for_newborn(215.0, -400.0))
  point_at_stage(tab, for_newborn(135.0, -84.0))
  tab.pointer_up()
  expect has_saved_mark_near(tab, 2, at(120.0, -84.0)) and refusal(tab) == ""
}

test "a mark can be dragged while Pip tugs, and it learns the trick there" {
  set_time_limit(120s)
  tab = teaching(with_stretch([:reach, :kick]))
  tab.click("Time-lapse")
  press_stage(tab, for_newborn(246.0, -312.0))
  point_at_stage(tab, for_newborn(174.0, -312.0))
  wait(1s)
  tab.pointer_up()
  expect has_saved_mark_near(tab, 1, at(174.0, -312.0))
  expect becomes_true(60s, () => text_of(tab, ".learned .name") == "Stretch")
  life = saved_life(tab)
  expect life.album.photos[2].act == :trick(life.tricks[0])
}

test "a drag that's cut short moves no mark, of this trick or any other" {
  set_time_limit(120s)
  var nursery = Nursery(with_stretch([]))
  shelve(edit nursery, stretch(name: "Twin"))
  tab = teaching(nursery.life)
  press_stage(tab, for_newborn(246.0, -312.0))
  point_at_stage(tab, for_newborn(174.0, -312.0))
  tab.press("left")
  match each("escape", "reload", "Teach Twin", "Star", "Invent a trick") {
    "escape" => tab.press("escape")
    "reload" => tab.reload()
    control => tab.press_in(control, "enter")
  }

  point_at_stage(tab, for_newborn(160.0, -300.0))
  tab.pointer_up()
  expect saved_life(tab).tricks == nursery.life.tricks
  expect not text_of(tab, ".whereabouts").contains("160 ahead")
}

test "a press on a mark doesn't steady the limb behind it, and away from the marks all is as it was" {
  set_time_limit(120s)
  tab = teaching(with_stretch([]))
  tab.click("Steady the arm")
  drag(tab, for_newborn(246.0, -312.0), for_newborn(174.0, -312.0))
  expect has_saved_mark_near(tab, 1, at(174.0, -312.0))
  tab.click("Let go and untie all")
  click_stage(tab, for_newborn(65.0, -138.0))
  expect saved_life(tab).puppet.rig.is_steadied(:hand)
  tab.click("Let go and untie all")

  drag(tab, for_newborn(174.0, -312.0), for_newborn(65.0, -138.0))
  expect has_saved_mark_near(tab, 1, at(65.0, -138.0))
  before = saved_life(tab)
  click_stage(tab, for_newborn(65.0, -138.0))
  expect not saved_life(tab).puppet.rig.is_helped()
    and has_arrows_at(tab, for_newborn(65.0, -138.0))
  drag(tab, for_newborn(174.0, -312.0), for_newborn(150.0, -360.0))
  expect saved_life(tab) == before and not has_arrows_at(tab, for_newborn(65.0, -138.0))
  click_stage(tab, for_newborn(-20.0, -60.0))
  expect saved_life(tab).puppet.rig.is_steadied(:back_foot)
}

test "a drag moves no other trick's mark, and a draft's press moves none of the lesson's" {
  var nursery = Nursery(with_stretch([]))
  shelve(edit nursery, stretch(name: "Twin"))
  tab = teaching(nursery.life)
  drag(tab, for_newborn(246.0, -312.0), for_newborn(174.0, -312.0))
  expect has_saved_mark_near(tab, 1, at(174.0, -312.0))
    and saved_marks(tab, trick: 1) == [(246, -312), (150, -118)]
  expect text_of(tab, ".trick .name") == "Stretch | Twin"

  before = saved_life(tab)
  tab.click("Invent a trick")
  expect not text_of(tab, ".guide p").contains("You can move")
  drag(tab, for_newborn(174.0, -312.0), for_newborn(120.0, -180.0))
  tab.press("left")
  expect saved_life(tab) == before
  tab.type("Name", "Prod")
  tab.click("Keep the trick")
  expect saved_life(tab).tricks[2].beats[0].place(1.0).distance(at(108.0, -180.0)) <= 3.0
}

test "on a phone a finger drags a mark without scrolling, and the new place grows with Pip" {
  set_time_limit(120s)
  tab = on_a_phone(with_stretch([:reach, :wave]), ["Teach Stretch"])
  expect swipe(tab, for_newborn(246.0, -312.0), for_newborn(174.0, -312.0)) == 0.0
  expect swipe(tab, for_newborn(150.0, -118.0), for_newborn(180.0, -200.0)) == 0.0
  expect has_saved_mark_near(tab, 1, at(174.0, -312.0))
    and has_saved_mark_near(tab, 2, at(180.0, -200.0))
  expect not tab.overflows_horizontally(css("html"))
  for control in ["Teach Stretch", "Have a birthday", "Teach Stretch"] { tab.tap(control) }
  wait(3s)
  expect shows_mark_at(tab, :hand, at(174.0, -312.0) * toddler_size)
}

test "on a phone, the stage itself says why a mark has gone back" {
  tab = on_a_phone(with_stretch([]), ["Teach Stretch"])
  swipe(tab, for_newborn(150.0, -118.0), for_newborn(200.0, -400.0))
  expect text_of(tab, ".refusal").starts_with("Pip's front foot could never touch mark 2 there")
}

test "a touch that's interrupted moves no mark, and one that's away from the marks still scrolls" {
  tab = on_a_phone(with_stretch([]), ["Teach Stretch"])
  begin_swipe(tab, for_newborn(246.0, -312.0), for_newborn(174.0, -312.0))
  tab.cancel_touch()
  expect has_arrows_at(tab, for_newborn(246.0, -312.0))
  expect swipe(tab, for_newborn(-20.0, -60.0), for_newborn(-20.0, -300.0)) > 0.0
  expect saved_life(tab) == with_stretch([])
}

test "a mark that ends up where it began costs no tick" {
  set_time_limit(120s)
  life = with_flourish([], is_learned: true)
  tab = on_a_phone(life, ["Teach Flourish"])
  click_stage(tab, for_newborn(174.0, -312.0))
  expect has_arrows_at(tab, for_newborn(174.0, -312.0))
  drag(tab, for_newborn(150.0, -118.0), for_newborn(200.0, -400.0))
  expect refusal(tab).ends_with("so it has gone back.")
  begin_swipe(tab, for_newborn(-148.0, -165.0), for_newborn(-120.0, -140.0))
  expect has_arrows_at(tab, for_newborn(-120.0, -140.0))
  tab.cancel_touch()
  expect text_of(tab, ".learned .name") == "Flourish" and saved_life(tab) == life
}
