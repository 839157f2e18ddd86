import json
import test_tabs { BrowserTab, css, open_blank_tab, open_tab }
import ./body/rig { no_sway }
import ./life/life { Life }
import ./life/puppet { Attempt }
import ./point { Point }
import ./senses { Part }

// Opens the page with few frames, so that time passes quickly.
pub fn open_nursery() -> BrowserTab {
  tab = open_tab("/")
  tab.set_frame_rate(4)
  tab
}

fn visit_on_text(tab: BrowserTab, saved: Str) {
  tab.store(:local, "marionette", saved)
  tab.set_frame_rate(4)
  tab.visit("/")
}

pub fn open_on_text(saved: Str) -> BrowserTab {
  tab = open_blank_tab()
  visit_on_text(tab, saved)
  tab
}

// Opens the page on a puppet that was saved earlier, and pauses it.
pub fn open_with(life: Life) -> BrowserTab {
  tab = open_on_text(json.encode(life))
  tab.click("Pause")
  tab
}

// Opens the page on a touch screen, pauses it, and taps these controls.
pub fn on_a_phone(life: Life, controls: [Str], width: Int = 360, height: Int = 740) -> BrowserTab {
  tab = open_blank_tab()
  tab.add_touch_screen()
  tab.resize(width, height)
  visit_on_text(tab, json.encode(life))
  tab.tap("Pause")
  for control in controls { tab.tap(control) }
  tab
}

// Opens the page, paused, and puts these acts on the bill.
pub fn open_bill(life: Life, acts: [Str]) -> BrowserTab {
  tab = open_with(life)
  tab.click("Matinee")
  for act in acts { tab.click("Add {act} to the bill") }
  tab
}

// A newborn that has already found that only its arm's strings budge while its other limbs are
// held. If they're held again, it goes straight to those two strings, whatever its luck.
pub fn expecting_only_its_arm() -> Life {
  var life = Life {}
  for part in [Part.nose, Part.front_foot, Part.back_foot] { life.puppet.toggle_steady(part) }
  _ = life.puppet.tug(Attempt { pulls: [50, 50, 50, 50, 50, 50, 0, 0], sway: no_sway })
  life.puppet.let_go()
  life
}

pub fn saved_life(tab: BrowserTab) -> Life {
  json.try_decode<Life>(tab.stored(:local, "marionette") else "") else panic("nothing is saved")
}

// Whether the first trick on the shelf is saved with this mark at a grown-up's place. The pointer
// is on a whole pixel, so a mark may be a step from where it was meant to go.
pub fn has_saved_mark_near(tab: BrowserTab, number: Int, grown_up_place: Point) -> Bool {
  saved_life(tab).tricks[0].beats[number - 1].place(1.0).distance(grown_up_place) <= 3.0
}

pub fn says_save_is_unread(tab: BrowserTab) -> Bool {
  tab.screen().contains("couldn't read the saved puppet")
}

pub fn text_of(tab: BrowserTab, selector: Str) -> Text { tab.texts(css(selector)).join(" | ") }

pub fn tab_to(tab: BrowserTab, control: Str) {
  for _ in 0..40 {
    if tab.is_focused(control) { return }
    tab.press("tab")
  }

  panic("Tab never gets to {control}")
}

// A save from before there were tricks: a toddler that has made one tug, and has a photo of a bow.
pub fn save_before_tricks() -> Text {
  rig = `{"hooks":["heel","back_knee","spine","brow","elbow","toe","front_knee","wrist"],`
    + `"snapped":[false,false,false,false,false,false,false,false],`
    + `"tied":[true,false,false,false,false,false,false,false],"steadied":[false,false,false,false]}`
  memory = `{"tug":{"pulls":[0,0,90,0,0,0,0,0],`
    + `"seen":[{"x":48,"y":-105},{"x":138,"y":-172},{"x":13,"y":-9},{"x":-13,"y":-9}],`
    + `"stuck":[false,false,false,false,false,false,false,false]},"doubts":[0,34,0,0]}`
  frame = `{"part":"nose","pulls":[0,0,90,0,0,0,0,0],"pose":[0,0,0.9,0,0,0,0,0],"rig":?}`
  photo = `{"gesture":"bow","age":"newborn","rig":?,"tug_number":17,"toy_place":{"x":138,"y":-172},`
    + `"frames":[`
    + "{frame},{frame}"
    + `]}`
  save = `{"puppet":{"age":"toddler","rig":?,"memories":{"all":[`
    + memory
    + `]},"tug_count":40},"album":{"photos":[`
    + photo
    + `]},"mastered":["bow"],"ovation":31}`
  save.replace("?", rig)
}
