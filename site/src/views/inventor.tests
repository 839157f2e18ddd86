import json
import test_tabs { BrowserTab, css, wait }
import ../body/rig { no_sway }
import ../helpers {
  has_saved_mark_near, on_a_phone, open_nursery, open_with, saved_life, tab_to, text_of,
}
import ../life/helpers as lessons { flourish, shelve, taught, with_flourish }
import ../life/life { Life }
import ../life/nursery { Nursery }
import ../life/puppet { Attempt }
import ../point { at }
import ../senses { slack }
import ./helpers as staging {
  begin_swipe, click_stage, drag, for_newborn, is_shaded, shows_mark_at, shows_star_at, swipe,
}

with test_tabs

fn press_along(tab: BrowserTab, distance: Int, back: Str, forth: Str) {
  key = if distance < 0 { back } else { forth }
  for _ in 0..distance.abs() / 12 { tab.press(key) }
  for _ in 0..distance.abs() % 12 { tab.press("shift+{key}") }
}

test "Flourish can be invented by keyboard alone, changes nothing else, and outlasts a reload" {
  set_time_limit(120s)
  life = taught([:bow])
  tab = open_with(life)
  tab_to(tab, "Invent a trick")
  tab.press("enter")
  expect tab.is_focused("Name")
  tab.type("Name", "Flourish")
  tab.press("enter")
  expect tab.is_focused("Mark 1")

  // Each beat has where its mark starts, and the keys that change its part.
  starts = [(150, -360, "home"), (120, -84, "down"), (150, -360, "f"), (150, -360, "n")]
  for i, beat in flourish().beats {
    if i >= 2 {
      tab_to(tab, "Add a beat")
      tab.press("enter")
    }

    tab_to(tab, "Mark {i + 1}")
    press_along(tab, beat.x - starts[i].0, "left", "right")
    press_along(tab, beat.y - starts[i].1, "up", "down")
    tab.press("tab")
    tab.press(starts[i].2)
  }

  expect tab.texts(css(".whereabouts"))
    == ["174 ahead, 312 up", "148 behind, 165 up", "150 ahead, 118 up", "182 ahead, 226 up"]
  tab_to(tab, "Keep the trick")
  tab.press("enter")
  expect tab.is_focused("Invent a trick") and tab.count(css(".inventor")) == 0
  tab.reload()
  expect text_of(tab, ".trick:not(.learned) .name") == "Flourish"
  expect saved_life(tab) == with_flourish([:bow])
}

fn drafting(life: Life) -> BrowserTab {
  tab = open_with(life)
  tab.click("Invent a trick")
  tab
}

test "a press places the chosen mark, a drag adjusts any mark, and neither steadies a limb" {
  tab = drafting(Life {})
  tab.click("Star")
  click_stage(tab, for_newborn(60.0, -150.0))

  // It's picked up by its edge, and keeps that distance from the pointer.
  drag(tab, for_newborn(135.0, -84.0), for_newborn(165.0, -120.0))
  expect text_of(tab, ".inventor [aria-pressed=true]") == "Mark 2"
  tab.press_in(css("#scene"), "down")
  expect shows_mark_at(tab, :front_foot, for_newborn(150.0, -108.0))
  tab.type("Name", "Prod")
  tab.click("Keep the trick")
  expect saved_life(tab).tricks[0].beats.size == 2
  expect has_saved_mark_near(tab, 1, at(60.0, -150.0))
  expect has_saved_mark_near(tab, 2, at(150.0, -108.0))
  expect not saved_life(tab).puppet.rig.is_helped()
  expect shows_star_at(tab, at(132.0, -237.0))
}

test "a finger can drag a mark on a phone, where the longest draft fits" {
  tab = on_a_phone(Life {}, ["Invent a trick"])
  swipe(tab, for_newborn(120.0, -84.0), for_newborn(150.0, -150.0))
  for _ in 0..4 { tab.tap("Add a beat") }
  expect tab.is_disabled("Add a beat") and not tab.overflows_horizontally(css("html"))
  for _ in 0..4 { tab.tap("Remove mark 3") }
  tab.type("Name", "W".repeat(20))
  tab.tap("Keep the trick")
  expect saved_life(tab).tricks[0].beats.size == 2
  expect has_saved_mark_near(tab, 1, at(150.0, -360.0))
  expect has_saved_mark_near(tab, 2, at(150.0, -150.0))
  expect text_of(tab, ".trick .name") == "W".repeat(20)
    and not tab.overflows_horizontally(css("html"))
}

test "a draft's mark can go out of reach and below the floor, and Escape doesn't let go of it" {
  tab = drafting(Life {})
  for _ in 0..10 { tab.press_in("Mark 2", "down") }
  expect tab.texts(css(".whereabouts"))[1] == "120 ahead, 20 down, out of reach"
  tab.press("escape")
  expect text_of(tab, ".inventor [aria-pressed=true]") == "Mark 2"
  expect is_shaded(tab, for_newborn(120.0, -84.0))
    and not is_shaded(tab, for_newborn(150.0, -360.0))
  tab.press("shift+up")
  expect tab.texts(css(".whereabouts"))[1] == "120 ahead, 19 down, out of reach"
}

test "a draft's mark stays where it was dragged to, and stays chosen, if the touch is interrupted" {
  tab = on_a_phone(Life {}, ["Invent a trick"], width: 390, height: 664)
  begin_swipe(tab, for_newborn(120.0, -84.0), for_newborn(150.0, -150.0))
  tab.cancel_touch()
  expect text_of(tab, ".whereabouts") == "150 ahead, 360 up | 150 ahead, 150 up"
  expect text_of(tab, ".inventor [aria-pressed=true]") == "Mark 2"
}

test "the stage shades just where the chosen part could get to" {
  set_time_limit(120s)
  (tab, part) = (drafting(Life {}), each(Part.all))
  tab.type("Part for mark 1", part.label)
  var shaded = 0
  for x in -200..300 by 45 {
    for y in -450..20 by 45 {
      is_in_shade = is_shaded(tab, for_newborn(F64(x), F64(y)))
      if is_in_shade { shaded += 1 }

      // At the very edge, either will do.
      around = [(0, 0), (4, 0), (-4, 0), (0, 4), (0, -4)]
      expect around.any(
        ((dx, dy)) => Beat { part, x: x + dx, y: y + dy }.can_be_touched(Hook.all) == is_in_shade
      )
    }
  }

  expect shaded >= 3
}

fn is_refused(tab: BrowserTab, name: Str, reason: Str) -> Bool {
  tab.type("Name", name)
  marks = text_of(tab, ".whereabouts")
  tab.click("Keep the trick")
  text_of(tab, ".inventor [role=alert]").contains(reason)
    and (tab.value("Name"), text_of(tab, ".whereabouts")) == (name, marks)
    and saved_life(tab) == with_flourish([])
}

test "a refusal gives its reason, and leaves the draft as it was" {
  tab = drafting(with_flourish([]))
  for name in ["  flourish ", "WAVE"] { expect is_refused(tab, name, "already has that name") }
  for name in ["   ", "\u{200b}", "\u{200b} \u{2060}", "a".repeat(21)] {
    expect is_refused(tab, name, "1 to 20 characters")
  }

  tab.type("Part for mark 2", "nose")
  drag(tab, for_newborn(120.0, -84.0), for_newborn(120.0, 0.0))
  expect is_refused(tab, "Sniff", "never touch mark 2")
    and tab.count(css(".whereabouts.wrong")) == 1
  tab.click("Remove mark 2")
  expect is_refused(tab, "Solo", "2 to 6 beats")
}

test "a name shows as it was typed, and a seventh trick is refused" {
  var nursery = Nursery(Life {})
  for i in 1..=5 { shelve(edit nursery, flourish(name: "{i}")) }
  tab = drafting(nursery.life)
  tab.click("Steady the arm")
  tab.type("Name", "<b>Hi</b>")
  tab.click("Keep the trick")
  tab.click("Invent a trick")
  tab.type("Name", "Seventh")
  tab.click("Keep the trick")
  expect text_of(tab, ".inventor [role=alert]").starts_with("The shelf already has 6 tricks.")
  expect text_of(tab, ".trick .name") == "1 | 2 | 3 | 4 | 5 | <b>Hi</b>"
}

test "a draft ends if it's canceled, at a reload, or with its puppet" {
  tab = drafting(Life {})
  tab.type("Name", "Gone")
  match each("Cancel", "reload", "carve") {
    "reload" => tab.reload()
    "carve" => for control in ["Carve a new puppet", "Start over"] { tab.click(control) }
    control => tab.click(control)
  }

  tab.click("Invent a trick")
  expect tab.value("Name") == "" and tab.count(css(".trick")) == 0
}

test "a draft isn't lost, or saved over anything, if another tab has moved on" {
  tab = drafting(Life {})
  tab.type("Name", "Prod")
  tab.store(:local, "marionette", json.encode(with_flourish([])), is_heard: false)
  tab.click("Keep the trick")
  expect saved_life(tab) == with_flourish([]) and tab.value("Name") == "Prod"
  tab.click("Keep the trick")
  expect text_of(tab, ".trick .name") == "Flourish | Prod"
}

// The same puppet, as a tab that's playing saves it after its next tug.
fn tugged(take life: Life) -> Life {
  _ = life.puppet.tug(Attempt { pulls: slack, sway: no_sway })
  life
}

fn keep_a_trick(tab: BrowserTab, name: Str) {
  tab.click("Invent a trick")
  tab.type("Name", name)
  tab.click("Keep the trick")
}

fn notice(tab: BrowserTab) -> Text { text_of(tab, ".inventor .not-kept") }

test "a trick that another tab saves over comes back as its draft, and the page says so" {
  set_time_limit(120s)
  life = taught([:bow])
  tab = drafting(life)
  tab.click("Add a beat")
  tab.press("left")
  tab.type("Name", "Hop ")
  marks = text_of(tab, ".whereabouts")
  tab.click("Keep the trick")
  expect text_of(tab, ".trick .name") == "Hop" and tab.count(css(".inventor")) == 0
  tab.store(:local, "marionette", json.encode(tugged(life)))
  expect tab.count(css(".trick")) == 0 and notice(tab).starts_with("Hop wasn't kept")
  expect tab.value("Name") == "Hop " and text_of(tab, ".whereabouts") == marks

  tab.click("Keep the trick")
  expect tab.count(css(".inventor")) == 0
  tab.reload()
  expect text_of(tab, ".trick .name") == "Hop" and saved_life(tab).puppet == tugged(life).puppet
}

test "no draft comes back if another tab saw the trick, and then retired it or started over" {
  set_time_limit(120s)
  tab = drafting(Life {})
  other = open_nursery()
  other.click("Pause")
  tab.type("Name", "Hop")
  tab.click("Keep the trick")
  for control in each(["Retire Hop", "Retire"], ["Carve a new puppet", "Start over"]) {
    other.click(control)
  }

  wait(2s)
  expect tab.count(css(".trick, .inventor")) == 0
}

test "a draft that follows a refused one has a fresh card" {
  set_time_limit(120s)
  tab = open_with(Life {})
  keep_a_trick(tab, "Hop")
  keep_a_trick(tab, "")
  tab.store(:local, "marionette", json.encode(tugged(Life {})))
  expect text_of(tab, ".inventor").contains("A trick needs a name")
  tab.click("Cancel")
  expect tab.value("Name") == "Hop" and tab.is_focused("Name")
  tab.type("Name", "")
  expect not text_of(tab, ".inventor").contains("A trick needs a name")
}

test "carving a new puppet drops every draft that has come back" {
  set_time_limit(120s)
  tab = open_with(Life {})
  for name in ["Hop", "Skip"] { keep_a_trick(tab, name) }
  tab.store(:local, "marionette", json.encode(tugged(Life {})))
  expect notice(tab).contains("Hop wasn't kept") and notice(tab).contains("Skip wasn't kept")
  for control in ["Carve a new puppet", "Start over"] { tab.click(control) }
  expect tab.count(css(".inventor")) == 0
  tab.click("Invent a trick")
  expect tab.value("Name") == "" and notice(tab) == ""
  tab.click("Cancel")
  expect tab.count(css(".inventor")) == 0
}

type Change = tug | invent | retire_all

// What another tab saves, if this is the latest save that it has seen.
fn changed(life: Life, change: Change) -> Life {
  var nursery = Nursery(tugged(life))
  match change {
    :tug => {}
    :invent => _ = shelve(edit nursery, flourish(name: "Rival"))
    :retire_all => for trick in life.tricks { nursery.retire(trick) }
  }

  nursery.life
}

test "whatever another tab saves, just the tricks that it hadn't seen come back, and cost no draft" {
  set_time_limit(120s)
  (names, seen, change) = (["Hop", "Skip"], each(0..=2), each(Change.all))
  (is_heard, is_drafting) = each((true, false), (true, true), (false, false))
  tab = open_with(Life {})
  var saves: List<Life> = [Life {}]
  for name in names {
    keep_a_trick(tab, name)
    saves.push(saved_life(tab))
  }

  if is_drafting {
    tab.click("Invent a trick")
    tab.type("Name", "Jump")
  }

  theirs = changed(saves[seen], change)
  tab.store(:local, "marionette", json.encode(theirs), is_heard: is_heard)
  if not is_heard { tab.click("Steady the arm") }
  expect saved_life(tab) == theirs
  expect names.filter(name => notice(tab).contains("{name} wasn't kept")) == names[seen..]
  if is_drafting {
    expect tab.value("Name") == "Jump"
    tab.click("Keep the trick")
  }

  for name in names[seen..] {
    expect tab.value("Name") == name and notice(tab).starts_with("{name} wasn't kept")
    tab.click("Cancel")
  }

  // Nor does one come back twice.
  tab.store(:local, "marionette", json.encode(tugged(saved_life(tab))))
  expect tab.count(css(".inventor")) == 0
}
