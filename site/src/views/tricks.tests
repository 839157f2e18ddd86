import json
import test_tabs { BrowserTab, becomes_true, css, wait }
import ../helpers { open_bill, open_with, saved_life, text_of }
import ../life/helpers as lessons { flourish, newborn_size, toddler_size, with_flourish }
import ../life/life { Life }
import ../point { at }
import ./helpers as staging { color_on_stage, shows_mark_at }

with test_tabs

// The marks of Flourish that show on the stage in their parts' colors, for a puppet of this size.
fn marks_shown(tab: BrowserTab, size: F64) -> List<Int> {
  var shown = List<Int>()
  for i, beat in flourish().beats {
    if shows_mark_at(tab, beat.part, beat.place(size)) { shown.push(i + 1) }
  }

  shown
}

fn is_ringed(tab: BrowserTab, index: Int) -> Bool {
  place = flourish().beats[index].place(newborn_size)
  color_on_stage(tab, place + at(0.0, -20.0)) == (255, 255, 255)
}

test "picking a trick hangs its marks in place of a toy" {
  tab = open_with(with_flourish([]))
  tab.click("Ball")
  expect marks_shown(tab, newborn_size).is_empty()
  tab.click("Teach Flourish")
  expect tab.attribute("Ball", "aria-pressed") == "false"
  expect text_of(tab, ".guide p").starts_with("Pip has to touch the 4 marks of Flourish in order")

  // No mark has been chosen, so the keys move none.
  for _ in 0..4 { tab.press_in(css("#scene"), "up") }
  expect marks_shown(tab, newborn_size) == [1, 2, 3, 4]
  tab.click("Teach Flourish")
  expect marks_shown(tab, newborn_size).is_empty()
}

test "the stage and the shelf show which mark is next" {
  tab = open_with(with_flourish([], is_learned: true))
  tab.click("Teach Flourish")
  expect marks_shown(tab, newborn_size) == [1, 2, 3, 4]
    and is_ringed(tab, 0)
    and not is_ringed(tab, 1)
  expect text_of(tab, ".trick small") == "Next: 1, hand"
  tab.click("Gentle")
  expect becomes_true(30s, () => text_of(tab, ".trick small") == "Next: 2, back foot")
  tab.click("Pause")
  expect marks_shown(tab, newborn_size) == [2, 3, 4] and is_ringed(tab, 1) and not is_ringed(tab, 0)
}

test "the guide says when help holds a trick back" {
  tab = open_with(with_flourish([:reach, :wave]))
  tab.click("Steady the arm")
  tab.click("Teach Flourish")
  expect text_of(tab, ".guide .warning").starts_with("Pip is held back. It can't get to mark 1,")
  expect tab.is_visible("Have a birthday")
  tab.click("Let go and untie all")
  expect tab.count(css(".guide .warning")) == 0 and tab.is_visible("Have a birthday")
}

test "a trick earns a tick and a photo after the gestures' places, and is no gesture" {
  set_time_limit(120s)
  tab = open_with(with_flourish([:reach]))
  expect text_of(tab, ".learned .name") == ""
  tab.click("Teach Flourish")
  tab.click("Time-lapse")
  expect becomes_true(90s, () => text_of(tab, ".thought") == "My very first Flourish!")
  tab.reload()
  expect text_of(tab, ".learned .name") == "Flourish"
    and text_of(tab, ".tally") == "1 of 2 gestures"
  expect text_of(tab, ".album h3")
    == "First reach | First wave | First bow | First kick | First jig | First Flourish"
  tab.click("Encore Flourish")
  expect becomes_true(8s, () => text_of(tab, ".thought") == "Ta-da! Flourish.")
}

test "at a birthday a trick loses its tick, its marks grow, and its encore is botched" {
  tab = open_with(with_flourish([:reach, :wave], is_learned: true))
  tab.click("Have a birthday")
  expect text_of(tab, ".learned .name") == ""
  tab.click("Replace the strings")
  tab.click("Teach Flourish")
  wait(2s)
  expect marks_shown(tab, toddler_size) == [1, 2, 3, 4]
  tab.click("Encore Flourish")
  expect becomes_true(8s, () => text_of(tab, ".thought") == "Er. That was meant to be Flourish.")
}

test "retiring asks first, ends the matinee, and leaves the photo beside a later namesake's" {
  set_time_limit(120s)
  life = with_flourish([:bow], is_learned: true)
  tab = open_bill(life, ["Flourish", "Bow", "Flourish"])
  tab.click("Put on a matinee")
  expect becomes_true(12s, () => text_of(tab, ".placard") == "Act 2 of 3: Bow")
  tab.click("Retire Flourish")
  tab.press("escape")
  expect tab.count(css(".placard")) == 1 and text_of(tab, ".trick .name") == "Flourish"
  tab.click("Retire Flourish")
  tab.click("Retire")
  expect tab.count(css(".placard, .trick")) == 0 and tab.is_focused(css(".tricks"))
  expect text_of(tab, ".verdicts p") == "The matinee was cut short."
  expect text_of(tab, ".bill .name") == "Bow" and saved_life(tab).album == life.album
  tab.click("Encore Flourish from tug {life.puppet.tug_count}")
  expect becomes_true(8s, () => text_of(tab, ".thought") == "Ta-da! Flourish.")

  tab.click("Invent a trick")
  tab.type("Name", "Flourish")
  tab.click("Keep the trick")
  expect text_of(tab, ".learned .name") == "" and text_of(tab, ".repertoire button") == "Bow"
  tab.click("Teach Flourish")
  tab.click("Time-lapse")
  expect becomes_true(60s, () => text_of(tab, ".learned .name") == "Flourish")
  expect text_of(tab, ".snapshot h3") == "First bow | First Flourish | First Flourish"
  expect tab.texts(css(".snapshot p")).map(it => it.ends_with("(retired)")) == [false, true, false]
}

test "a trick whose mark moves in another tab keeps its photo, and is still the one to retire" {
  var life = with_flourish([], is_learned: true)
  tab = open_with(life)
  tab.click("Retire Flourish")
  life.tricks[0].beats[0].x -= 12
  tab.store(:local, "marionette", json.encode(life))
  expect not text_of(tab, ".snapshot p").ends_with("(retired)")
  tab.click("Retire")
  expect saved_life(tab).tricks.is_empty() and text_of(tab, ".snapshot p").ends_with("(retired)")
}

test "carving a new puppet clears its tricks, their ticks and the bill" {
  tab = open_bill(with_flourish([:bow], is_learned: true), ["Flourish", "Bow"])
  tab.click("Put on a matinee")
  for control in ["Carve a new puppet", "Start over"] { tab.click(control) }
  expect tab.count(css(".trick, .bill li .name, .verdicts")) == 0
    and saved_life(tab) == Life { next_trick_id: 1 }
}
