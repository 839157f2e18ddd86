import json
import random
import test_tabs { becomes_true, css, open_blank_tab, open_tab, role, wait }
import ./helpers {
  open_bill, open_nursery, open_on_text, open_with, saved_life, save_before_tricks,
  says_save_is_unread, text_of,
}
import ./life/helpers as lessons { taught, with_flourish }
import ./life/life { Life }
import ./life/nursery { Nursery }

with test_tabs

test "it tugs by itself, about once in 1.3 seconds, until it's paused" {
  tab = open_tab("/")
  tab.set_frame_rate(10)
  expect tab.texts(css(".vitals")) == ["Pip · Newborn · 0 tugs"]
  wait(4200ms)
  expect tab.texts(css(".vitals")) == ["Pip · Newborn · 3 tugs"]
  tab.click("Pause")
  wait(5s)
  expect tab.texts(css(".vitals")) == ["Pip · Newborn · 3 tugs"]
}

test "its tugs and its strings outlast a reload" {
  tab = open_nursery()
  tab.click("Time-lapse")

  // There are four frames in this second, and a time-lapse makes a tug in each.
  wait(1s)
  tab.click("Pause")
  expect saved_life(tab).puppet.tug_count == 4
  tab.click("Tie off the red string")
  tab.type("Where the pink string is tied", "Toe")
  tab.reload()
  expect text_of(tab, ".vitals") == "Pip · Newborn · 4 tugs"
  expect tab.attribute("Tie off the red string", "aria-pressed") == "true"
  expect tab.value("Where the blue string is tied") == "wrist"
}

test "a birthday snaps strings, new ones spoil the wave, and no memory changes meanwhile" {
  life = taught([:bow, :wave])
  tab = open_with(life)
  expect text_of(tab, ".tally") == "2 of 2 gestures"
    and text_of(tab, ".learned small") == "Wave | Bow"
  tab.click("Have a birthday")
  expect text_of(tab, ".vitals").contains("Toddler") and text_of(tab, ".tally") == "0 of 3 gestures"
  expect text_of(tab, ".snapped .name") == "Teal | Violet"
  tab.click("Replace the strings")
  expect tab.value("Where the teal string is tied") == "elbow"
  expect text_of(tab, ".hunch.wrong") == "front foot (wrong) | hand (wrong)"
  expect saved_life(tab).puppet.age == :toddler
  expect saved_life(tab).puppet.memories == life.puppet.memories
  expect saved_life(tab).album == life.album

  tab.click("Ask for a wave")
  expect becomes_true(8s, () => text_of(tab, ".thought") == "Er. That was meant to be a wave.")
}

test "while it's paused in the middle of a tug, no control changes a memory or the album" {
  life = taught([:bow, :wave])
  tab = open_with(life)
  tab.click("Gentle")
  wait(600ms)
  tab.click("Pause")
  expect text_of(tab, ".thought") != "Now, let me see."
  vitals = "{life.puppet.tug_count} tugs"
  controls = [
    "Tie off the red string",
    "Steady the back leg",
    "Let go and untie all",
    "Star",
    "Have a birthday",
    "Replace the strings",
  ]

  for i, control in controls {
    tab.type("Where the violet string is tied", if i % 2 == 0 { "Heel" } else { "Elbow" })
    tab.click(control)
    wait(2s)
    expect text_of(tab, ".vitals").ends_with(" {vitals}")
    expect saved_life(tab).puppet.memories == life.puppet.memories
    expect saved_life(tab).album == life.album
  }
}

test "restringing in a time-lapse keeps every tug" {
  tab = open_nursery()
  tab.click("Time-lapse")
  wait(3s)
  expect text_of(tab, ".vitals") == "Pip · Newborn · 12 tugs"
  earlier = saved_life(tab).puppet.memories.all
  expect earlier.size == 12
  tab.type("Where the violet string is tied", "Heel")
  expect text_of(tab, ".vitals") == "Pip · Newborn · 12 tugs"
  expect saved_life(tab).puppet.memories.all == earlier
}

test "a reload in the middle of a time-lapse loses no tug" {
  tab = open_nursery()
  tab.click("Time-lapse")
  wait(2s)
  expect text_of(tab, ".vitals") == "Pip · Newborn · 8 tugs"
  tab.reload()
  expect text_of(tab, ".vitals") == "Pip · Newborn · 8 tugs"
}

test "restringing in another tab takes no memory from a time-lapse" {
  (playing, idle) = (open_nursery(), open_nursery())
  idle.click("Pause")
  playing.click("Time-lapse")
  wait(2s)
  expect text_of(playing, ".vitals") == "Pip · Newborn · 8 tugs"
  idle.type("Where the violet string is tied", "Heel")
  expect playing.value("Where the violet string is tied") == "heel"
  expect text_of(playing, ".vitals") == "Pip · Newborn · 8 tugs"
  expect saved_life(playing).puppet.memories.all.size == 8
}

test "a grown puppet puts on a show, and the album keeps the ticket" {
  set_time_limit(120s)
  var nursery = Nursery(Life {}), rng = random.new(1)
  lessons.raise(edit nursery, edit rng)
  tab = open_with(nursery.life)
  expect tab.count(css(".ticket")) == 0
  tab.click("Put on a show")
  expect text_of(tab, ".guide p") == "Hush. The house is full, and Pip is on."
  expect becomes_true(40s, () => tab.count(css(".ticket")) == 1)
  last_tug = nursery.life.puppet.tug_count + 14
  expect text_of(tab, ".ticket") == "Opening night: a standing ovation, at tug {last_tug}"
  expect becomes_true(10s, () => text_of(tab, ".guide p").contains("Invent some tricks"))
}

test "starting over asks first" {
  tab = open_with(taught([:bow]))
  tab.click("Carve a new puppet")
  tab.press("escape")
  expect tab.count(css(".snapshot")) == 1
  tab.click("Carve a new puppet")
  tab.click("Start over")
  expect tab.count(css(".snapshot")) == 0 and saved_life(tab) == Life {}
}

test "when another tab saves, this one takes up that puppet and pauses" {
  tab = open_nursery()
  wait(2s)
  life = taught([:bow])
  tab.store(:local, "marionette", json.encode(life))
  wait(3s)
  expect tab.attribute("Pause", "aria-pressed") == "true"
  expect text_of(tab, ".snapshot h3") == "First bow" and saved_life(tab) == life
}

test "two tabs that play at once end up with one puppet" {
  (first, second) = (open_nursery(), open_nursery())
  wait(6s)
  expect [first, second].any(tab => tab.attribute("Pause", "aria-pressed") == "true")
  expect text_of(first, ".vitals") == text_of(second, ".vitals")
}

test "a damaged save is announced and left alone, until a new puppet is accepted" {
  damaged = `{"puppet": 7}`
  tab = open_on_text(damaged)
  for _ in 0..2 {
    wait(10s)
    expect says_save_is_unread(tab) and not tab.screen().contains("newly carved")
    expect text_of(tab, ".vitals") == "Pip · Newborn · 0 tugs"
    expect tab.stored(:local, "marionette") == damaged
    tab.reload()
  }

  tab.click("Carve a new puppet")
  wait(2s)
  expect text_of(tab, ".vitals") == "Pip · Newborn · 1 tug" and not says_save_is_unread(tab)
  expect saved_life(tab).puppet.tug_count == 1
  expect tab.stored(:local, "marionette.unread") == damaged
  tab.reload()
  expect text_of(tab, ".vitals") == "Pip · Newborn · 1 tug" and not says_save_is_unread(tab)
}

test "a save with two strings on one hook can't be read" {
  expect says_save_is_unread(open_on_text(json.encode(Life {}).replace(`"brow"`, `"heel"`)))
}

test "a save from before there were tricks opens as it was, and outlasts being saved again" {
  tab = open_on_text(save_before_tricks())
  tab.click("Pause")
  for _ in 0..2 {
    expect text_of(tab, ".vitals") == "Pip · Toddler · 40 tugs"
    expect text_of(tab, ".learned small") == "Bow" and text_of(tab, ".ticket").ends_with("tug 31")
    expect text_of(tab, ".snapshot :is(h3, p)") == "First bow | Newborn, tug 17"
    expect tab.value("Where the teal string is tied") == "elbow"
    tab.click("Tie off the blue string")
    tab.reload()
    tab.click("Pause")
  }

  life = saved_life(tab)
  expect life.puppet.memories.all.map(it => (it.tug.pulls[2], it.doubts[1])) == [(90, 34)]
  expect life.album.photos.map(it => (it.toy_place.x, it.frames.size)) == [(138.0, 2)]
  expect life.tricks.is_empty() and life.bill.acts().is_empty()
}

test "a first visit has no word of a save, and its newborn begins at once" {
  tab = open_nursery()
  expect not says_save_is_unread(tab)
  wait(2s)
  expect text_of(tab, ".vitals") == "Pip · Newborn · 1 tug"
}

test "it fits a phone, with photos in the album" {
  tab = open_with(taught([:reach, :bow]))
  tab.resize(360, 740)
  expect not tab.overflows_horizontally(css("html"))
}

test "it's silent until it's asked, and plays on with the sound on" {
  tab = open_nursery()
  expect not tab.is_checked("Sound")
  tab.click("Sound")
  wait(5s)
  expect tab.is_checked("Sound") and text_of(tab, ".vitals") == "Pip · Newborn · 3 tugs"
}

test "nothing that's clicked or typed at random breaks it" {
  set_time_limit(120s)
  open_with(taught([:bow, :wave])).run_random_steps(40)
}

test "nor does anything at random break it in a trick's lesson, with a mark chosen" {
  set_time_limit(120s)
  tab = open_bill(with_flourish([:bow], is_learned: true), ["Flourish", "Bow"])
  for control in ["Teach Flourish", "Mark 4"] { tab.click(control) }
  tab.press("left")
  tab.run_random_steps(40)
}

test "nor does anything at random break it during a matinee, with a draft open" {
  set_time_limit(120s)
  tab = open_bill(with_flourish([:bow], is_learned: true), ["Flourish", "Bow", "Flourish"])
  for control in ["Put on a matinee", "Invent a trick"] { tab.click(control) }
  tab.run_random_steps(40)
}
