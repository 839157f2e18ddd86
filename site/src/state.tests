import json
import test_tabs { css, wait }
import ./helpers { open_nursery, open_on_text, open_with, saved_life, says_save_is_unread, text_of }
import ./life/helpers as lessons { taught }

with test_tabs

test "a tab that slept through another's saves doesn't erase its photo" {
  tab = open_with(Life {})
  newer = taught([:bow])
  tab.store(:local, "marionette", json.encode(newer), is_heard: false)
  tab.click("Tie off the red string")
  expect saved_life(tab).album.has(:gesture(:bow)) and text_of(tab, ".snapshot h3") == "First bow"
}

test "whatever a tab that's behind does next, it catches up, says so, and saves over nothing" {
  set_time_limit(120s)
  tab = open_with(taught([:bow, :wave]))
  newer = taught([:bow, :wave, :kick])
  tab.store(:local, "marionette", json.encode(newer), is_heard: false)
  match each("Gentle", "Steady the arm", "Have a birthday", "Encore the bow", "restring", "carve") {
    "restring" => tab.type("Where the violet string is tied", "Heel")
    "carve" => for control in ["Carve a new puppet", "Start over"] { tab.click(control) }
    control => tab.click(control)
  }

  wait(2s)
  expect saved_life(tab) == newer
  expect text_of(tab, ".vitals") == "Pip · Newborn · {newer.puppet.tug_count} tugs"
  expect tab.attribute("Pause", "aria-pressed") == "true"
  expect tab.has_text(css("body"), "in another tab")

  // It's no longer behind, so it can save again.
  tab.click("Tie off the red string")
  expect saved_life(tab).puppet.rig.is_tied(:red) and saved_life(tab).album == newer.album
}

test "a tab that couldn't save for a while doesn't then erase what another tab saved" {
  tab = open_with(Life {})
  tab.set_storage_full(true)
  tab.click("Gentle")
  wait(2s)
  newer = taught([:bow])
  tab.store(:local, "marionette", json.encode(newer))
  tab.set_storage_full(false)
  wait(3s)
  expect saved_life(tab) == newer
}

test "with no other tab, what couldn't be saved is saved once there's room" {
  tab = open_with(Life {})
  tab.set_storage_full(true)
  tab.click("Tie off the red string")
  expect tab.has_text(css("body"), "Your changes couldn't be saved on this device.")
  tab.set_storage_full(false)
  tab.click("Tie off the blue string")
  expect Cord.all.filter(cord => saved_life(tab).puppet.rig.is_tied(cord)) == [Cord.red, Cord.blue]
}

test "a save that's damaged while it's open doesn't cost the puppet on the stage" {
  tab = open_with(taught([:bow]))
  tab.store(:local, "marionette", "damaged", is_heard: each(true, false))
  tab.click("Tie off the red string")
  expect saved_life(tab).album.has(:gesture(:bow)) and saved_life(tab).puppet.rig.is_tied(:red)
  expect tab.stored(:local, "marionette.unread") == "damaged"
}

test "however a save is damaged, no other control, key or wait replaces it" {
  set_time_limit(120s)
  good = json.encode(taught([:bow, :kick]))
  damaged = each(
    "",
    "null",
    "not a puppet",
    good[..good.size / 2],
    good.replace(`"newborn"`, `"elder"`),
    good.replace(`"gesture":"kick"`, `"gesture":"bow"`),
  )

  tab = open_on_text(damaged)

  // Tab goes round every control that's offered, and Space works each one.
  for _ in 0..12 {
    tab.press("tab")
    if not tab.is_focused("Carve a new puppet") { tab.press("space") }
    tab.press("escape")
    wait(1s)
    expect tab.stored(:local, "marionette") == damaged
    expect says_save_is_unread(tab) and text_of(tab, ".vitals") == "Pip · Newborn · 0 tugs"
  }
}

test "once a new puppet is accepted, later damage doesn't stop it" {
  tab = open_on_text("damaged")
  tab.click("Carve a new puppet")
  wait(2s)
  expect saved_life(tab).puppet.tug_count == 1
  tab.store(:local, "marionette", "damaged again", is_heard: each(true, false))
  wait(1s)
  expect not says_save_is_unread(tab) and saved_life(tab).puppet.tug_count == 2
}

test "a tab that's waiting takes up a puppet that another has saved, and saves over nothing" {
  tab = open_on_text("damaged")
  (newer, is_heard) = (each(Life {}, taught([:bow])), each(true, false))
  tab.store(:local, "marionette", json.encode(newer), is_heard: is_heard)
  if not is_heard { tab.click("Carve a new puppet") }
  expect not says_save_is_unread(tab) and saved_life(tab) == newer
  expect text_of(tab, ".vitals") == "Pip · Newborn · {newer.puppet.tug_count} tugs"
}

test "a tab that's waiting goes on waiting if the save is damaged in another way" {
  tab = open_on_text("damaged")
  tab.store(:local, "marionette", "damaged again")
  wait(2s)
  expect says_save_is_unread(tab) and tab.stored(:local, "marionette") == "damaged again"
}

test "of two tabs that are waiting, one accepts, and both end up with that puppet" {
  (first, second) = (open_on_text("damaged"), open_nursery())
  expect says_save_is_unread(first) and says_save_is_unread(second)
  first.click("Carve a new puppet")
  wait(3s)
  expect not says_save_is_unread(second) and second.attribute("Pause", "aria-pressed") == "true"
  expect [first, second].all(tab => text_of(tab, ".vitals") == "Pip · Newborn · 2 tugs")
}
