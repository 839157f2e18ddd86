import test_tabs { BrowserTab, becomes_true, css, wait }
import ../body/rig { no_sway }
import ../helpers { expecting_only_its_arm, open_nursery, open_with, text_of }
import ../life/life { Life }
import ../life/puppet { Attempt }
import ../point { at }
import ../senses { slack }
import ./helpers as staging { color_on_stage, wait_for_frame }

with test_tabs

fn gain_in(text: Str) -> Int {
  if text == "" { 0 } else { text.to_int() else panic("not a gain") }
}

test "the place that it goes to practice is one that showed the greatest gain" {
  set_time_limit(120s)
  tab = open_nursery()
  tab.click("Practice")
  expect tab.texts(css(".skill")) == List<Text>.filled(9, "0%")
  for tugs in 9..=14 {
    expect becomes_true(20s, () => text_of(tab, ".vitals").ends_with(" {tugs} tugs"))

    // By now it has chosen its next tug, which hasn't landed.
    wait(750ms)
    best = tab.texts(css(".gain")).map(gain_in).max() else 0
    expect best > 0 and gain_in(text_of(tab, "[aria-current=true] .gain")) == best
    name = text_of(tab, "[aria-current=true] .name").lower_ascii()
    expect text_of(tab, ".thought") == "Practicing: {name}."
  }
}

test "a dot marks where it saw its hand, unless memories are hidden" {
  tab = open_with(expecting_only_its_arm())

  // It has seen its hand at rest, so the dot shows once the hand has left that place.
  for limb in ["body", "front leg", "back leg"] { tab.click("Steady the {limb}") }
  tab.click("Gentle")
  expect becomes_true(6s, () => text_of(tab, ".thought").contains("violet"))
  wait(750ms)
  tab.click("Pause")
  wait(1s)
  (red, green, blue) = color_on_stage(tab, at(49.0, -105.0))
  expect red > 245 and 200 < green < 222 and 110 < blue < 132
  tab.click("Memories")
  wait_for_frame()
  expect color_on_stage(tab, at(49.0, -105.0)) == (0, 0, 0)
}

// At rest the back ankle is at (-13, -9), and its knee's string half pulled takes it to (-84, -32).
// The low patch's spots are then 76, 55 and 77 away, and 23, 21 and 2 away, out of a hopeless 120.
test "a row gives the whole skill, and marks off the part that's new" {
  var life = Life {}
  for _ in 0..10 { _ = life.puppet.tug(Attempt { pulls: slack, sway: no_sway }) }
  _ = life.puppet.tug(Attempt { pulls: [0, 50, 0, 0, 0, 0, 0, 0], sway: no_sway })
  tab = open_with(life)
  tab.click("Practice")
  row = ".patches li:nth-child(8)"
  expect text_of(tab, "{row} :is(.name, .skill, .gain)") == "Back foot low | 87% | +45"
  expect tab.attribute(css("{row} .bar :first-child"), "style")?.contains("width: 42%") == true
  expect tab.attribute(css("{row} .gained"), "style")?.contains("width: 45%") == true
}
