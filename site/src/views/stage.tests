import test_tabs { becomes_true, css }
import ../helpers { open_nursery, open_with, text_of }
import ../life/helpers as lessons { raised, taught }
import ../point { at }
import ./helpers as staging {
  click_stage, color_on_stage, drag, point_at_stage, press_stage, shows_star_at, wait_for_frame,
}

with test_tabs

test "a toy can be hung, dragged, nudged by keys and put away" {
  tab = open_nursery()
  tab.click("Pause")
  tab.click("Star")
  expect shows_star_at(tab, at(132.0, -237.0))

  // It's picked up by its edge, and keeps that distance from the pointer.
  drag(tab, at(152.0, -237.0), at(220.0, -300.0))
  point_at_stage(tab, at(240.0, -100.0))
  expect shows_star_at(tab, at(200.0, -300.0)) and not shows_star_at(tab, at(132.0, -237.0))

  for _ in 0..4 { tab.press_in(css("#scene"), "down") }
  expect shows_star_at(tab, at(200.0, -252.0))
  tab.click("Star")
  expect not shows_star_at(tab, at(200.0, -252.0))
}

test "pressing on the empty stage brings the toy there, but it can't be dragged out of sight" {
  tab = open_nursery()
  tab.click("Pause")
  tab.click("Star")
  press_stage(tab, at(-200.0, -100.0))
  expect shows_star_at(tab, at(-200.0, -100.0))
  point_at_stage(tab, at(-400.0, -100.0))
  tab.pointer_up()
  expect shows_star_at(tab, at(-270.0, -100.0))
}

test "a toy has no small steps, and stays off the floor" {
  set_time_limit(120s)
  tab = open_with(raised())
  tab.click("Star")
  for _ in 0..2 { tab.press_in(css("#scene"), "shift+left") }
  expect shows_star_at(tab, at(150.0, -312.0))
  expect text_of(tab, ".guide p") == "That wouldn't count as a reach. Hang the star farther out."
  for _ in 0..30 { tab.press("down") }
  expect shows_star_at(tab, at(150.0, -20.0))
}

test "the back bell can be dragged, and the other mirrors it" {
  set_time_limit(120s)
  tab = open_with(raised())
  tab.click("Bells")
  drag(tab, at(-122.0, -78.0), at(-100.0, -40.0))
  wait_for_frame()
  for x in [-100.0, 100.0] { expect color_on_stage(tab, at(x, -40.0)) == (240, 194, 75) }
  expect text_of(tab, ".guide p") == "That wouldn't count as a jig. Hang the bells higher."
}

test "tempted by the flower, it learns to bow" {
  tab = open_nursery()
  expect tab.count(css(".learned")) == 0
  tab.click("Flower")
  tab.click("Time-lapse")
  expect becomes_true(60s, () => text_of(tab, ".learned small") == "Bow")
}

test "the guide says what's wrong with where a toy hangs" {
  tab = open_nursery()
  tab.click("Pause")
  tab.click("Flower")
  expect text_of(tab, ".guide p").starts_with("Pip has to touch the flower twice in a row")
  tab.click("Steady the body")
  expect text_of(tab, ".guide p").ends_with("since a string that it needs is tied off or held.")
  press_stage(tab, at(138.0, -172.0))
  point_at_stage(tab, at(62.0, -244.0))
  expect text_of(tab, ".guide p") == "That wouldn't count as a bow. Hang the flower lower."
  point_at_stage(tab, at(-200.0, -400.0))
  expect text_of(tab, ".guide p").starts_with("Pip could never get to the flower there.")
}

test "a warning about a toy leaves a birthday that has been earned, and offers no other" {
  is_ready = each(true, false)
  tab = open_with(if is_ready { taught([:reach, :wave]) } else { taught([:reach]) })
  for control in ["Steady the body", "Flower"] { tab.click(control) }
  expect text_of(tab, ".guide .warning").starts_with("Pip can't get to the flower")
  expect text_of(tab, ".guide button") == if is_ready { "Have a birthday" } else { "" }
  if not is_ready { return }
  tab.click("Have a birthday")
  expect text_of(tab, ".vitals").contains("Toddler")
}

test "a warning about a toy leaves a show that has been earned" {
  set_time_limit(120s)
  tab = open_with(raised())
  tab.click("Star")
  click_stage(tab, at(-200.0, -400.0))
  expect text_of(tab, ".guide .warning").starts_with("Pip could never get to the star there.")
  expect text_of(tab, ".guide button") == "Put on a show"
  tab.click("Put on a show")
  expect text_of(tab, ".guide p").starts_with("Hush.") and text_of(tab, ".guide button") == ""
}
