import test_tabs { becomes_true, css }
import ../helpers { open_nursery, text_of }

with test_tabs

test "a first bow goes in the album with its tug, and can be asked for again" {
  set_time_limit(120s)
  tab = open_nursery()
  expect tab.count(css(".blank")) == 5
  tab.click("Flower")
  tab.click("Time-lapse")
  expect becomes_true(60s, () => text_of(tab, ".thought") == "My very first bow!")
  tab.click("Pause")
  (_, tugs) = text_of(tab, ".vitals").cut_text("Newborn · ")
  expect "{text_of(tab, ".snapshot p")} tugs" == "Newborn, tug {tugs else ""}"
  expect text_of(tab, ".snapshot h3") == "First bow" and tab.count(css(".blank")) == 4
  expect tab.is_visible("Pip's first bow is in the album.")

  tab.click("Encore the bow")
  expect tab.attribute("Flower", "aria-pressed") == "false"
  expect becomes_true(5s, () => text_of(tab, ".thought") == "Ta-da! A bow.")
  tab.type("Where the yellow string is tied", "Heel")
  tab.click("Encore the bow")
  expect becomes_true(5s, () => text_of(tab, ".thought") == "Er. That was meant to be a bow.")
}
