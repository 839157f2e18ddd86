import json
import test_tabs { css }
import ./helpers { open_with, saved_life, text_of }
import ./life/helpers as lessons { taught }

with test_tabs

test "a tab that slept through another's saves doesn't erase its photo" {
  tab = open_with(Life {})
  newer = taught([:bow])
  tab.store(:local, "marionette", json.encode(newer), is_heard: false)
  tab.click("Tie off the red string")
  expect saved_life(tab).album.has(:bow) and text_of(tab, ".snapshot h3") == "First bow"
}
