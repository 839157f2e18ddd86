import test_tabs { css, open_tab, wait }

with test_tabs

test "it tugs by itself, about once in 1.3 seconds, until it's paused" {
  tab = open_tab("/")
  tab.set_frame_rate(10)
  expect tab.texts(css(".vitals")) == ["Pip · Newborn · 0 tugs"]
  wait(4200ms)
  expect tab.texts(css(".vitals")) == ["Pip · Newborn · 3 tugs"]
  tab.click("Pause")
  wait(5s)
  expect tab.texts(css(".vitals")) == ["Pip · Newborn · 3 tugs"]
}
