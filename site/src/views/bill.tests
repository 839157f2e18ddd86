import test_tabs { css }
import ../helpers { open_bill, saved_life, text_of }
import ../life/helpers as lessons { with_flourish }
import ../life/life { Life }

with test_tabs

fn handle(act: Int) -> Text { css(".bill li:nth-child({act}) button:first-child") }

test "acts are added, moved by key or pointer, and removed, and the bill outlasts a reload" {
  life = with_flourish([:bow, :wave], is_learned: true)
  tab = open_bill(life, ["Bow", "Flourish", "Bow", "Wave"])
  expect text_of(tab, ".repertoire button") == "Wave | Bow | Flourish"
  tab.focus(handle(1))
  for key in ["space", "down", "down", "down", "space"] { tab.press(key) }
  expect text_of(tab, ".bill .name") == "Flourish | Bow | Wave | Bow" and tab.is_focused(handle(4))
  tab.drag(handle(3), handle(1))
  expect text_of(tab, ".bill .name") == "Wave | Flourish | Bow | Bow"
  tab.click("Add Flourish to the bill")
  tab.click("Remove act 2, Flourish")
  tab.reload()
  tab.click("Matinee")
  expect text_of(tab, ".bill .name") == "Wave | Bow | Bow | Flourish"
  expect saved_life(tab) == Life { ..life, bill: saved_life(tab).bill }
}

test "a trick with no photo isn't offered, and a ninth act can't be added" {
  tab = open_bill(with_flourish([:bow]), List.filled(8, "Bow"))
  expect text_of(tab, ".repertoire button") == "Bow" and tab.is_disabled("Add Bow to the bill")
  tab.press("enter")
  expect tab.count(css(".bill .name")) == 8
    and text_of(tab, ".bill .hint").starts_with("The bill is full")
  tab.resize(360, 740)
  expect not tab.overflows_horizontally(css("html"))
}
