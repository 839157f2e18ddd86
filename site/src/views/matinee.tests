import random
import test_tabs { BrowserTab, becomes_true, css, wait }
import ../body/skeleton { Hook }
import ../helpers { open_bill, saved_life, text_of }
import ../life/helpers as lessons { grown_with_flourish, raised, taught }
import ../life/life { Life }
import ../senses { Cord }

with test_tabs

fn grown() -> Life {
  var rng = random.new(1)
  grown_with_flourish(edit rng).0.life
}

// What the placard says, in turn, until it's taken down.
fn watch(tab: BrowserTab) -> List<Text> {
  var placards = List<Text>()
  while tab.texts(css(".placard")).first() is some(placard) {
    if not placards.has(placard) { placards.push(placard) }
    wait(500ms)
  }

  placards
}

// Goes to the notebook's page for the strings, and comes back to the bill.
fn move_elbow_string(tab: BrowserTab, to: Hook) {
  rig = saved_life(tab).puppet.rig
  cord = Cord.all.first_where(it => rig.hook(it) == :elbow) else panic("no string")
  tab.click("Strings")
  tab.type("Where the {cord.name} string is tied", to.label)
  tab.click("Matinee")
}

test "a matinee names each act, keeps to its bill, and then shows what went right" {
  set_time_limit(120s)
  life = grown()
  tab = open_bill(life, ["Bow", "Bow", "Flourish", "Wave"])
  tab.click("Steady the arm")
  tab.click("Put on a matinee")
  expect tab.attribute("Steady the arm", "aria-pressed") == "false"
  expect text_of(tab, ".guide p") == "Hush. The house is full, and Pip is on."
  tab.focus(css(".bill li:last-child button:first-child"))
  for key in ["space", "up", "up", "up", "space"] { tab.press(key) }
  expect text_of(tab, ".bill .name") == "Wave | Bow | Bow | Flourish"
  expect watch(tab)
    == ["Act 1 of 4: Bow", "Act 2 of 4: Bow", "Act 3 of 4: Flourish", "Act 4 of 4: Wave"]
  expect text_of(tab, ".verdicts p") == "4 of 4 acts went right."
  expect text_of(tab, ".verdicts li")
    == "Bow went right | Bow went right | Flourish went right | Wave went right"
  expect saved_life(tab).puppet.tug_count == life.puppet.tug_count + 12
  expect tab.count(css(".ticket")) == 0

  tab.click("Put on a matinee")
  expect text_of(tab, ".placard") == "Act 1 of 4: Wave"
  tab.reload()
  expect tab.count(css(".placard, .verdicts")) == 0
}

test "a fluffed act is shown, loses its tick, and can go on again" {
  set_time_limit(120s)
  tab = open_bill(grown(), ["Wave", "Bow"])
  move_elbow_string(tab, :front_knee)
  tab.click("Put on a matinee")
  _ = watch(tab)
  expect text_of(tab, ".verdicts :is(p, li)")
    == "1 of 2 acts went right. | Wave was fluffed | Bow went right"
  expect text_of(tab, ".shelf .learned small") == "Reach | Bow | Kick | Jig"
  tab.click("Put on a matinee")
  expect text_of(tab, ".placard") == "Act 1 of 2: Wave"
  tab.click("Star")
  expect text_of(tab, ".verdicts :is(p, li)") == "The matinee was cut short. | Wave | Bow"
}

test "the page says why a matinee can't go on" {
  tab = open_bill(taught([:bow, :kick]), [])
  expect tab.is_disabled("Put on a matinee")
    and text_of(tab, "#hitch") == "There's no act on the bill."
  tab.click("Add Bow to the bill")
  tab.click("Have a birthday")
  expect tab.is_disabled("Put on a matinee") and text_of(tab, "#hitch").contains("snapped strings")
  tab.click("Replace the strings")
  expect text_of(tab, "#hitch") == ""
  tab.click("Put on a matinee")
  expect becomes_true(8s, () => text_of(tab, ".verdicts p") == "1 of 1 act went right.")
}

test "a show clears a matinee's verdicts, and what it fluffed outlasts a matinee but not a reload" {
  set_time_limit(120s)
  rehearse = "Pip fluffed its wave. Rehearse that with the butterfly, and try again."
  tab = open_bill(raised(), ["Bow"])
  tab.click("Put on a matinee")
  _ = watch(tab)
  expect text_of(tab, ".verdicts p") == "1 of 1 act went right."
  move_elbow_string(tab, :heel)
  tab.click("Put on a show")
  while text_of(tab, ".guide p").starts_with("Hush.") {
    expect tab.count(css(".placard, .verdicts")) == 0
    wait(500ms)
  }

  expect text_of(tab, ".guide p") == rehearse and tab.count(css(".placard, .verdicts")) == 0
  tab.click("Put on a matinee")
  expect watch(tab) == ["Act 1 of 1: Bow"] and text_of(tab, ".guide p") == rehearse
  tab.reload()
  expect text_of(tab, ".guide p").starts_with("The strings are crossed now")
}

test "what's fluffed in a matinee isn't put down for a rehearsal" {
  set_time_limit(120s)
  tab = open_bill(raised(), ["Wave"])
  move_elbow_string(tab, :heel)
  tab.click("Put on a matinee")
  expect text_of(tab, "#hitch") == "Changes wait for the next one."
  _ = watch(tab)
  expect text_of(tab, ".verdicts p") == "0 of 1 act went right." and text_of(tab, "#hitch") == ""
  expect text_of(tab, ".guide p").starts_with("The strings are crossed now")
  expect not text_of(tab, ".guide p").contains("Rehearse")
}
