import test_tabs { BrowserTab, becomes_true, css, wait }
import ../body/rig { no_sway }
import ../body/skeleton { Skeleton, at_rest }
import ../helpers {
  expecting_only_its_arm, on_a_phone, open_nursery, open_with, saved_life, text_of,
}
import ../life/life { Life }
import ../life/puppet { Attempt }
import ../mind/helpers as minds { pulling }
import ../point { Point, at }
import ./helpers as staging { click_stage, color_on_stage, tap_stage, touch_stage, wait_for_frame }

with test_tabs

fn pressed(tab: BrowserTab) -> List<Text> { tab.texts(css(".toggle[aria-pressed=true]")) }

// A newborn that has stood still, and then pulled each string by itself.
fn knowing_its_strings() -> Life {
  var life = Life {}
  for cord in Cord.all {
    for pull in [0, 70] {
      _ = life.puppet.tug(Attempt { pulls: pulling(cord, pull), sway: no_sway })
    }
  }

  life
}

test "it finds out about just the strings that it's left free to pull" {
  tab = open_with(expecting_only_its_arm())
  expect tab.texts(css(".hunch")) == List<Text>.filled(8, "no idea")
  for limb in ["body", "front leg", "back leg"] { tab.click("Steady the {limb}") }
  tab.click("Tie off the pink string")
  tab.click("Gentle")
  expect becomes_true(4s, () => text_of(tab, ".thought") == "What does the violet string do?")
  expect becomes_true(2s, () => text_of(tab, ".thought") == "Oh! The violet string moves my hand.")
  wait(5s)
  expect tab.texts(css(".hunch")) == List<Text>.filled(6, "no idea") + ["hand", "no idea"]
  tab.click("Let go and untie all")
  expect pressed(tab).is_empty() and tab.is_disabled("Let go and untie all")
}

test "moving a string swaps it with another, and the puppet goes on believing what it did" {
  tab = open_nursery()
  wait(14s)
  tab.click("Pause")
  expect tab.texts(css(".hunch"))[6] == "hand"
  tab.type("Where the violet string is tied", "Heel")
  expect tab.value("Where the violet string is tied") == "heel"
  expect tab.value("Where the red string is tied") == "elbow"
  expect text_of(tab, ".hunch.wrong") == "back foot (wrong) | hand (wrong)"
}

const red_list = "Where the red string is tied"

// What the eight lists say, from red to pink.
fn shown_hooks(tab: BrowserTab) -> Text {
  Cord.all.map(cord => tab.value("Where the {cord.name} string is tied")).join(" ")
}

const at_birth = "heel back_knee spine brow front_knee toe elbow wrist"

fn press_all(tab: BrowserTab, keys: Str) {
  for key in keys.split(' ') { tab.press(key) }
}

test "going down three hooks by keyboard swaps just two strings, and changes no memory" {
  life = knowing_its_strings()
  tab = open_with(life)
  tab.focus(red_list)
  press_all(tab, "down down down enter")
  swapped = "brow back_knee spine heel front_knee toe elbow wrist"
  expect shown_hooks(tab) == swapped and saved_life(tab).puppet.memories == life.puppet.memories
  tab.reload()
  expect shown_hooks(tab) == swapped
}

test "going down three hooks and back, and leaving the list, moves nothing" {
  tab = open_with(Life {})
  tab.focus(red_list)
  press_all(tab, "down down down up up up tab")
  expect shown_hooks(tab) == at_birth and saved_life(tab) == Life {}
}

type Opening = left_closed | opened_by_key | opened_by_mouse
type Ending = enter | escape | tab | click_away
type BrowsingKey = down | up | left | right | home | end | b | e | s | t
type BrowsingKeys = List<BrowsingKey> where it.size <= 6

test "no key moves a string but Enter, which makes just the one swap that a mouse would" (
  cord: Cord,
  opening: Opening,
  keys: BrowsingKeys,
  ending: Ending,
) {
  set_time_limit(120s)
  (tab, list) = (open_with(Life {}), "Where the {cord.name} string is tied")
  match opening {
    :left_closed => tab.focus(list)
    :opened_by_key => tab.press_in(list, "space")
    :opened_by_mouse => tab.click(list)
  }

  for key in keys {
    tab.press(key.name)
    expect saved_life(tab) == Life {}
  }

  if ending == :click_away { tab.click("Pause") } else { tab.press(ending.name) }
  var expected = Life {}
  if ending == :enter and Hook.from_name(tab.value(list)) is some(hook) {
    expected.puppet.rehook(cord, hook)
  }

  expect saved_life(tab) == expected
  expect shown_hooks(tab) == Cord.all.map(each => expected.puppet.rig.hook(each).name).join(" ")
}

test "Escape drops a choice, even in a list that's open" {
  tab = open_with(Life {})
  if each(true, false) { tab.click(red_list) } else { tab.press_in(red_list, "space") }
  press_all(tab, "down down escape")
  expect shown_hooks(tab) == at_birth and saved_life(tab) == Life {}
}

test "a hook that's been typed shows as a choice, and the page says how to confirm or drop it" {
  tab = open_with(Life {})
  tab.focus(red_list)
  press_all(tab, "b r")
  expect tab.value(red_list) == "brow" and tab.count(css("select.unconfirmed")) == 1
  expect text_of(tab, "#hook-keys").contains("press Enter to move the string, or Escape to cancel")
  (key, hook) = each(("enter", Hook.brow), ("escape", Hook.heel), ("tab", Hook.heel))
  tab.press(key)
  expect tab.value(red_list) == hook.name and saved_life(tab).puppet.rig.hook(:red) == hook
  expect tab.count(css("select.unconfirmed")) == 0
}

test "in a list that's open, one Enter picks a hook" {
  tab = open_with(Life {})
  tab.press_in(red_list, each("space", "enter", "alt+down"))
  press_all(tab, "down down down enter")
  expect saved_life(tab).puppet.rig.hook(:red) == :brow
}

test "a name with a space in it can be typed" {
  tab = open_with(Life {})
  tab.focus(red_list)
  press_all(tab, "f r o n t space k enter")
  expect shown_hooks(tab) == "front_knee back_knee spine brow heel toe elbow wrist"
  expect saved_life(tab).puppet.rig.hook(:red) == :front_knee
}

test "a click or a tap on a hook moves the string at once, whatever the keyboard had chosen" {
  tab = open_with(Life {})
  tab.focus(red_list)
  press_all(tab, each("down", "down down down", "b"))
  brow = css(".string:first-child option", text: "Brow")
  is_touch = each(false, true)
  for target in [red_list, brow] {
    if is_touch { tab.tap(target) } else { tab.click(target) }
  }

  expect shown_hooks(tab) == "brow back_knee spine heel front_knee toe elbow wrist"
  expect saved_life(tab).puppet.rig.hook(:red) == :brow
}

test "it isn't called wrong for thinking that the spine's string moves its hand" {
  tab = open_with(knowing_its_strings())
  tab.type("Where the violet string is tied", "Spine")
  expect tab.texts(css(".hunch"))[Int(Cord.violet)] == "hand"
}

test "on any hook, a hunch is marked wrong just if lifting that hook leaves the part still" {
  set_time_limit(120s)
  tab = open_with(knowing_its_strings())
  beliefs = [
    (Cord.violet, Part.hand),
    (Cord.green, Part.nose),
    (Cord.teal, Part.front_foot),
    (Cord.red, Part.back_foot),
  ]

  for (cord, part) in beliefs {
    for hook in Hook.all {
      tab.type("Where the {cord.name} string is tied", hook.label)
      var pose = at_rest
      pose[Int(hook)] = 1.0
      is_still = Skeleton(pose, 1.0).tip(part) == Skeleton(at_rest, 1.0).tip(part)
      expect tab.texts(css(".hunch"))[Int(cord)]
        == if is_still { "{part.label} (wrong)" } else { "{part.label}" }
    }
  }
}

test "a click on a limb steadies it with a glove, and a click on a reel ties it off" {
  tab = open_nursery()
  tab.click("Pause")
  click_stage(tab, at(-13.0, -50.0))
  wait_for_frame()
  expect pressed(tab) == ["back leg"]
  expect color_on_stage(tab, at(-31.0, -46.0)) == (255, 255, 255)
  click_stage(tab, at(-13.0, -50.0))
  wait_for_frame()
  expect pressed(tab).is_empty()
  expect color_on_stage(tab, at(-31.0, -46.0)) != (255, 255, 255)

  click_stage(tab, at(110.0, -370.0))
  expect tab.attribute("Tie off the pink string", "aria-pressed") == "true"
}

test "a touch on a limb that's interrupted does nothing, and the next one works" {
  (tab, trunk) = (on_a_phone(Life {}, []), at(-3.0, -188.0))
  touch_stage(tab, trunk)
  tab.cancel_touch()
  expect pressed(tab).is_empty()
  tap_stage(tab, trunk)
  expect pressed(tab) == ["body"]
}

fn is_pink_at(tab: BrowserTab, place: Point) -> Bool {
  (red, green, blue) = color_on_stage(tab, place)
  red > 240 and 135 < green < 160 and 195 < blue < 220
}

test "a string and its knot are drawn to the hook that it's really on" {
  tab = open_nursery()
  tab.click("Pause")
  wait_for_frame()
  knee = at(13.0, -71.0)
  below_the_bar = List.filled_by(40, i => 50.0 + F64(i))
  expect not is_pink_at(tab, knee)
  expect not below_the_bar.any(x => is_pink_at(tab, at(x, -300.0)))

  tab.type("Where the pink string is tied", "Brow")
  wait_for_frame()
  expect below_the_bar.any(x => is_pink_at(tab, at(x, -300.0)))
  tab.type("Where the pink string is tied", "Front knee")
  wait_for_frame()
  expect is_pink_at(tab, knee)
}
