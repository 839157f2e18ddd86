import json
import ./helpers { flourish, shelve, stretch, taught, with_flourish }
import ./life { Life }
import ./nursery { Nursery }

test "a kept trick joins the shelf, and nothing else changes" {
  life = taught([:bow])
  var nursery = Nursery(life)
  trick = shelve(edit nursery, flourish(name: "  Flourish "))
  expect trick.name == "Flourish" and trick.beats == flourish().beats
  expect nursery.life == Life { ..life, tricks: [trick], next_trick_id: 1 }
  expect json.try_decode<Life>(json.encode(nursery.life)) == nursery.life
}

test "a save from before ids were counted opens, and its next trick gets a new one" {
  life = with_flourish([], is_learned: true)
  older = json.try_decode<Life>(json.encode(life).replace(`,"next_trick_id":1`, ""))
  expect older == Life { ..life, next_trick_id: 0 }
  var nursery = Nursery(older else panic("it opens"))
  expect shelve(edit nursery, flourish(name: "Twin")).id == 1
}

test "a draft that's refused has its reason, and changes nothing" {
  beats = flourish().beats
  nose_on_the_floor = Beat { part: :nose, x: 100, y: 0 }
  (draft, reason) = each(
    (flourish(name: "  flourish "), Refusal.name_taken),
    (flourish(name: "WAVE"), Refusal.name_taken),
    (flourish(name: "\u{a0}jig\u{3000}"), Refusal.name_taken),
    (flourish(name: ""), Refusal.name_blank),
    (flourish(name: "   "), Refusal.name_blank),
    (flourish(name: "a".repeat(21)), Refusal.name_too_long),
    (Draft { name: "Solo", beats: beats[..1] }, Refusal.beat_count),
    (Draft { name: "Epic", beats: beats + beats[..3] }, Refusal.beat_count),
    (Draft { name: "Sniff", beats: beats + [nose_on_the_floor] }, Refusal.out_of_reach(4)),
  )

  var nursery = Nursery(with_flourish([:bow]))
  expect nursery.invent(draft) == reason and nursery.life == with_flourish([:bow])
}

// The foot comes within 23.8 of the third, but it's seen to the nearest whole step, and so is never
// seen to touch it.
test "a mark that's only just out of reach is refused, and one that's just in reach is kept" {
  (x, y, refusal) = each(
    (150, -166, some(Refusal.out_of_reach(1))),
    (200, -216, some(Refusal.out_of_reach(1))),
    (186, -227, some(Refusal.out_of_reach(1))),
    (198, -214, none),
  )

  var draft = stretch(), nursery = Nursery(Life {})
  draft.beats[1] = Beat { part: :front_foot, x, y }
  expect nursery.invent(draft) == refusal
}

test "a name with nothing to see is refused as an empty one is, and any other is kept as typed" {
  blank = each(
    "\u{200b}",
    "\u{200b} \u{2060}",
    "\u{200c}\u{a0}\u{200d}\u{feff}\u{200e}",
    "\u{ad}\u{fe0f}\u{3164}\u{e0020}",
    "\u{1}\u{fff9}",
  )

  var nursery = Nursery(Life {})
  expect nursery.invent(flourish(name: blank)) == Refusal.name_blank
  for name in ["Hop", "👩\u{200d}🚀", "{blank}!"] {
    expect shelve(edit nursery, flourish(name: name)).name == name
  }
}

test "a save with a name that can't be seen still opens" {
  var life = with_flourish([])
  life.tricks[0].name = "\u{200b}"
  expect json.try_decode<Life>(json.encode(life)) == life
}

test "a name is measured in characters, and its case is ignored in any alphabet" {
  var nursery = Nursery(with_flourish([:bow]))
  letter = each("a", "é", "e\u{301}", "Ж", "👍🏽")
  expect nursery.invent(flourish(name: letter.repeat(21))) == Refusal.name_too_long
  expect shelve(edit nursery, flourish(name: " {letter.repeat(20)} ")).name == letter.repeat(20)
  expect nursery.invent(flourish(name: unicode.upper(letter).repeat(20))) == Refusal.name_taken
}

test "the shelf takes six tricks of two to six beats, and no seventh" {
  var nursery = Nursery(with_flourish([:bow]))
  beats = flourish().beats + flourish().beats
  for count in 2..=6 {
    shelve(edit nursery, Draft { name: "{count}", beats: beats[..count] })
  }

  expect nursery.invent(flourish(name: "Seventh")) == Refusal.shelf_full
  expect nursery.life.tricks.map(trick => trick.beats.size) == [4, 2, 3, 4, 5, 6]
}

test "help and snapped strings don't stop a trick from being kept" {
  var nursery = Nursery(taught([:bow, :kick]))
  nursery.grow()
  nursery.toggle_steady(:hand)
  nursery.toggle_tie(:yellow)
  expect not nursery.life.puppet.rig.snapped_cords().is_empty()
  expect nursery.invent(flourish()) is none
}

test "a fresh draft can be kept once it's named, and grows to six different beats and no more" {
  var draft = Draft { ..Draft(), name: "Fresh" }
  expect draft.refusal([]) is none
  draft.remove_beat(0)
  for _ in 0..7 { draft.add_beat() }
  expect Set.of(draft.beats).size == 6 and draft.beats.size == 6 and draft.refusal([]) is none
}
