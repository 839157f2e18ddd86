import json
import ../body/rig { no_sway }
import ../mind/plan { Goal, Plan }
import ../senses { slack }
import ./life { Life }

const raise_arm = Attempt { pulls: [0, 0, 0, 0, 0, 0, 80, 0], sway: no_sway }

fn stuck_cords(puppet: Puppet) -> List<Cord> {
  Cord.all.filter(cord => puppet.memories.stuck()[Int(cord)])
}

test "a surprise casts doubt on the plan's oldest memory and those before it, for that part alone" {
  var puppet = Puppet()
  raised = puppet.tug(raise_arm).tug.place(:hand)
  for _ in 0..3 { _ = puppet.tug(raise_arm) }
  plan = Plan { sources: [2, 1], pulls: raise_arm.pulls, expected: raised }
  reach = Reach { goal: Goal { part: :hand, place: raised }, plan, manner: :exact }
  expect puppet.tug(Attempt { ..raise_arm, reach }).surprise == 0

  puppet.rehook(:violet, :front_knee)
  expect puppet.tug(Attempt { ..raise_arm, reach }).surprise > 100
  expect puppet.memories.all.map(memory => memory.doubt(:hand) > 100.0)
    == [true, true, false, false, false, false]
  expect puppet.memories.all.all(memory => memory.doubt(:front_foot) == 0.0)
}

test "it can't grow again until its snapped strings are replaced" {
  var life = Life {}
  life.grow()
  life.mastered = [:gesture(:reach), :gesture(:bow), :gesture(:jig)]
  expect not life.can_grow()
  life.puppet.replace_snapped()
  expect life.can_grow()
}

test "it finds a string stuck by pulling it, and feels it come free at its next tug" {
  var puppet = Puppet()
  stand = Attempt { pulls: slack, sway: no_sway }
  puppet.toggle_steady(:hand)
  puppet.toggle_tie(:red)
  _ = puppet.tug(stand)
  expect stuck_cords(puppet) == [Cord.red]
  for attempt in [raise_arm, stand] { _ = puppet.tug(attempt) }
  expect stuck_cords(puppet) == [Cord.red, Cord.violet]
  puppet.let_go()
  expect stuck_cords(puppet) == [Cord.red, Cord.violet]
  _ = puppet.tug(stand)
  expect stuck_cords(puppet).is_empty()
}

test "a tug that was saved before it felt stuck strings is still read" {
  saved = `{"pulls":[0,0,0,0,0,0,80,0],"seen":[{"x":1,"y":2},{},{},{}]}`
  expect json.try_decode<Tug>(saved)?.stuck == [false; 8]
}

test "a miss for want of a stuck string is no surprise, even if it has no idea what that does" {
  var puppet = Puppet()
  raised = puppet.tug(raise_arm).tug.place(:hand)
  expect puppet.hunches().part_moved_by(:violet) is none
  if each(true, false) { puppet.toggle_tie(:violet) } else { puppet.toggle_steady(:hand) }
  plan = Plan { sources: [0], pulls: raise_arm.pulls, expected: raised }
  reach = Reach { goal: Goal { part: :hand, place: raised }, plan, manner: :exact }
  expect puppet.tug(Attempt { ..raise_arm, reach }).surprise == 0
  expect puppet.memories.all[0].doubts == [0, 0, 0, 0]
}
