// Whole lives. Luck plays a part in each, so most of these count how twenty of them turn out.
import random { Rng }
import ../body/rig { no_sway }
import ../mind/curiosity { take_stock }
import ../mind/plan { Goal, Plan }
import ../senses { Cord, Part, cord_count, part_count, slack }
import ./act { Act }
import ./helpers { finish_routine, leave, raise, school, teach }
import ./nursery { Nursery }
import ./puppet { Attempt, Reach }

const lives = 20

fn is_show_faultless(edit nursery: Nursery, edit rng: Rng) -> Bool {
  nursery.start_show()
  finish_routine(edit nursery, edit rng) == :ovation
}

fn raised_to_ovation(edit rng: Rng, steadied: Bool) -> Nursery {
  var nursery = Nursery(Life {})
  raise(edit nursery, edit rng, steadied: steadied)
  while not is_show_faultless(edit nursery, edit rng) {
    for gesture in nursery.fluffed_in_show() { teach(edit nursery, gesture, edit rng) }
  }

  nursery
}

// How many lives have a faultless show, once the help has been left on for each number of tugs.
// It's tried on puppets that were steadied in their lessons, and on ones that weren't.
fn faultless_shows(spells: [Int], help: fn(edit Nursery)) -> List<Int> {
  steadied = each(true, false)
  var counts = List.filled(spells.size, 0)
  for seed in 1..=lives {
    var rng = random.new(seed), nursery = raised_to_ovation(edit rng, steadied), tugs = 0
    help(edit nursery)
    for i, spell in spells {
      leave(edit nursery, spell - tugs, edit rng)
      tugs = spell
      var on_stage = copy nursery
      if is_show_faultless(edit on_stage, edit rng) { counts[i] += 1 }
    }
  }

  counts
}

fn steady_all_but_the_arm(edit nursery: Nursery) {
  for part in [Part.nose, Part.front_foot, Part.back_foot] { nursery.toggle_steady(part) }
}

test "it can still put on a show after its body and legs are held for 300, 600 or 2,000 tugs" {
  set_time_limit(10m)
  counts = faultless_shows([300, 600, 2000], steady_all_but_the_arm)
  for count in counts { expect count >= 16 }
}

test "it can still put on a show after its body and legs are held with the star left out" {
  set_time_limit(10m)
  counts = faultless_shows([600], (edit nursery) => {
    steady_all_but_the_arm(edit nursery)
    nursery.dangle(:gesture(:reach))
  })

  expect counts[0] >= 16
}

test "it can still put on a show after all but its arm's strings are tied off" {
  set_time_limit(10m)
  counts = faultless_shows([600], (edit nursery) => {
    for cord in Cord.all {
      if nursery.life.puppet.rig.hook(cord).part != :hand { nursery.toggle_tie(cord) }
    }
  })

  expect counts[0] >= 16
}

test "it can still put on a show after its arm is held" {
  set_time_limit(10m)
  expect faultless_shows([600], (edit nursery) => nursery.toggle_steady(:hand))[0] >= 16
}

data Help { tied: [Bool; cord_count], steadied: [Bool; part_count] }

fn give(edit nursery: Nursery, help: Help) {
  nursery.let_go()
  for i, cord in Cord.all {
    if help.tied[i] { nursery.toggle_tie(cord) }
  }

  for i, part in Part.all {
    if help.steadied[i] { nursery.toggle_steady(part) }
  }
}

// A grown puppet that has played on today's strings alone, so that all its memories are true.
fn self_taught(tugs: Int, edit rng: Rng) -> Nursery {
  var life = Life {}
  while life.puppet.age != :trouper {
    life.grow()
    life.puppet.replace_snapped()
  }

  var nursery = Nursery(life)
  leave(edit nursery, tugs, edit rng)
  nursery
}

fn skills(nursery: Nursery) -> List<Int> {
  take_stock(nursery.life.puppet.memories.all, 1.0).map(progress => progress.skill)
}

// How far it thinks that each string moves the part that it's really on.
fn hunch_sizes(nursery: Nursery) -> List<F64> {
  puppet = nursery.life.puppet
  Cord.all.map(cord => puppet.hunches().effect(cord, puppet.rig.hook(cord).part))
}

test "no help, with any toy or none, wears away a skill or a hunch" (
  first: Help,
  second: Help,
  toy: Gesture?,
  seed: Int,
) {
  set_time_limit(2m)
  var rng = random.new(seed), nursery = self_taught(200, edit rng)
  nursery.dangle(toy.map(gesture => Act.gesture(gesture)))
  for help in [first, second] {
    give(edit nursery, help)
    (skills_before, sizes_before) = (skills(nursery), hunch_sizes(nursery))

    // By the end, it has made more tugs than it can keep.
    leave(edit nursery, 350, edit rng)

    // A newer tug may take the place of one that came a little nearer.
    for i, skill in skills(nursery) { expect skill >= skills_before[i] - 10 }

    // A straight line fits a bending arm only roughly, so the size drifts with where it has been
    // playing. Below 28, a string would seem to do nothing.
    for i, size in hunch_sizes(nursery) {
      if nursery.life.puppet.rig.is_stuck(Cord.all[i]) {
        expect size >= min(sizes_before[i] / 2.0, 28.0)
      }
    }
  }
}

test "a true plan casts no doubt for being held back, however little Pip knows" (
  help: Help,
  tugs: u8,
  seed: Int,
) {
  set_time_limit(2m)
  var rng = random.new(seed), nursery = self_taught(1 + Int(tugs) % 60, edit rng)
  give(edit nursery, help)
  for source, memory in nursery.life.puppet.memories.all {
    for part in Part.all {
      place = memory.tug.place(part)
      plan = Plan { sources: [source], pulls: memory.tug.pulls, expected: place }
      reach = Reach { goal: Goal { part, place }, plan, manner: :exact }
      var held = copy nursery.life.puppet
      expect held.tug(Attempt { pulls: plan.pulls, sway: no_sway, reach }).surprise == 0
    }
  }
}

test "two puppets with the same 500 memories forget the same older one, however they're strung" {
  var rng = random.new(each(1..=3)), nursery = self_taught(200, edit rng)
  steady_all_but_the_arm(edit nursery)
  leave(edit nursery, 400, edit rng)
  nursery.let_go()
  earlier = nursery.life.puppet.memories.all
  var one = copy nursery.life.puppet, other = copy nursery.life.puppet
  one.rehook(:red, :wrist)
  other.rehook(:green, :heel)
  expect one.rig != other.rig
  _ = one.tug(Attempt { pulls: slack, sway: no_sway })
  _ = other.tug(Attempt { pulls: slack, sway: no_sway })

  kept = one.memories.all
  expect other.memories.all == kept and earlier.size == 500 and kept.size == 500
  forgotten = List.filled_by(499, i => kept[i] == earlier[i]).find(false) else 499
  expect 0 < forgotten < 400 and kept[forgotten..499] == earlier[forgotten + 1..]
}

// How many tugs the twelve lessons after infancy take, with long free play before each birthday.
// This is the longer of the two middle lives.
fn median_schooling(steadied: Bool) -> Int {
  var totals = List<Int>()
  for seed in 1..=lives {
    var nursery = Nursery(Life {}), rng = random.new(seed), total = 0
    school(edit nursery, edit rng, steadied)
    while nursery.life.can_grow() {
      leave(edit nursery, 600, edit rng)
      nursery.grow()
      nursery.replace_snapped()
      if nursery.life.puppet.age == :toddler {
        var on_stage = copy nursery, luck = copy rng
        on_stage.encore(:gesture(:wave))
        expect finish_routine(edit on_stage, edit luck) == :botched(:gesture(:wave))
      }

      before = nursery.life.puppet.tug_count
      school(edit nursery, edit rng, steadied)
      total += nursery.life.puppet.tug_count - before
    }

    totals.push(total)
  }

  totals.sorted()[lives / 2]
}

test "with a full memory, a birthday still spoils its wave, and it relearns in 270 tugs" {
  set_time_limit(10m)
  expect median_schooling(false) <= 270
}

test "with a full memory, it relearns in 150 tugs if its idle limbs are steadied" {
  set_time_limit(10m)
  expect median_schooling(true) <= 150
}
