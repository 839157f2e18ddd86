import random
import ../mind/plan { Plan }
import ../point { at }
import ../senses { Part }
import ./gesture { usual_place }
import ./puppet { Puppet }

fn play(edit puppet: Puppet, tugs: Int, seed: Int) {
  var rng = random.new(seed)
  for _ in 0..tugs {
    _ = puppet.tug(free_play(puppet.memories, puppet.age, edit rng).attempt)
  }
}

fn skill(puppet: Puppet, part: Part) -> Int {
  stock =
    curiosity.take_stock(puppet.memories.all, puppet.size()).filter(it => it.patch.part == part)
  stock.sum(it => it.skill) / stock.size
}

fn right_hunches(puppet: Puppet) -> Int {
  Cord.all.count(cord => puppet.hunches().part_moved_by(cord) == puppet.rig.hook(cord).part)
}

test "a newborn looks at itself, and tries each free string once, before it practices" {
  var puppet = Puppet(), rng = random.new(1), tried = List<Cord>()
  puppet.toggle_tie(:green)
  expect free_play(puppet.memories, puppet.age, edit rng).purpose == :look
  play(edit puppet, 1, 1)
  loop {
    intent = free_play(puppet.memories, puppet.age, edit rng)
    :babble(cord) = intent.purpose else break
    tried.push(cord)
    _ = puppet.tug(intent.attempt)
  }

  expect tried.sorted_by(cord => Int(cord)) == Cord.all.filter(cord => cord != :green)
}

test "at every age, what it aims at is inside the ring that's drawn for the place that it names" {
  (age, patch) = (each(Age.all), each(Patch.all))
  center = at(patch.x * age.size, patch.y * age.size)
  expect patch.center(age.size) == center
  expect patch.spots(age.size).map(spot => (spot.distance(center) / age.size).round())
    == [18.0, 18.0, 18.0]
  expect 18.0 < curiosity.patch_radius
}

test "a newborn with every string tied off comes to no harm" {
  var puppet = Puppet()
  for cord in Cord.all { puppet.toggle_tie(cord) }
  play(edit puppet, 20, 1)
  expect puppet.memories.all.all(memory => memory.tug.pulls == slack)
}

test "left alone, it learns what its strings do, and gets good with every part" {
  var puppet = Puppet()
  play(edit puppet, 200, each(1..=3))
  expect right_hunches(puppet) >= 7
  expect Part.all.all(part => skill(puppet, part) >= 80)
}

test "it believes the old wiring until its own tugs show it the new" {
  var puppet = Puppet()
  play(edit puppet, 120, each(1..=3))
  puppet.grow()
  puppet.replace_snapped()
  expect puppet.rig.hook(:violet) == :front_knee
  expect puppet.hunches().part_moved_by(:violet) == Part.hand
  play(edit puppet, 200, 9)
  expect puppet.hunches().part_moved_by(:violet) == Part.front_foot
  expect puppet.hunches().part_moved_by(:teal) == Part.hand
}

test "after one tug of each string, it has no false ideas" {
  var puppet = Puppet()
  play(edit puppet, 9, each(1..=20))
  for cord in Cord.all {
    if puppet.hunches().part_moved_by(cord) is some(part) {
      expect part == puppet.rig.hook(cord).part
    }
  }
}

fn plan_for_star(puppet: Puppet) -> Plan? {
  var rng = random.new(1)
  goal = Goal { part: :hand, place: usual_place(:reach) * puppet.size() }
  reach_for(puppet.memories, goal, :exact, edit rng)?.reach?.plan
}

test "moving a string to a held limb changes no plan, until it has tugged that string" {
  var puppet = Puppet()
  play(edit puppet, 80, each(1..=20))
  before = plan_for_star(puppet) else panic("it has memories")
  puppet.toggle_steady(:back_foot)
  puppet.rehook(:violet, :heel)
  expect plan_for_star(puppet) == before

  _ = puppet.tug(Attempt { pulls: [50, 50, 50, 50, 50, 50, 0, 50], sway: no_sway })
  expect not puppet.memories.stuck()[Int(Cord.violet)]
  _ = puppet.tug(Attempt { pulls: before.pulls, sway: no_sway })
  expect puppet.memories.stuck()[Int(Cord.violet)]
  expect plan_for_star(puppet) != before
}
