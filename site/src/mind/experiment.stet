// Trying something new, and being surprised by the result.
import random { Rng }
import ../senses { Cord, Part, Pulls, Stuck, Tug, effort, slack }
import ./hunches { Hunches }
import ./memory { Doubt, Memories, greatest_doubt }
import ./plan { Goal, Plan }

// Every string gets this much attention, however useless it seems. The puppet may be wrong.
const open_mind = 22.0

const leap_chance = 0.2

// Swaying and blending explain a miss of this much, so it's no surprise.
const everyday_miss = 24.0

// No string moves a part faster than by this much for a full pull.
const greatest_effect = 350.0

// The strings that it's free to pull, and doesn't remember ever pulling.
pub fn untried_cords(memories: Memories, stuck: Stuck) -> List<Cord> {
  Cord.all.filter(cord => not stuck[Int(cord)] and not memories.has_tugged(cord))
}

// A good pull on one string, to see what it does.
pub fn babble(cord: Cord, edit rng: Rng) -> Pulls {
  var pulls = slack
  pulls[Int(cord)] = rng.between(35, 70)
  pulls
}

// A variation on a plan. The farther the plan falls short of its goal, the bolder this is.
pub fn vary(plan: Plan, goal: Goal, hunches: Hunches, stuck: Stuck, edit rng: Rng) -> Pulls {
  var pulls = plan.pulls

  // It lets out the strings that don't seem to help, so that its gestures get tidier with time.
  for i, cord in Cord.all {
    if hunches.effect(cord, goal.part) < open_mind { pulls[i] = pulls[i] / 2 }
  }

  // Small changes can circle a goal for ever, so now and then it starts afresh.
  if rng.chance(leap_chance) {
    for i, cord in Cord.all {
      if hunches.effect(cord, goal.part) >= open_mind { pulls[i] = rng.between(0, 100) }
    }
  }

  interest = Cord.all.map(cord => {
    if stuck[Int(cord)] { 0.0 } else { open_mind + hunches.effect(cord, goal.part).sqrt() * 4.0 }
  })

  boldness = (10.0 + 0.4 * plan.expected.distance(goal.place)).clamp(10.0, 45.0)
  for _ in 0..3 {
    i = rng.weighted(interest) else break

    // A slack string can only be pulled in, so a change that would let it out is turned round.
    pulls[i] = (F64(pulls[i]) + boldness * rng.normal()).abs().to_int_clamped(0, 100)
  }

  pulls
}

// The same tug without the flailing. A string that's known for another part is kept only if it
// makes a great difference to this one, as the spine's does to the hand.
pub fn tidy(pulls: Pulls, part: Part, hunches: Hunches) -> Pulls {
  var tidied = slack
  for i, cord in Cord.all {
    is_for_another = hunches.part_moved_by(cord) is some(other) and other != part
    least = if is_for_another { 4.0 * open_mind } else { open_mind }
    if hunches.effect(cord, part) >= least { tidied[i] = pulls[i] }
  }

  tidied
}

// Whether a plan should work, but hauls on a good deal that it doesn't need.
pub fn is_worth_tidying(plan: Plan, goal: Goal, hunches: Hunches) -> Bool {
  waste = effort(plan.pulls) - effort(tidy(plan.pulls, goal.part, hunches))
  waste >= 50 and plan.expected.distance(goal.place) <= everyday_miss
}

// How much farther a part ended up from where it was expected than the tug can account for.
pub fn surprise(plan: Plan, part: Part, tug: Tug, hunches: Hunches) -> Doubt {
  var allowance = everyday_miss + 1.5 * hunches.shift(part, plan.pulls, tug.pulls)

  // It can't test its hunch about a string that won't budge, so it allows for the worst.
  for i, cord in Cord.all {
    if tug.stuck[i] and not is_no_use_to(part, cord, hunches) {
      allowance += greatest_effect * F64(plan.pulls[i]) / 100.0
    }
  }

  (tug.place(part).distance(plan.expected) - allowance).to_int_clamped(0, greatest_doubt)
}

// Having no idea what a string does isn't enough. It has to be known for moving another part.
fn is_no_use_to(part: Part, cord: Cord, hunches: Hunches) -> Bool {
  hunches.part_moved_by(cord) is not none and hunches.effect(cord, part) < open_mind
}
