// Making up its mind what to try next. These functions get its memories and its age, and never the
// whole puppet, so they can't look at the strings.
import random { Rng }
import ../body/age { Age }
import ../body/rig { Sway, no_sway }
import ../mind/curiosity { Patch }
import ../mind/experiment
import ../mind/hunches { Hunches }
import ../mind/memory { Memories }
import ../mind/plan { Goal, Plan, plan_reach }
import ../senses { Cord, slack }
import ./act { Act }
import ./puppet { Attempt, Manner, Reach }

pub type Purpose =
  | look
  | limber_up
  | babble(Cord)
  | practice(Patch)
  | lesson(Act)
  | encore(Act)
  | show(Act)
  | matinee(Act)

// An attempt, and what it's for.
pub data Intent { purpose: Purpose, attempt: Attempt }

// Whatever it's for, an intent comes from memory. Any aim has a plan behind it, a show or a matinee
// has no experiments, and a tug with no plan is slack, a try of one string, or an encore.
pub spec fn is_honest(intent: Intent, memories: Memories, age: Age) -> Bool {
  attempt = intent.attempt
  match intent.purpose {
    :look | :limber_up => attempt.reach is none and attempt.pulls == slack
    :babble(tried) => attempt.reach is none
      and every cord: Cord { (attempt.pulls[Int(cord)] > 0) == (cord == tried) }
    :practice(_) => follows_plan(attempt, memories) and is_well_practiced(intent, memories, age)
    :lesson(_) => follows_plan(attempt, memories)
    :show(_) | :matinee(_) =>
      follows_plan(attempt, memories) and attempt.reach?.manner == Manner.exact
    :encore(_) => attempt.reach is none
  }
}

// Its plan is the one that these memories give, and unless it's an experiment, it pulls just that.
spec fn follows_plan(attempt: Attempt, memories: Memories) -> Bool {
  attempt.reach is some(reach)
    and identical(some(reach.plan), plan_from(memories, reach.goal))
    and (reach.manner != :exact or attempt.pulls == reach.plan.pulls)
}

pub spec fn plan_from(memories: Memories, goal: Goal) -> Plan? {
  plan_reach(memories.all, goal, Hunches(memories.all), memories.stuck())
}

// A tug that pulls nothing in, but still shows it where it rests, and which strings have come free.
pub fn stand_still(purpose: Purpose) -> Intent {
  Intent { purpose, attempt: Attempt { pulls: slack, sway: no_sway } }
}

pub fn random_sway(edit rng: Rng) -> Sway {
  var sway = no_sway
  for edit push in sway { push = 2.0 * rng.float() - 1.0 }
  sway
}

// A try for a goal, or none if it has nothing to go on.
pub fn reach_for(memories: Memories, goal: Goal, manner: Manner, edit rng: Rng) -> Attempt? {
  claim (result is none) == memories.all.is_empty()
  claim if result is some(attempt) {
    follows_plan(attempt, memories)
      and attempt.reach is some(reach)
      and reach.manner == manner
      and identical(reach.goal, goal)
  }

  (hunches, stuck) = (Hunches(memories.all), memories.stuck())
  plan = try plan_reach(memories.all, goal, hunches, stuck)
  pulls = match manner {
    :exact => plan.pulls
    :varied => experiment.vary(plan, goal, hunches, stuck, edit rng)
    :tidied => experiment.tidy(plan.pulls, goal.part, hunches)
  }

  Attempt { pulls, sway: random_sway(edit rng), reach: Reach { goal, plan, manner } }
}

// How to go for a goal that it isn't searching for. A newborn doesn't mind how it looks.
pub fn polished(memories: Memories, age: Age, goal: Goal) -> Manner {
  if age == :newborn { return :exact }
  hunches = Hunches(memories.all)
  plan = plan_reach(memories.all, goal, hunches, memories.stuck()) else return :exact
  if experiment.is_worth_tidying(plan, goal, hunches) { :tidied } else { :exact }
}

// Left to itself, it looks at itself, tries each string once, and then practices.
pub fn free_play(memories: Memories, age: Age, edit rng: Rng) -> Intent {
  claim is_honest(result, memories, age)
  claim result.purpose is :look | :babble(_) | :practice(_)
  claim (result.purpose is :practice(_)) == has_tried_its_strings(memories)

  if memories.all.is_empty() { return stand_still(:look) }

  untried = experiment.untried_cords(memories, memories.stuck())
  if rng.choice(untried) is some(cord) {
    attempt = Attempt { pulls: experiment.babble(cord, edit rng), sway: random_sway(edit rng) }
    return Intent { purpose: :babble(cord), attempt }
  }

  stock = curiosity.take_stock(memories.all, age.size)
  patch = curiosity.most_improved(stock, curiosity.whim(stock, edit rng)).patch
  goal = Goal { part: patch.part, place: patch.spots(age.size)[rng.below(3)] }
  manner = if rng.chance(0.7) { Manner.varied } else { polished(memories, age, goal) }
  attempt = reach_for(memories, goal, manner, edit rng) else panic("it has memories by now")
  Intent { purpose: :practice(patch), attempt }
}

pub spec fn has_tried_its_strings(memories: Memories) -> Bool {
  not memories.all.is_empty()
    and every cord: Cord { memories.has_tugged(cord) or memories.stuck()[Int(cord)] }
}

// If it says that it's practicing, that's where it has improved most, and it really aims there.
spec fn is_well_practiced(intent: Intent, memories: Memories, age: Age) -> Bool {
  :practice(patch) = intent.purpose else return true
  is_most_improved(patch, memories, age)
    and intent.attempt.reach is some(reach)
    and reach.goal.part == patch.part
    and any spot in patch.spots(age.size) { identical(reach.goal.place, spot) }
}

spec fn is_most_improved(patch: Patch, memories: Memories, age: Age) -> Bool {
  stock = curiosity.take_stock(memories.all, age.size)
  any chosen in stock {
    chosen.patch == patch and every other in stock { chosen.gain >= other.gain }
  }
}
