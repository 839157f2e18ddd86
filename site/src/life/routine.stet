// One act of an encore, a show or a matinee, which is done with no toy and no second tries.
import random { Rng }
import ../body/age { Age }
import ../body/rig { no_sway }
import ../body/skeleton { Skeleton }
import ../mind/memory { Memories }
import ../mind/plan { Goal }
import ../point { Point }
import ../senses { Pulls }
import ./act { Act }
import ./album { Photo }
import ./gesture { touch_radius }
import ./intent { Intent, Purpose, free_play, is_honest, reach_for }
import ./lure { usual_lure }
import ./puppet { Attempt, Outcome, Puppet }

// With no toy to touch, a gesture looks right if it comes this near.
const near_enough = 1.5 * touch_radius

// What a step is taken for. An encore's has its pulls already, and any other is planned when it
// comes.
pub type Occasion = encore(Pulls) | show | matinee

pub data Step { act: Act, beat: Int, goal: Goal, occasion: Occasion }

// What's left of the act, and whether any step so far has gone wrong.
pub type Routine {
  steps: List<Step>,
  has_slipped: Bool = false,
  pub readonly needs_warm_up: Bool = false,
}

// Its steps are the photo's tugs, in order, with nothing before or after them.
pub spec fn Routine.repeats(self, photo: Photo) -> Bool {
  not @needs_warm_up
    and @steps.size == photo.frames.size
    and every i, step in @steps { step.occasion == :encore(photo.frames[i].pulls) }
}

// Repeats the very pulls of a photo, whatever has happened to the strings since.
pub fn Routine.encore(photo: Photo, size: F64) -> Routine {
  claim result.repeats(photo)

  var steps = List<Step>()
  for beat, frame in photo.frames {
    then = Skeleton(photo.rig_in(frame).pose(frame.pulls, no_sway, 0.0), size)
    goal = Goal { part: frame.part, place: then.tip(frame.part) }
    steps.push(Step { act: photo.act, beat, goal, occasion: :encore(frame.pulls) })
  }

  Routine { steps }
}

// An act of a show or a matinee.
pub fn Routine.planned(
  act: Act,
  occasion: Occasion,
  size: F64,
  needs_warm_up: Bool = false,
) -> Routine {
  claim result.is_rest_of(act, occasion, size)
  claim identical(result.step(), some(step_of(act, 0, occasion, size)))

  steps = List.filled_by(act.touches(), beat => step_of(act, beat, occasion, size))
  Routine { steps, needs_warm_up }
}

pub fn step_of(act: Act, beat: Size, occasion: Occasion, size: F64) -> Step {
  Step { act, beat, goal: usual_lure(act, size).goal(beat, size), occasion }
}

// None of its steps is planned, as in an encore or a routine that's over.
pub spec fn Routine.is_by_heart(self) -> Bool {
  every step in @steps { step.occasion is :encore(_) }
}

// Its steps are one act's, from some beat to the last.
pub spec fn Routine.is_rest_of(self, act: Act, occasion: Occasion, size: F64) -> Bool {
  0 < @steps.size <= act.touches() and every i, step in @steps {
    identical(step, step_of(act, act.touches() - @steps.size + i, occasion, size))
  }
}

// Says, just once, that it has to limber up before its first step.
pub fn Routine.take_warm_up(edit self) -> Bool { replace(edit @needs_warm_up, false) }

// Whether an encore would go wrong today, even with no limb held and no string tied off.
pub fn Routine.would_slip(photo: Photo, puppet: Puppet) -> Bool {
  var rig = copy puppet.rig
  rig.let_go()
  Routine.encore(photo, puppet.size()).steps.any(step => {
    body = Skeleton(rig.pose(photo.frames[step.beat].pulls, no_sway, 0.0), puppet.size())
    step.is_slip(body.tip(step.goal.part), puppet.size())
  })
}

fn Step.is_slip(self, tip: Point, size: F64) -> Bool {
  tip.distance(@goal.place) > near_enough * size
}

pub fn Routine.step(self) -> Step? { @steps.first() }

fn Step.purpose(self) -> Purpose {
  match @occasion {
    :encore(_) => :encore(@act)
    :show => :show(@act)
    :matinee => :matinee(@act)
  }
}

// The intent is to take this step: with its very pulls in an encore, and else at its goal.
pub spec fn Step.is_taken_by(self, intent: Intent) -> Bool {
  is_aimed = identical(intent.attempt.reach?.goal, some(@goal))
  match @occasion {
    :encore(pulls) => intent.purpose == :encore(@act) and intent.attempt.pulls == pulls
    :show => intent.purpose == :show(@act) and is_aimed
    :matinee => intent.purpose == :matinee(@act) and is_aimed
  }
}

// It knows an encore by heart, so that doesn't sway.
pub fn Step.intent(self, memories: Memories, age: Age, edit rng: Rng) -> Intent {
  claim is_honest(result, memories, age)
  claim if @occasion is :encore(_) or not memories.all.is_empty() { @is_taken_by(result) }

  if @occasion is :encore(pulls) {
    return Intent { purpose: @purpose(), attempt: Attempt { pulls, sway: no_sway } }
  }

  attempt =
    reach_for(memories, @goal, :exact, edit rng) else return free_play(memories, age, edit rng)
  Intent { purpose: @purpose(), attempt }
}

// Moves on from a step. If that ends the act, this says whether it went right.
pub fn Routine.judge(edit self, outcome: Outcome, size: F64) -> Bool? {
  if @steps.is_empty() { return none }
  step = @steps.remove(0)
  if step.is_slip(outcome.tug.place(step.goal.part), size) { @has_slipped = true }
  if @steps.is_empty() { not @has_slipped } else { none }
}
