// Acts that are performed with no toy, and no second tries.
import random { Rng }
import ../body/age { Age }
import ../body/rig { no_sway }
import ../body/skeleton { Skeleton }
import ../mind/memory { Memories }
import ../mind/plan { Goal }
import ../point { Point }
import ../senses { Pulls }
import ./act { Act }
import ./album { Photo }
import ./gesture { Gesture, touch_radius }
import ./intent { Intent, free_play, is_honest, reach_for }
import ./puppet { Attempt, Outcome, Puppet }

// With no toy to touch, a gesture looks right if it comes this near.
const near_enough = 1.5 * touch_radius

// An encore's step has its pulls already. In a show, each step is planned when it comes.
pub data Step { act: Act, beat: Int, goal: Goal, pulls: Pulls? = none }

// What's left of a routine. `has_slipped` is about the act that's under way.
pub type Routine {
  steps: List<Step>,
  has_slipped: Bool = false,
  pub readonly needs_warm_up: Bool = false,
}

// Its steps are the photo's tugs, in order, with nothing before or after them.
pub spec fn Routine.repeats(self, photo: Photo) -> Bool {
  not @needs_warm_up
    and @steps.size == photo.frames.size
    and every i, step in @steps { step.pulls == photo.frames[i].pulls }
}

// Repeats the very pulls of a photo, whatever has happened to the strings since.
pub fn Routine.encore(photo: Photo, size: F64) -> Routine {
  claim result.repeats(photo)

  var steps = List<Step>()
  for beat, frame in photo.frames {
    then = Skeleton(photo.rig_in(frame).pose(frame.pulls, no_sway, 0.0), size)
    goal = Goal { part: frame.part, place: then.tip(frame.part) }
    steps.push(Step { act: photo.act, beat, goal, pulls: frame.pulls })
  }

  Routine { steps }
}

// Every gesture in turn, ending with the bow.
pub fn Routine.show(size: F64, needs_warm_up: Bool) -> Routine {
  var steps = List<Step>()
  for gesture in [Gesture.wave, Gesture.reach, Gesture.kick, Gesture.jig, Gesture.bow] {
    steps.append(steps_of(:gesture(gesture), size))
  }

  Routine { steps, needs_warm_up }
}

// A matinee has a routine for each of its acts, so one that's repeated is judged each time.
pub fn Routine.single(act: Act, size: F64, needs_warm_up: Bool = false) -> Routine {
  claim result.is_rest_of(act, size) and identical(result.step(), some(step_of(act, 0, size)))

  Routine { steps: steps_of(act, size), needs_warm_up }
}

fn steps_of(act: Act, size: F64) -> List<Step> {
  List.filled_by(act.touches(), beat => step_of(act, beat, size))
}

pub fn step_of(act: Act, beat: Size, size: F64) -> Step {
  Step { act, beat, goal: act.goal(beat, act.usual_place(size), size) }
}

// None of its steps is planned, as in an encore or a routine that's over.
pub spec fn Routine.is_by_heart(self) -> Bool {
  every step in @steps { step.pulls is not none }
}

// Its steps are one act's, from some beat to the last.
pub spec fn Routine.is_rest_of(self, act: Act, size: F64) -> Bool {
  0 < @steps.size <= act.touches() and every i, step in @steps {
    identical(step, step_of(act, act.touches() - @steps.size + i, size))
  }
}

// Says, just once, that it has to limber up before its first step.
pub fn Routine.take_warm_up(edit self) -> Bool { replace(edit @needs_warm_up, false) }

// Whether an encore would go wrong today, even with no limb held and no string tied off.
pub fn Routine.would_slip(photo: Photo, puppet: Puppet) -> Bool {
  var rig = copy puppet.rig
  rig.let_go()
  Routine.encore(photo, puppet.size()).steps.any(step => {
    body = Skeleton(rig.pose(photo.frames[step.beat].pulls, no_sway, 0.0), puppet.size())
    step.is_slip(body.tip(step.goal.part), puppet.size())
  })
}

fn Step.is_slip(self, tip: Point, size: F64) -> Bool {
  tip.distance(@goal.place) > near_enough * size
}

pub fn Routine.step(self) -> Step? { @steps.first() }

// It knows an encore by heart, so that doesn't sway.
pub fn Step.intent(self, memories: Memories, age: Age, edit rng: Rng) -> Intent {
  claim is_honest(result, memories, age)
  claim if @pulls is some(pulls) {
    result.purpose == :encore(@act) and result.attempt.pulls == pulls
  } else if not memories.all.is_empty() {
    result.purpose == :show(@act) and identical(result.attempt.reach?.goal, some(@goal))
  }

  if @pulls is some(pulls) {
    return Intent { purpose: :encore(@act), attempt: Attempt { pulls, sway: no_sway } }
  }

  attempt =
    reach_for(memories, @goal, :exact, edit rng) else return free_play(memories, age, edit rng)
  Intent { purpose: :show(@act), attempt }
}

// Moves on from a step. If that ends an act, this says whether the act went right.
pub fn Routine.judge(edit self, outcome: Outcome, size: F64) -> Bool? {
  if @steps.is_empty() { return none }
  step = @steps.remove(0)
  if step.is_slip(outcome.tug.place(step.goal.part), size) { @has_slipped = true }

  if @step()?.act == step.act { return none }
  not replace(edit @has_slipped, false)
}
