// The whole puppet. This is the one place where its mind and its body meet.
import json { Json }
import ../body/age { Age, next_age }
import ../body/rig { Rig, Sway }
import ../body/skeleton { Hook, Pose, Skeleton }
import ../mind/experiment
import ../mind/hunches { Hunches }
import ../mind/memory { Memories, capacity, is_doubted_by }
import ../mind/plan { Goal, Plan }
import ../senses { Cord, Part, Pulls, Tug }

// A reach follows its plan exactly, or else is one of two kinds of experiment on it.
pub type Manner = exact | varied | tidied

pub data Reach { goal: Goal, plan: Plan, manner: Manner }

// A tug that it's about to make. It has no reach if it isn't aiming for anything.
pub data Attempt { pulls: Pulls, sway: Sway, reach: Reach? = none }

// What came of an attempt.
pub data Outcome { tug: Tug, pose: Pose, surprise: Int }

pub type Puppet {
  pub readonly age: Age,
  pub readonly rig: Rig,
  pub readonly memories: Memories,
  pub readonly tug_count: Size,
}
  // Only a tug changes what it remembers. Restringing, growing and helping never do.
  claim every method except [tug] { identical(@memories, old @memories) }

pub Puppet is Json

pub fn Puppet.new() -> Puppet {
  claim result.memories.all.is_empty()

  Puppet { age: :newborn, rig: Rig(), memories: Memories(), tug_count: 0 }
}

pub fn Puppet.size(self) -> F64 { @age.size }
pub fn Puppet.hunches(self) -> Hunches { Hunches(@memories.all) }

pub fn Puppet.pose_for(self, attempt: Attempt) -> Pose {
  @rig.pose(attempt.pulls, attempt.sway, @age.clumsiness)
}

pub fn Puppet.tug(edit self, attempt: Attempt) -> Outcome {
  // It remembers the pulls that really happened, and where its parts really went.
  claim result.tug.pulls == old @rig.allow(attempt.pulls)
  claim result.tug.stuck == old @rig.felt(attempt.pulls, @memories.stuck())
  claim identical(result.pose, old @pose_for(attempt))
  claim identical(result.tug.seen, Skeleton(result.pose, old @size()).sight())
  claim @memories.all.size > 0 and identical(@memories.all[@memories.all.size - 1].tug, result.tug)

  // It never rewrites an earlier tug, and forgets one only to make room.
  spec forgotten = if old @memories.all.size == capacity { 1 } else { 0 }
  claim @memories.all.size == old @memories.all.size - forgotten + 1
  claim every i in 0..@memories.all.size - 1 {
    identical(@memories.all[i].tug, old @memories.all[i + forgotten].tug)
  }

  // Its doubts come only from what it expected, saw and felt, and never from the strings. They
  // fall on the part that it aimed, in the plan's oldest memory and those before it.
  claim result.surprise
    == if attempt.reach is some(reach) {
      experiment.surprise(reach.plan, reach.goal.part, result.tug, old @hunches())
    } else {
      0
    }

  claim every i in 0..@memories.all.size - 1 {
    (before, after) = (old @memories.all[i + forgotten], @memories.all[i])
    if attempt.reach is some(reach)
        and reach.plan.sources.min() is some(oldest)
        and i + forgotten <= oldest {
      is_doubted_by(before, after, reach.goal.part, result.surprise)
    } else {
      after.doubts == before.doubts
    }
  }

  claim every doubt in @memories.all[@memories.all.size - 1].doubts { doubt == 0 }
  claim identical(@rig, old @rig) and @age == old @age and @tug_count == old @tug_count + 1

  pose = @pose_for(attempt)
  tug = Tug {
    pulls: @rig.allow(attempt.pulls),
    seen: Skeleton(pose, @size()).sight(),
    stuck: @rig.felt(attempt.pulls, @memories.stuck()),
  }

  var surprise = 0
  if attempt.reach is some(reach) {
    part = reach.goal.part
    amount = experiment.surprise(reach.plan, part, tug, @hunches())

    // It can't tell which of the plan's memories was wrong, but the oldest surely is out of date.
    if reach.plan.sources.min() is some(oldest) { @memories.doubt_back_from(oldest, part, amount) }
    surprise = amount
  }

  @memories.remember(tug)
  @tug_count += 1
  Outcome { tug, pose, surprise }
}

pub fn Puppet.toggle_tie(edit self, cord: Cord) { @rig.toggle_tie(cord) }
pub fn Puppet.toggle_steady(edit self, part: Part) { @rig.toggle_steady(part) }
pub fn Puppet.let_go(edit self) { @rig.let_go() }
pub fn Puppet.rehook(edit self, cord: Cord, hook: Hook) { @rig.rehook(cord, hook) }
pub fn Puppet.replace_snapped(edit self) { @rig.replace_snapped() }

// The strings that snap as it shoots up to an age. They're on different limbs, so that crossing
// them turns a wave into a kick.
fn outgrown_at(age: Age) -> List<Hook> {
  match age {
    :newborn => []
    :toddler => [:elbow, :front_knee]
    :youngster => [:spine, :back_knee, :wrist]
    :trouper => [:heel, :spine, :toe, :elbow]
  }
}

pub fn Puppet.grow(edit self) {
  @age = next_age(@age) else return
  for hook in outgrown_at(@age) { @rig.snap(hook) }
}
