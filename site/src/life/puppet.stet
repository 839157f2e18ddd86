// The whole puppet. This is the one place where its mind and its body meet.
import json { Json }
import ../body/age { Age, next_age }
import ../body/rig { Rig, Sway }
import ../body/skeleton { Hook, Pose, Skeleton }
import ../mind/experiment
import ../mind/hunches { Hunches }
import ../mind/memory { Memories, Memory, always_kept, capacity, is_doubted_by }
import ../mind/plan { Goal, Plan }
import ../senses { Cord, Part, Pulls, Tug }

// A reach follows its plan exactly, or else is one of two kinds of experiment on it.
pub type Manner = exact | varied | tidied

pub data Reach { goal: Goal, plan: Plan, manner: Manner }

// A tug that it's about to make. It has no reach if it isn't aiming for anything.
pub data Attempt { pulls: Pulls, sway: Sway, reach: Reach? = none }

// What came of an attempt.
pub data Outcome { tug: Tug, pose: Pose, surprise: Int }

pub type Puppet {
  pub readonly age: Age,
  pub readonly rig: Rig,
  pub readonly memories: Memories,
  pub readonly tug_count: Size,
}
  // Only a tug changes what it remembers. Restringing, growing and helping never do.
  claim every method except [tug] { identical(@memories, old @memories) }

pub Puppet is Json

pub fn Puppet.new() -> Puppet {
  claim result.memories.all.is_empty()

  Puppet { age: :newborn, rig: Rig(), memories: Memories(), tug_count: 0 }
}

pub fn Puppet.size(self) -> F64 { @age.size }
pub fn Puppet.hunches(self) -> Hunches { Hunches(@memories.all) }

pub fn Puppet.pose_for(self, attempt: Attempt) -> Pose {
  @rig.pose(attempt.pulls, attempt.sway, @age.clumsiness)
}

pub fn Puppet.tug(edit self, attempt: Attempt) -> Outcome {
  // It remembers the pulls that really happened, and where its parts really went.
  claim result.tug.pulls == old @rig.allow(attempt.pulls)
  claim result.tug.stuck == old @rig.felt(attempt.pulls, @memories.stuck())
  claim identical(result.pose, old @pose_for(attempt))
  claim identical(result.tug.seen, Skeleton(result.pose, old @size()).sight())
  claim @memories.all.size > 0 and identical(@memories.all[@memories.all.size - 1].tug, result.tug)

  // It never rewrites or reorders earlier tugs. It forgets one only to make room, and never one of
  // its latest. If it has room, the `gap` is past the end, so that none is left out.
  spec earlier = old @memories.all
  spec is_full = earlier.size == capacity
  claim @memories.all.size == min(earlier.size + 1, capacity)
  claim any gap in 0..=earlier.size {
    is_allowed = if is_full { gap < capacity - always_kept } else { gap == earlier.size }
    is_allowed and every i in 0..@memories.all.size - 1 {
      was_at = if i < gap { i } else { i + 1 }
      is_carried_over(earlier[was_at], @memories.all[i], was_at, attempt, result.surprise)
    }
  }

  // Its doubts come only from what it expected, saw and felt, and never from the strings.
  claim result.surprise
    == if attempt.reach is some(reach) {
      experiment.surprise(reach.plan, reach.goal.part, result.tug, old @hunches())
    } else {
      0
    }

  claim every doubt in @memories.all[@memories.all.size - 1].doubts { doubt == 0 }
  claim identical(@rig, old @rig) and @age == old @age and @tug_count == old @tug_count + 1

  pose = @pose_for(attempt)
  tug = Tug {
    pulls: @rig.allow(attempt.pulls),
    seen: Skeleton(pose, @size()).sight(),
    stuck: @rig.felt(attempt.pulls, @memories.stuck()),
  }

  var surprise = 0
  if attempt.reach is some(reach) {
    part = reach.goal.part
    amount = experiment.surprise(reach.plan, part, tug, @hunches())

    // It can't tell which of the plan's memories was wrong, but the oldest surely is out of date.
    if reach.plan.sources.min() is some(oldest) { @memories.doubt_back_from(oldest, part, amount) }
    surprise = amount
  }

  @memories.remember(tug)
  @tug_count += 1
  Outcome { tug, pose, surprise }
}

// A memory keeps its tug. A surprise adds to its doubt about the part that was aimed, if it's the
// plan's oldest memory or came before that.
spec fn is_carried_over(
  before: Memory,
  after: Memory,
  index: Int,
  attempt: Attempt,
  surprise: Int,
) -> Bool {
  identical(after.tug, before.tug)
    and if attempt.reach is some(reach)
        and reach.plan.sources.min() is some(oldest)
        and index <= oldest {
          is_doubted_by(before, after, reach.goal.part, surprise)
        } else {
          after.doubts == before.doubts
        }
}

// Two puppets with the same memories, whose tugs look and feel the same, forget and doubt the very
// same things, whatever their strings, help or age. Nothing calls this, and it's proved.
pub fn remembers_blind_to_the_rig(
  edit one: Puppet,
  edit other: Puppet,
  attempt: Attempt,
) -> ProofOnly<Bool> {
  claim result

  spec is_same_past = identical(one.memories, other.memories)
  first = one.tug(attempt)
  second = other.tug(attempt)
  proof_only(
    if is_same_past and identical(first.tug, second.tug) { identical(one.memories, other.memories) }
  )
}

pub fn Puppet.toggle_tie(edit self, cord: Cord) { @rig.toggle_tie(cord) }
pub fn Puppet.toggle_steady(edit self, part: Part) { @rig.toggle_steady(part) }
pub fn Puppet.let_go(edit self) { @rig.let_go() }
pub fn Puppet.rehook(edit self, cord: Cord, hook: Hook) { @rig.rehook(cord, hook) }
pub fn Puppet.replace_snapped(edit self) { @rig.replace_snapped() }

// The strings that snap as it shoots up to an age. They're on different limbs, so that crossing
// them turns a wave into a kick.
fn outgrown_at(age: Age) -> List<Hook> {
  match age {
    :newborn => []
    :toddler => [:elbow, :front_knee]
    :youngster => [:spine, :back_knee, :wrist]
    :trouper => [:heel, :spine, :toe, :elbow]
  }
}

pub fn Puppet.grow(edit self) {
  @age = next_age(@age) else return
  for hook in outgrown_at(@age) { @rig.snap(hook) }
}
