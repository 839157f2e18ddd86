// A lesson with a toy, or with a trick's marks: the puppet tries for it, experiments after a miss,
// and tries again.
import random { Rng }
import ../body/age { Age }
import ../mind/memory { Memories }
import ../mind/plan { Goal }
import ../point { Point }
import ./act { Act }
import ./album { Frame, Photo }
import ./gesture { is_touching }
import ./intent { Intent, free_play, is_honest, polished, reach_for }
import ./lure { Lure }
import ./puppet { Attempt, Manner, Outcome, Puppet }
import ./trick { Trick }

// After a miss, it experiments this many times before it tries in earnest again.
const experiments_after_miss = 3

// It tries to tidy a plan at most this many times between breaks.
const tidyings_per_spell = 3

// After this many tugs, or a success, it wanders off to play by itself for a few.
const attention_span = 14
const break_length = 3

pub type Lesson {
  pub readonly lure: Lure,

  // Which of the act's goals it's going for.
  pub readonly beat: Size = 0,

  // The touches that it has made in a row, each by following a plan exactly.
  pub readonly streak: List<Frame> = [],
  experiments_left: Size = 0,
  tidyings_left: Size = tidyings_per_spell,
  tugs_since_break: Size = 0,
  pub readonly break_left: Size = 0,
}
  claim @streak.size < @lure.act().touches()
  // A trick's row begins at its first mark, and has the parts of the marks that came before this
  // one.
  claim if @lure is :marks(trick) {
    @beat < trick.beats.size
      and (@streak.is_empty() or @beat == @streak.size)
      and every i, frame in @streak { frame.part == trick.beats[i].part }
  }
  // Only a touch adds to the row, and only moving the toy or a mark, or a try at it, ends the row.
  claim every pub method except [judge, move_toy, move_marks] {
    identical(@streak, old @streak) and @beat == old @beat and identical(@lure, old @lure)
  }

pub type Verdict = missed | fluke | touched | done(Photo)

pub fn Lesson.new(lure: Lure) -> Lesson {
  claim result.streak.is_empty()

  Lesson { lure }
}

pub fn Lesson.act(self) -> Act { @lure.act() }
pub fn Lesson.goal(self, size: F64) -> Goal { @lure.goal(@beat, size) }

// A gesture's row can begin at any beat, but a trick's only at its first. So after a miss at a
// later mark, it's only working on that mark.
fn Lesson.is_in_row(self) -> Bool { @lure is :toy(_, _) or @beat == @streak.size }

// A toy that moves catches its eye again. Touches in the old place no longer count.
pub fn Lesson.move_toy(edit self, place: Point) {
  claim if old @lure is :toy(gesture, _) {
    @streak.is_empty() and identical(@lure, :toy(gesture, place))
  } else {
    identical(self, old self)
  }

  :toy(gesture, _) = @lure else return
  self = Lesson { lure: :toy(gesture, place), beat: @beat, experiments_left: @experiments_left }
}

// So does a mark that moves. A row that's under way starts again, and otherwise it keeps working on
// the same mark.
pub fn Lesson.move_marks(edit self, moved: Trick) {
  require @beat < moved.beats.size

  beat = if @streak.is_empty() { @beat } else { 0 }
  self = Lesson { lure: :marks(moved), beat, experiments_left: @experiments_left }
}

pub fn Lesson.next(edit self, memories: Memories, age: Age, edit rng: Rng) -> Intent {
  claim is_honest(result, memories, age)

  // Between breaks it goes for the toy, as soon as it has any memory to go on.
  claim if old @break_left == 0 and not memories.all.is_empty() {
    result.purpose == :lesson(@act())
      and identical(result.attempt.reach?.goal, some(@goal(age.size)))
  } else {
    result.purpose is :look | :babble(_) | :practice(_)
  }

  if @break_left > 0 {
    @break_left -= 1
    return free_play(memories, age, edit rng)
  }

  goal = @goal(age.size)
  var manner = if @experiments_left > 0 { Manner.varied } else { polished(memories, age, goal) }

  // A plan may only look untidy, so it doesn't keep on trying to tidy one.
  if manner == :tidied {
    if @tidyings_left == 0 { manner = :exact } else { @tidyings_left -= 1 }
  }

  attempt =
    reach_for(memories, goal, manner, edit rng) else return free_play(memories, age, edit rng)
  Intent { purpose: :lesson(@act()), attempt }
}

// Whatever two lessons are for, a puppet that has the same goal in each makes the same attempt. So
// a trick tells it only where to aim. Nothing calls this, and it's proved.
pub fn tells_only_where_to_aim(
  edit one: Lesson,
  edit other: Lesson,
  memories: Memories,
  age: Age,
  luck: Rng,
) -> ProofOnly<Bool> {
  claim result

  spec is_same_aim = identical(one.goal(age.size), other.goal(age.size))
    and one.experiments_left == other.experiments_left
    and one.tidyings_left == other.tidyings_left
    and one.break_left == other.break_left

  var first_luck = copy luck, second_luck = copy luck
  first = one.next(memories, age, edit first_luck)
  second = other.next(memories, age, edit second_luck)
  proof_only(if is_same_aim { identical(first.attempt, second.attempt) })
}

// It aimed at the toy where that hangs now, followed its plan exactly, and touched it.
spec fn is_on_purpose(lesson: Lesson, size: F64, attempt: Attempt, outcome: Outcome) -> Bool {
  goal = lesson.goal(size)
  attempt.reach is some(reach)
    and reach.manner == :exact
    and reach.goal == goal
    and is_touching(outcome.tug.seen[Int(goal.part)], goal.place, size)
}

// The tug was an exact plan for this mark of the trick, and the mark's own part touched it.
pub spec fn touches_mark(
  trick: Trick,
  index: Int,
  size: F64,
  attempt: Attempt,
  outcome: Outcome,
) -> Bool {
  opaque
  beat = trick.beats.get(index) else return false
  place = Point { x: F64(beat.x), y: F64(beat.y) } * size
  attempt.reach is some(reach)
    and reach.manner == :exact
    and reach.goal == Goal { part: beat.part, place }
    and is_touching(outcome.tug.seen[Int(beat.part)], place, size)
}

// This tug is the last touch that the act needs, and the toy hangs where that looks right.
pub spec fn is_success(lesson: Lesson, size: F64, attempt: Attempt, outcome: Outcome) -> Bool {
  is_on_purpose(lesson, size, attempt, outcome)
    and lesson.is_in_row()
    and lesson.streak.size + 1 == lesson.act().touches()
    and lesson.lure.looks_right(size)
}

spec fn frame_of(lesson: Lesson, puppet: Puppet, outcome: Outcome) -> Frame {
  part = lesson.goal(puppet.size()).part
  Frame { part, pulls: outcome.tug.pulls, pose: outcome.pose, rig: puppet.rig }
}

// The photo shows the lesson's row of touches, ending with this one, and the puppet as it is today.
pub spec fn is_photo_of(photo: Photo, lesson: Lesson, puppet: Puppet, outcome: Outcome) -> Bool {
  opaque
  photo.act == lesson.act()
    and identical(photo.toy_place, lesson.lure.toy_place() else Point {})
    and identical(photo.frames, lesson.streak + [frame_of(lesson, puppet, outcome)])
    and photo.age == puppet.age
    and identical(photo.rig, puppet.rig)
    and photo.tug_number == puppet.tug_count
}

// Judges a tug at the toy, which the puppet has just made.
pub fn Lesson.judge(edit self, puppet: Puppet, attempt: Attempt, outcome: Outcome) -> Verdict {
  // A success is never passed over, and its photo is of those very touches. A lucky experiment
  // never goes in the album, and nor does a miss.
  claim (result is :done(_)) == is_success(old self, puppet.size(), attempt, outcome)
  claim if result is :done(photo) { is_photo_of(photo, old self, puppet, outcome) }

  // Each touch on purpose adds to the row and moves to the next beat. Anything else ends the row.
  // A trick goes back to its first mark after its last, or after one that it was only working on.
  spec is_touch_on_purpose = is_on_purpose(old self, puppet.size(), attempt, outcome)
  spec row_goes_on =
    is_touch_on_purpose and old @is_in_row() and old @streak.size + 1 < old @act().touches()
  claim @beat
    == if not is_touch_on_purpose {
      old @beat
    } else if @lure is :toy(_, _) or row_goes_on {
      old @beat + 1
    } else {
      0
    }

  claim if row_goes_on {
    identical(@streak, old @streak + [frame_of(old self, puppet, outcome)])
  } else {
    @streak.is_empty()
  }

  // So a trick's row only ever grows by its next mark, and it's done at the last.
  claim if @lure is :marks(trick) {
    is_next = old @beat == old @streak.size
      and touches_mark(trick, old @streak.size, puppet.size(), attempt, outcome)
    (result is :done(_)) == (is_next and old @streak.size == trick.beats.size - 1)
      and (@streak.is_empty() or (is_next and @streak.size == old @streak.size + 1))
  }

  claim identical(@lure, old @lure)

  goal = @goal(puppet.size())
  is_touch = is_touching(outcome.tug.place(goal.part), goal.place, puppet.size())

  // A toy that's been moved into the way of a reach wasn't touched on purpose.
  is_planned = attempt.reach is some(reach) and reach.manner == :exact and reach.goal == goal
  @tugs_since_break += 1
  if is_touch and is_planned { return @add_touch(puppet, outcome) }

  @streak.clear()
  @experiments_left = if is_touch {
    0
  } else if is_planned {
    experiments_after_miss
  } else {
    max(@experiments_left, 1) - 1
  }

  if not is_touch and @tugs_since_break >= attention_span { @take_break() }
  if is_touch { :fluke } else { :missed }
}

fn Lesson.add_touch(edit self, puppet: Puppet, outcome: Outcome) -> Verdict {
  if not @is_in_row() {
    @beat = 0
    return :touched
  }

  part = @goal(puppet.size()).part
  @streak.push(Frame { part, pulls: outcome.tug.pulls, pose: outcome.pose, rig: puppet.rig })
  @beat += 1
  if @streak.size < @lure.act().touches() { return :touched }

  frames = replace(edit @streak, [])
  if @lure is :marks(_) { @beat = 0 }
  @take_break()
  if not @lure.looks_right(puppet.size()) { return :touched }
  :done(Photo {
    act: @act(),
    age: puppet.age,
    rig: puppet.rig,
    tug_number: puppet.tug_count,
    toy_place: @lure.toy_place() else Point {},
    frames,
  })
}

fn Lesson.take_break(edit self) {
  @tugs_since_break = 0
  @tidyings_left = tidyings_per_spell
  @break_left = break_length
}
