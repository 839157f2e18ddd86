// A day in the nursery: one tug after another, each chosen and then made.
import random { Rng }
import ../body/skeleton { Hook, Pose, at_rest }
import ../point { Point }
import ../senses { Cord, Part, Pulls, slack }
import ./act { Act }
import ./draft { Draft, Refusal }
import ./gesture { Gesture }
import ./intent { Intent, free_play, has_tried_its_strings, is_honest, plan_from, stand_still }
import ./lesson { Lesson, is_photo_of, is_success, touches_mark }
import ./life { Life }
import ./performance { Performance, show_acts }
import ./puppet { Attempt, Outcome, Puppet }
import ./routine { Occasion, Routine, step_of }
import ./trick { Trick }

// How a tug went. The cases that name an act are for the tug that completes it.
pub type Result =
  | played
  | missed
  | fluke
  | touched
  | first(Act)
  | again(Act)
  | nailed(Act)
  | botched(Act)
  | ovation

pub data Landing { outcome: Outcome, result: Result }

pub fn Landing.is_startling(self) -> Bool {
  @outcome.surprise >= 25 and @result is :played | :missed
}

// The tug that's under way. It `follows_on` if it goes straight on from the last pose, as the
// beats of a wave do, and doesn't start from rest.
pub data Turn { intent: Intent, follows_on: Bool = false, landing: Landing? = none }

// What it has chosen to do, and hasn't yet done.
spec fn pending(turn: Turn?) -> Intent? {
  if turn is some(present) and present.landing is none { present.intent } else { none }
}

// How many touches there are in the row that's under way.
spec fn row_size(lesson: Lesson?) -> Int { lesson?.streak.size else 0 }

// The intent is to take the routine's next step.
spec fn is_next_step(intent: Intent, routine: Routine?) -> Bool {
  routine?.step() is some(step) and step.is_taken_by(intent)
}

// The routine is what's left of the act that's due in this performance.
spec fn is_at_act_due(routine: Routine?, performance: Performance?, size: F64) -> Bool {
  routine is some(present)
    and present.step() is some(step)
    and performance?.act_due() is some(act)
    and present.is_rest_of(act, step.occasion, size)
}

pub type Nursery {
  pub readonly life: Life,
  pub readonly lesson: Lesson? = none,
  pub readonly routine: Routine? = none,
  pub readonly turn: Turn? = none,

  // Each of these may be under way, over, or cut short. A show clears the matinee, whose verdicts
  // are under the stage. A matinee leaves the show, since what that fluffed is still to rehearse.
  pub readonly show: Performance? = none,
  pub readonly matinee: Performance? = none,
}
  // Until it lands, the tug that's under way is one that the puppet's memories account for.
  claim if pending(@turn) is some(intent) {
    is_honest(intent, @life.puppet.memories, @life.puppet.age)
  }
  // Once it's chosen, it can be dropped, but never altered.
  claim every method except [begin_turn] {
    @turn is none or identical(@turn?.intent, old @turn?.intent)
  }
  // Nothing that the caretaker does changes a memory. Only landing a tug can.
  claim every method except [land_turn] {
    identical(@life.puppet.memories, old @life.puppet.memories)
  }
  // Strings stay where they are, and help goes on, until the caretaker sees to them.
  claim every method except [rehook, replace_snapped] {
    every cord: Cord {
      @life.puppet.rig.hook(cord) == old @life.puppet.rig.hook(cord)
    }
  }
  claim every method except [toggle_tie, let_go, start_show, start_matinee, grow] {
    every cord: Cord {
      @life.puppet.rig.is_tied(cord) == old @life.puppet.rig.is_tied(cord)
    }
  }
  claim every method except [toggle_steady, let_go, start_show, start_matinee, grow] {
    every part: Part {
      @life.puppet.rig.is_steadied(part) == old @life.puppet.rig.is_steadied(part)
    }
  }
  // Nothing comes between the tugs of a row.
  claim @lesson is none or @routine is none
  claim if row_size(@lesson) > 0 {
    @lesson?.break_left == 0
      and not @life.puppet.memories.all.is_empty()
      and if pending(@turn) is some(intent) { intent.purpose is :lesson(_) }
  }
  claim if pending(@turn)?.purpose is some(:lesson(_)) { @lesson?.break_left == 0 }
  // Only landing a tug adds to a row, or earns a tick.
  claim every pub method except [land_turn] {
    row_size(@lesson) == 0
      or (identical(@lesson?.streak, old @lesson?.streak) and @lesson?.act == old @lesson?.act)
  }
  // A tick names its trick's marks, so none can pass to marks that hang somewhere else.
  claim every method except [land_turn] {
    every act in @life.mastered { old @life.mastered.has(act) }
  }
  // A trick's marks stay where they are, until the caretaker moves one.
  claim every pub method except [invent, retire, move_mark] {
    identical(@life.tricks, old @life.tricks)
  }
  // Whatever becomes of a trick, a later save never passes for one that hadn't heard of it.
  claim every pub method {
    every trick: Trick {
      if old @life.has_had(trick) { @life.has_had(trick) }
    }
  }
  // A routine's tug is for its next step, and a performance's steps are those of the act that's
  // due.
  claim if pending(@turn) is some(intent)
      and intent.purpose is :encore(_) | :show(_) | :matinee(_) {
        is_next_step(intent, @routine)
      }
  claim if @routine is some(routine) and routine.step() is some(step) {
    match step.occasion {
      :encore(_) => routine.is_by_heart()
      :show => @matinee is none and is_at_act_due(@routine, @show, @life.puppet.size())
      :matinee => is_at_act_due(@routine, @matinee, @life.puppet.size())
    }
  }
  // Nothing else, such as arranging the bill, touches a matinee or its place in its act.
  claim every pub method except [start_matinee, start_show, land_turn] {
    identical(@matinee, old @matinee)
  }
  claim every pub method except [
    start_matinee,
    start_show,
    land_turn,
    dangle,
    encore,
    grow,
    retire,
  ] { identical(@routine?.step(), old @routine?.step()) }
  // Only landing a tug adds a photo.
  claim every method except [land_turn] { identical(@life.album, old @life.album) }
  // A photo is never changed, moved or taken out.
  claim every method {
    @life.album.photos.size >= old @life.album.photos.size
      and every i, photo in old @life.album.photos { identical(@life.album.photos[i], photo) }
  }

pub fn Nursery.new(life: Life) -> Nursery {
  // Taking up a saved puppet changes nothing about it.
  claim identical(result.life, life)

  Nursery { life }
}

pub fn Nursery.begin_turn(edit self, edit rng: Rng) {
  claim pending(@turn) is not none and identical(@life, old @life)

  // With nothing to tempt it and nothing to perform, it practices, once it has tried its strings.
  claim if old @routine is none
      and old @lesson is none
      and has_tried_its_strings(@life.puppet.memories) {
    @turn?.intent.purpose is some(:practice(_))
  }

  // An encore's step is tugged just as it's written.
  claim if old @routine is some(routine)
      and not routine.needs_warm_up
      and routine.step()?.occasion is some(:encore(pulls)) {
    @turn?.intent.attempt.pulls == pulls
  }

  // Once it has limbered up, a performance leaves no tug for anything else.
  claim if old @routine is some(routine)
      and not routine.needs_warm_up
      and routine.step() is not none
      and not @life.puppet.memories.all.is_empty() {
    @turn is some(turn) and is_next_step(turn.intent, @routine)
  }

  puppet = @life.puppet
  if edit @routine is some(routine) and routine.take_warm_up() {
    @turn = Turn { intent: stand_still(:limber_up) }
    return
  }

  if @routine?.step() is some(step) {
    follows_on = step.beat > 0 and step.act.has_rhythm()
    @turn = Turn { intent: step.intent(puppet.memories, puppet.age, edit rng), follows_on }
    return
  }

  @routine = none
  if edit @lesson is some(lesson) {
    follows_on = not lesson.streak.is_empty() and lesson.act.has_rhythm()
    @turn = Turn { intent: lesson.next(puppet.memories, puppet.age, edit rng), follows_on }
  } else {
    @turn = Turn { intent: free_play(puppet.memories, puppet.age, edit rng) }
  }
}

// Two puppets with the same past and the same luck choose the very same tug, experiments and all,
// however their strings are wired, snapped, tied off or held. Nothing calls this, and it's proved.
pub fn chooses_blind_to_the_rig(
  edit one: Nursery,
  edit other: Nursery,
  luck: Rng,
) -> ProofOnly<Bool> {
  claim result

  spec is_same_past = identical(one.life.puppet.memories, other.life.puppet.memories)
    and one.life.puppet.age == other.life.puppet.age
    and identical(one.lesson, other.lesson)
    and identical(one.routine, other.routine)

  var first_luck = copy luck, second_luck = copy luck
  one.begin_turn(edit first_luck)
  other.begin_turn(edit second_luck)
  proof_only(
    if is_same_past {
      identical(one.turn, other.turn)
        and identical(one.lesson, other.lesson)
        and identical(one.routine, other.routine)
        and identical(first_luck, second_luck)
    }
  )
}

// The tug is made with the strings as they are now, which may have changed since it was chosen.
pub fn Nursery.land_turn(edit self) {
  claim if pending(old @turn) is none { identical(self, old self) }

  // The puppet makes the one tug that it chose, and nothing else happens to it.
  claim if pending(old @turn) is some(intent) {
    @turn?.landing is some(landing)
      and identical((@life.puppet, landing.outcome), after_tug(old @life.puppet, intent.attempt))
  }

  // So a reach that's no experiment pulls just what its memories planned, on each string that
  // budges.
  claim if pending(old @turn)?.attempt.reach is some(reach) and reach.manner == :exact {
    plan_from(old @life.puppet.memories, reach.goal) is some(plan)
      and @turn?.landing is some(landing)
      and landing.outcome.tug.pulls == @life.puppet.rig.allow(plan.pulls)
  }

  // An act's first success goes in the album, and nothing else does.
  spec photos = old @life.album.photos
  claim if pending(old @turn) is some(intent)
      and intent.purpose is :lesson(_)
      and old @lesson is some(lesson)
      and @turn?.landing is some(landing)
      and is_success(lesson, @life.puppet.size(), intent.attempt, landing.outcome)
      and every photo in photos { not photo.act.is_same_as(lesson.act) } {
    @life.album.photos.size == photos.size + 1
      and is_photo_of(@life.album.photos[photos.size], lesson, @life.puppet, landing.outcome)
      and landing.result == :first(lesson.act)
  } else {
    identical(@life.album.photos, photos)
  }

  // In a trick's lesson, a tug at a mark keeps to the rule for rows. No other tug is made during a
  // row, or begins one.
  claim if pending(old @turn) is some(intent) and old @lesson is some(lesson) {
    if intent.purpose is :lesson(_) {
      @turn?.landing is some(landing)
        and keeps_to_the_marks(
          lesson,
          row_size(@lesson),
          old @life,
          @life,
          intent.attempt,
          landing.outcome,
        )
    } else {
      lesson.streak.is_empty() and row_size(@lesson) == 0
    }
  }

  // Only a tug in an act's own lesson earns its tick.
  claim every act in @life.mastered {
    old @life.mastered.has(act)
      or (old @lesson?.act == act and pending(old @turn)?.purpose is some(:lesson(_)))
  }

  // A matinee's tug takes it on by one step, and never earns the ovation. No other tug moves it.
  claim if pending(old @turn)?.purpose is some(:matinee(_)) {
    @turn?.landing is some(landing)
      and old @matinee is some(before)
      and @matinee is some(after)
      and moves_on(before, old @routine, after, @routine, landing.result, @life.puppet.size())
      and @life.ovation == old @life.ovation
  } else {
    identical(@matinee, old @matinee)
  }

  turn = @turn else return
  if turn.landing is not none { return }

  // The tug is about to change the memories that account for it, so it's no longer pending.
  @turn = none
  outcome = @life.puppet.tug(turn.intent.attempt)
  result = match turn.intent.purpose {
    :lesson(_) => judge_lesson(edit @life, edit @lesson, turn.intent, outcome)
    :encore(act) => judge_step(edit @routine, act, outcome, @life.puppet.size())
    :show(act) => judge_show(edit @life, edit @show, edit @routine, act, outcome)
    :matinee(act) => judge_performance(edit @life, edit @matinee, edit @routine, act, outcome)
    :look | :limber_up | :babble(_) | :practice(_) => :played
  }

  @turn = Turn { ..turn, landing: Landing { outcome, result } }
}

// This is for claims, which can't make a call that edits.
fn after_tug(take puppet: Puppet, attempt: Attempt) -> (Puppet, Outcome) {
  outcome = puppet.tug(attempt)
  (puppet, outcome)
}

// A trick's row grows only by a touch of its next mark, on purpose, and anything else ends it. The
// trick gets its tick and its photo just when the row takes in its last mark.
spec fn keeps_to_the_marks(
  lesson: Lesson,
  row_after: Int,
  before: Life,
  after: Life,
  attempt: Attempt,
  outcome: Outcome,
) -> Bool {
  opaque
  :trick(trick) = lesson.act else return true
  made = lesson.streak.size
  is_next = touches_mark(trick, made, after.puppet.size(), attempt, outcome)
  is_done = is_next and made == trick.beats.size - 1
  (row_after == 0 or (is_next and row_after == made + 1))
    and after.mastered.has(lesson.act) == (is_done or before.mastered.has(lesson.act))
    and after.album.has(lesson.act) == (is_done or before.album.has(lesson.act))
}

fn judge_lesson(edit life: Life, edit lesson: Lesson?, intent: Intent, outcome: Outcome) -> Result {
  claim identical(life.puppet, old life.puppet)
  claim if old lesson is some(before) {
    keeps_to_the_marks(before, row_size(lesson), old life, life, intent.attempt, outcome)
  }

  claim every act in life.mastered { old life.mastered.has(act) or old lesson?.act == act }

  spec photos = old life.album.photos
  claim if old lesson is some(before)
      and is_success(before, life.puppet.size(), intent.attempt, outcome)
      and every photo in photos { not photo.act.is_same_as(before.act) } {
    life.album.photos.size == photos.size + 1
      and is_photo_of(life.album.photos[photos.size], before, life.puppet, outcome)
      and result == :first(before.act)
  } else {
    identical(life.album.photos, photos)
  }

  edit present = lesson else return :played
  match present.judge(life.puppet, intent.attempt, outcome) {
    :missed => :missed
    :fluke => :fluke
    :touched => :touched
    :done(photo) => if life.record(photo) { :first(photo.act) } else { :again(photo.act) }
  }
}

fn judge_step(edit routine: Routine?, act: Act, outcome: Outcome, size: F64) -> Result {
  edit present = routine else return :played
  went_right = present.judge(outcome, size) else return :played
  if went_right { :nailed(act) } else { :botched(act) }
}

// The step was one of the act that was due. Next comes that act's next beat, or else the act gets
// its one verdict, and the first beat of the next act follows, if there is one.
spec fn moves_on(
  before: Performance,
  routine_before: Routine?,
  after: Performance,
  routine_after: Routine?,
  result: Result,
  size: F64,
) -> Bool {
  opaque
  act = before.act_due() else return false
  step = routine_before?.step() else return false
  next = routine_after?.step()
  after.acts == before.acts
    and identical(step, step_of(act, step.beat, step.occasion, size))
    and if step.beat + 1 < act.touches() {
      after.verdicts == before.verdicts
        and identical(next, some(step_of(act, step.beat + 1, step.occasion, size)))
    } else {
      (result == :nailed(act) or result == :botched(act))
        and after.verdicts == before.verdicts + [result == :nailed(act)]
        and if after.act_due() is some(due) {
          identical(next, some(step_of(due, 0, step.occasion, size)))
        } else {
          next is none
        }
    }
}

// An act that's fluffed loses its tick, so a gesture has to be taught again before the next show.
fn judge_performance(
  edit life: Life,
  edit performance: Performance?,
  edit routine: Routine?,
  act: Act,
  outcome: Outcome,
) -> Result {
  proved require is_at_act_due(routine, performance, life.puppet.size())
  proved require routine?.step()?.act == act

  claim identical(life, Life { ..old life, mastered: life.mastered })
  claim old performance is some(before)
    and performance is some(after)
    and moves_on(before, old routine, after, routine, result, life.puppet.size())

  occasion = routine?.step()?.occasion else panic("a step is under way")
  edit present = performance else panic("an act is due")
  result = judge_step(edit routine, act, outcome, life.puppet.size())
  if result == :played { return result }
  if result is :botched(_) { life.mastered.retain(other => other != act) }
  present.record(result is :nailed(_))
  if present.act_due() is some(next) {
    routine = Routine.planned(next, occasion, life.puppet.size())
  }

  result
}

// A show is judged as a matinee is, and can also earn the ovation.
fn judge_show(
  edit life: Life,
  edit show: Performance?,
  edit routine: Routine?,
  act: Act,
  outcome: Outcome,
) -> Result {
  proved require is_at_act_due(routine, show, life.puppet.size())
  proved require routine?.step()?.act == act

  result = judge_performance(edit life, edit show, edit routine, act, outcome)
  if show?.was_faultless() != true { return result }
  life.ovation = life.ovation else life.puppet.tug_count
  :ovation
}

// Whether a show or a matinee is on. Its last tug stays on until the next begins.
pub fn Nursery.is_performing(self) -> Bool {
  @turn?.intent.purpose is some(:show(_) | :matinee(_))
    or @routine?.step()?.occasion is some(:show | :matinee)
}

pub fn Nursery.fluffed_in_show(self) -> List<Gesture> { @show?.fluffed_gestures() else [] }

// Which of a matinee's acts is being performed. One that's been judged stays on until the next tug.
pub fn Nursery.act_on_stage(self) -> Size? {
  if not @is_performing() { return none }
  judged = try @matinee?.verdicts.size
  if @turn?.landing?.result is some(:nailed(_) | :botched(_)) { judged - 1 } else { judged }
}

// The pose and the pulls that the present tug leads to.
pub fn Nursery.heading(self) -> (Pose, Pulls) {
  claim if @turn is some(turn) {
    attempt = turn.intent.attempt
    identical(result, (@life.puppet.pose_for(attempt), @life.puppet.rig.allow(attempt.pulls)))
  }

  attempt = (@turn else return (at_rest, slack)).intent.attempt
  (@life.puppet.pose_for(attempt), @life.puppet.rig.allow(attempt.pulls))
}

// Hangs a toy in its usual place, or a trick's marks, or takes them away. The puppet drops what it
// was doing.
pub fn Nursery.dangle(edit self, act: Act?) {
  @lesson = act.map(it => Lesson(it, it.usual_place(@life.puppet.size())))
  @routine = none
  @turn = none
}

pub fn Nursery.encore(edit self, act: Act) {
  // Its steps are the photo's tugs, and aren't adjusted for today's strings.
  claim if @life.album.photo_of(act) is some(photo) {
    @routine is some(routine) and routine.repeats(photo)
  }

  photo = @life.album.photo_of(act) else return
  @dangle(none)
  @routine = Routine.encore(photo, @life.puppet.size())
}

pub fn Nursery.start_show(edit self) {
  if not @life.can_perform() { return }
  @dangle(none)
  @life.puppet.let_go()
  acts = show_acts()
  @routine = @opening(acts[0], :show)
  @show = Performance(acts)
  @matinee = none
}

pub fn Nursery.start_matinee(edit self) {
  // It goes on just if the bill has an act and no string is snapped, with no help, from the top.
  spec acts = old @life.bill.acts()
  claim if acts.is_empty() or any cord: Cord { old @life.puppet.rig.is_snapped(cord) } {
    identical(self, old self)
  } else {
    @matinee is some(matinee)
      and matinee.acts == acts
      and matinee.verdicts.is_empty()
      and identical(@routine?.step(), some(step_of(acts[0], 0, :matinee, @life.puppet.size())))
      and not @life.puppet.rig.is_helped()
  }

  if @life.hitch() is not none { return }
  @dangle(none)
  @life.puppet.let_go()
  acts = @life.bill.acts()
  @routine = @opening(acts[0], :matinee)
  @matinee = Performance(acts)
}

// It has no second tries, so it has to find out beforehand that it's been let go.
fn Nursery.opening(self, act: Act, occasion: Occasion) -> Routine {
  needs_warm_up = @life.puppet.memories.stuck().has(true)
  Routine.planned(act, occasion, @life.puppet.size(), needs_warm_up: needs_warm_up)
}

// The toy stays between the curtains, and off the floor. A trick's marks stay where they are.
pub fn Nursery.move_toy(edit self, place: Point) {
  if edit @lesson is some(lesson) and lesson.act is :gesture(_) {
    lesson.move_toy(Point { x: place.x.clamp(-270.0, 290.0), y: place.y.clamp(-490.0, -20.0) })
  }
}

// Moves a mark of the trick that's being taught to a grown-up's place, if its part could touch
// that.
pub fn Nursery.move_mark(edit self, index: Size, place: Point) {
  claim identical(@life.puppet, old @life.puppet) and identical(@turn, old @turn)

  // On the shelf and the bill, a trick stays in its place, and no mark of it is put out of reach.
  claim are_still_themselves(old @life.shelf(), @life.shelf())
  claim are_still_themselves(old @life.bill.acts(), @life.bill.acts())

  // The lesson goes on with the mark in its new place, and no row or tick, or else nothing changes.
  claim if old @lesson?.act is some(:trick(before))
      and before.beats.get(index)?.moved_to(place) is some(beat)
      and beat != before.beats[index]
      and beat.can_be_touched(Hook.all) {
    @lesson?.act is some(:trick(after))
      and is_still_itself(:trick(before), :trick(after))
      and (every i, it in after.beats {
        it == if i == index { beat } else { before.beats[i] }
      })
      and row_size(@lesson) == 0
      and is_replaced(:trick(before), :trick(after), old @life.shelf(), @life.shelf())
      and @life.mastered == old @life.mastered.filter(act => not act.is_same_as(:trick(before)))
      and not @life.mastered.has(:trick(after))
      and is_replaced(:trick(before), :trick(after), old @life.bill.acts(), @life.bill.acts())
  } else {
    identical(self, old self)
  }

  edit lesson = @lesson else return
  :trick(trick) = lesson.act else return
  moved = trick.with_mark_at(index, place)
  if moved == trick or not moved.beats[index].can_be_touched(Hook.all) { return }
  @life.revise(trick, moved)
  lesson.move_marks(moved)
}

// A trick has the same name and parts, and any mark of it that has moved is one that can be
// touched.
spec fn is_still_itself(before: Act, after: Act) -> Bool {
  (:trick(was), :trick(now)) = (before, after) else return before == after
  now.id == was.id
    and now.name == was.name
    and now.beats.size == was.beats.size
    and every i, beat in now.beats {
      beat.part == was.beats[i].part and (beat == was.beats[i] or beat.can_be_touched(Hook.all))
    }
}

spec fn are_still_themselves(before: [Act], after: [Act]) -> Bool {
  after.size == before.size and every i, act in after { is_still_itself(before[i], act) }
}

spec fn is_replaced(was: Act, now: Act, before: [Act], after: [Act]) -> Bool {
  every i, act in before {
    after.get(i) == if act == was { now } else { act }
  }
}

pub fn Nursery.toggle_tie(edit self, cord: Cord) {
  claim every other: Cord {
    (@life.puppet.rig.is_tied(other) != old @life.puppet.rig.is_tied(other)) == (other == cord)
  }

  @life.puppet.toggle_tie(cord)
}

pub fn Nursery.toggle_steady(edit self, part: Part) {
  claim every other: Part {
    (@life.puppet.rig.is_steadied(other) != old @life.puppet.rig.is_steadied(other))
      == (other == part)
  }

  @life.puppet.toggle_steady(part)
}

pub fn Nursery.rehook(edit self, cord: Cord, hook: Hook) {
  claim @life.puppet.rig.hook(cord) == hook
  claim every other: Cord {
    was_on = old @life.puppet.rig.hook(other)
    other == cord or was_on == hook or @life.puppet.rig.hook(other) == was_on
  }

  @life.puppet.rehook(cord, hook)
}

pub fn Nursery.let_go(edit self) { @life.puppet.let_go() }

pub fn Nursery.replace_snapped(edit self) {
  claim every cord: Cord {
    not @life.puppet.rig.is_snapped(cord)
      and (old @life.puppet.rig.is_snapped(cord)
        or @life.puppet.rig.hook(cord) == old @life.puppet.rig.hook(cord))
  }

  @life.puppet.replace_snapped()
}

pub fn Nursery.grow(edit self) {
  if not @life.can_grow() { return }
  @dangle(none)
  @life.puppet.let_go()
  @life.grow()
}

pub fn Nursery.invent(edit self, draft: Draft) -> Refusal? { @life.invent(draft) }

// The trick's photo stays in the album, and an encore of it carries on.
pub fn Nursery.retire(edit self, trick: Trick) {
  claim @life.tricks == old @life.tricks.filter(other => other != trick)
  claim @life.bill.billings
    == old @life.bill.billings.filter(billing => billing.act != :trick(trick))
  claim @lesson?.act != Act.trick(trick)
  claim not (@is_performing() and @matinee is some(matinee) and matinee.acts.has(:trick(trick)))

  act = Act.trick(trick)
  is_playing = @is_performing() and @matinee is some(matinee) and matinee.acts.has(act)
  if is_playing or @lesson?.act == act { @dangle(none) }
  @life.retire(trick)
}

pub fn Nursery.add_act(edit self, act: Act) {
  spec is_shelved = act is not :trick(trick) or old @life.tricks.has(trick)
  spec is_allowed = is_shelved and old @life.album.has(act) and old @life.bill.billings.size < 8
  claim @life.bill.acts()
    == if is_allowed { old @life.bill.acts() + [act] } else { old @life.bill.acts() }

  if @life.repertoire().has(act) { @life.bill.add(act) }
}

pub fn Nursery.move_act(edit self, from: Size, to: Size) { @life.bill.move(from, to) }
pub fn Nursery.remove_act(edit self, index: Size) { @life.bill.remove(index) }
