// What a tug that has just landed means for a lesson, an encore, a show or a matinee.
import ./act { Act }
import ./intent { Intent }
import ./lesson { Lesson, is_photo_of, is_success, touches_mark }
import ./life { Life }
import ./performance { Performance }
import ./puppet { Attempt, Outcome }
import ./routine { Routine, step_of }
import ./turn { Result }

// How many touches there are in the row that's under way.
pub spec fn row_size(lesson: Lesson?) -> Int { lesson?.streak.size else 0 }

// A trick's row grows only by a touch of its next mark, on purpose, and anything else ends it. The
// trick gets its tick and its photo just when the row takes in its last mark.
pub spec fn keeps_to_the_marks(
  lesson: Lesson,
  row_after: Int,
  before: Life,
  after: Life,
  attempt: Attempt,
  outcome: Outcome,
) -> Bool {
  opaque
  :marks(trick) = lesson.lure else return true
  made = lesson.streak.size
  is_next = touches_mark(trick, made, after.puppet.size(), attempt, outcome)
  is_done = is_next and made == trick.beats.size - 1
  (row_after == 0 or (is_next and row_after == made + 1))
    and after.mastered.has(lesson.act()) == (is_done or before.mastered.has(lesson.act()))
    and after.album.has(lesson.act()) == (is_done or before.album.has(lesson.act()))
}

pub fn judge_lesson(
  edit life: Life,
  edit lesson: Lesson?,
  intent: Intent,
  outcome: Outcome,
) -> Result {
  claim identical(life.puppet, old life.puppet)
  claim if old lesson is some(before) {
    keeps_to_the_marks(before, row_size(lesson), old life, life, intent.attempt, outcome)
  }

  claim every act in life.mastered { old life.mastered.has(act) or old lesson?.act() == act }

  spec photos = old life.album.photos
  claim if old lesson is some(before)
      and is_success(before, life.puppet.size(), intent.attempt, outcome)
      and every photo in photos { not photo.act.is_same_as(before.act()) } {
    life.album.photos.size == photos.size + 1
      and is_photo_of(life.album.photos[photos.size], before, life.puppet, outcome)
      and result == :first(before.act())
  } else {
    identical(life.album.photos, photos)
  }

  edit present = lesson else return :played
  match present.judge(life.puppet, intent.attempt, outcome) {
    :missed => :missed
    :fluke => :fluke
    :touched => :touched
    :done(photo) => if life.record(photo) { :first(photo.act) } else { :again(photo.act) }
  }
}

// Takes the routine on by a step. Only the last step of an act has a result to tell.
pub fn judge_step(edit routine: Routine?, act: Act, outcome: Outcome, size: F64) -> Result {
  edit present = routine else return :played
  went_right = present.judge(outcome, size) else return :played
  if went_right { :nailed(act) } else { :botched(act) }
}

// The routine is what's left of the act that's due in this performance.
pub spec fn is_at_act_due(routine: Routine?, performance: Performance?, size: F64) -> Bool {
  routine is some(present)
    and present.step() is some(step)
    and performance?.act_due() is some(act)
    and present.is_rest_of(act, step.occasion, size)
}

// The step was one of the act that was due. Next comes that act's next beat, or else the act gets
// its one verdict, and the first beat of the next act follows, if there is one.
pub spec fn moves_on(
  before: Performance,
  routine_before: Routine?,
  after: Performance,
  routine_after: Routine?,
  result: Result,
  size: F64,
) -> Bool {
  opaque
  act = before.act_due() else return false
  step = routine_before?.step() else return false
  next = routine_after?.step()
  after.acts == before.acts
    and identical(step, step_of(act, step.beat, step.occasion, size))
    and if step.beat + 1 < act.touches() {
      after.verdicts == before.verdicts
        and identical(next, some(step_of(act, step.beat + 1, step.occasion, size)))
    } else {
      (result == :nailed(act) or result == :botched(act))
        and after.verdicts == before.verdicts + [result == :nailed(act)]
        and if after.act_due() is some(due) {
          identical(next, some(step_of(due, 0, step.occasion, size)))
        } else {
          next is none
        }
    }
}

// An act that's fluffed loses its tick, so a gesture has to be taught again before the next show.
pub fn judge_performance(
  edit life: Life,
  edit performance: Performance?,
  edit routine: Routine?,
  act: Act,
  outcome: Outcome,
) -> Result {
  proved require is_at_act_due(routine, performance, life.puppet.size())
  proved require routine?.step()?.act == act

  claim identical(life, Life { ..old life, mastered: life.mastered })
  claim old performance is some(before)
    and performance is some(after)
    and moves_on(before, old routine, after, routine, result, life.puppet.size())

  occasion = routine?.step()?.occasion else panic("a step is under way")
  edit present = performance else panic("an act is due")
  result = judge_step(edit routine, act, outcome, life.puppet.size())
  if result == :played { return result }
  if result is :botched(_) { life.clear_tick(act) }
  present.record(result is :nailed(_))
  if present.act_due() is some(next) {
    routine = Routine.planned(next, occasion, life.puppet.size())
  }

  result
}

// A show is judged as a matinee is, and can also earn the ovation.
pub fn judge_show(
  edit life: Life,
  edit show: Performance?,
  edit routine: Routine?,
  act: Act,
  outcome: Outcome,
) -> Result {
  proved require is_at_act_due(routine, show, life.puppet.size())
  proved require routine?.step()?.act == act

  result = judge_performance(edit life, edit show, edit routine, act, outcome)
  if show?.was_faultless() != true { return result }
  life.ovation = life.ovation else life.puppet.tug_count
  :ovation
}
