// Choosing a tug, and making it.
part of nursery

// The intent is to take the routine's next step.
spec fn is_next_step(intent: Intent, routine: Routine?) -> Bool {
  routine?.step() is some(step) and step.is_taken_by(intent)
}

pub fn Nursery.begin_turn(edit self, edit rng: Rng) {
  claim pending(@turn) is not none and identical(@life, old @life)

  // With nothing to tempt it and nothing to perform, it practices, once it has tried its strings.
  claim if old @routine is none
      and old @lesson is none
      and has_tried_its_strings(@life.puppet.memories) {
    @turn?.intent.purpose is some(:practice(_))
  }

  // An encore's step is tugged just as it's written.
  claim if old @routine is some(routine)
      and not routine.needs_warm_up
      and routine.step()?.occasion is some(:encore(pulls)) {
    @turn?.intent.attempt.pulls == pulls
  }

  // Once it has limbered up, a performance leaves no tug for anything else.
  claim if old @routine is some(routine)
      and not routine.needs_warm_up
      and routine.step() is not none
      and not @life.puppet.memories.all.is_empty() {
    @turn is some(turn) and is_next_step(turn.intent, @routine)
  }

  puppet = @life.puppet
  if edit @routine is some(routine) and routine.take_warm_up() {
    @turn = Turn { intent: stand_still(:limber_up) }
    return
  }

  if @routine?.step() is some(step) {
    follows_on = step.beat > 0 and step.act.has_rhythm()
    @turn = Turn { intent: step.intent(puppet.memories, puppet.age, edit rng), follows_on }
    return
  }

  @routine = none
  if edit @lesson is some(lesson) {
    follows_on = not lesson.streak.is_empty() and lesson.act().has_rhythm()
    @turn = Turn { intent: lesson.next(puppet.memories, puppet.age, edit rng), follows_on }
  } else {
    @turn = Turn { intent: free_play(puppet.memories, puppet.age, edit rng) }
  }
}

// Two puppets with the same past and the same luck choose the very same tug, experiments and all,
// however their strings are wired, snapped, tied off or held. Nothing calls this, and it's proved.
pub fn chooses_blind_to_the_rig(
  edit one: Nursery,
  edit other: Nursery,
  luck: Rng,
) -> ProofOnly<Bool> {
  claim result

  spec is_same_past = identical(one.life.puppet.memories, other.life.puppet.memories)
    and one.life.puppet.age == other.life.puppet.age
    and identical(one.lesson, other.lesson)
    and identical(one.routine, other.routine)

  var first_luck = copy luck, second_luck = copy luck
  one.begin_turn(edit first_luck)
  other.begin_turn(edit second_luck)
  proof_only(
    if is_same_past {
      identical(one.turn, other.turn)
        and identical(one.lesson, other.lesson)
        and identical(one.routine, other.routine)
        and identical(first_luck, second_luck)
    }
  )
}

// The tug is made with the strings as they are now, which may have changed since it was chosen.
pub fn Nursery.land_turn(edit self) {
  claim if pending(old @turn) is none { identical(self, old self) }

  // The puppet makes the one tug that it chose, and nothing else happens to it.
  claim if pending(old @turn) is some(intent) {
    @turn?.landing is some(landing)
      and identical((@life.puppet, landing.outcome), after_tug(old @life.puppet, intent.attempt))
  }

  // So a reach that's no experiment pulls just what its memories planned, on each string that
  // budges.
  claim if pending(old @turn)?.attempt.reach is some(reach) and reach.manner == :exact {
    plan_from(old @life.puppet.memories, reach.goal) is some(plan)
      and @turn?.landing is some(landing)
      and landing.outcome.tug.pulls == @life.puppet.rig.allow(plan.pulls)
  }

  // An act's first success goes in the album, and nothing else does.
  spec photos = old @life.album.photos
  claim if pending(old @turn) is some(intent)
      and intent.purpose is :lesson(_)
      and old @lesson is some(lesson)
      and @turn?.landing is some(landing)
      and is_success(lesson, @life.puppet.size(), intent.attempt, landing.outcome)
      and every photo in photos { not photo.act.is_same_as(lesson.act()) } {
    @life.album.photos.size == photos.size + 1
      and is_photo_of(@life.album.photos[photos.size], lesson, @life.puppet, landing.outcome)
      and landing.result == :first(lesson.act())
  } else {
    identical(@life.album.photos, photos)
  }

  // In a trick's lesson, a tug at a mark keeps to the rule for rows. No other tug is made during a
  // row, or begins one.
  claim if pending(old @turn) is some(intent) and old @lesson is some(lesson) {
    if intent.purpose is :lesson(_) {
      @turn?.landing is some(landing)
        and keeps_to_the_marks(
          lesson,
          row_size(@lesson),
          old @life,
          @life,
          intent.attempt,
          landing.outcome,
        )
    } else {
      lesson.streak.is_empty() and row_size(@lesson) == 0
    }
  }

  // Only a tug in an act's own lesson earns its tick.
  claim every act in @life.mastered {
    old @life.mastered.has(act)
      or (old @lesson?.act() == act and pending(old @turn)?.purpose is some(:lesson(_)))
  }

  // A matinee's tug takes it on by one step, and never earns the ovation. No other tug moves it.
  claim if pending(old @turn)?.purpose is some(:matinee(_)) {
    @turn?.landing is some(landing)
      and old @matinee is some(before)
      and @matinee is some(after)
      and moves_on(before, old @routine, after, @routine, landing.result, @life.puppet.size())
      and @life.ovation == old @life.ovation
  } else {
    identical(@matinee, old @matinee)
  }

  turn = @turn else return
  if turn.landing is not none { return }

  // The tug is about to change the memories that account for it, so it's no longer pending.
  @turn = none
  outcome = @life.puppet.tug(turn.intent.attempt)
  result = match turn.intent.purpose {
    :lesson(_) => judge_lesson(edit @life, edit @lesson, turn.intent, outcome)
    :encore(act) => judge_step(edit @routine, act, outcome, @life.puppet.size())
    :show(act) => judge_show(edit @life, edit @show, edit @routine, act, outcome)
    :matinee(act) => judge_performance(edit @life, edit @matinee, edit @routine, act, outcome)
    :look | :limber_up | :babble(_) | :practice(_) => :played
  }

  @turn = Turn { ..turn, landing: Landing { outcome, result } }
}

// This is for claims, which can't make a call that edits.
fn after_tug(take puppet: Puppet, attempt: Attempt) -> (Puppet, Outcome) {
  outcome = puppet.tug(attempt)
  (puppet, outcome)
}

// The pose and the pulls that the present tug leads to.
pub fn Nursery.heading(self) -> (Pose, Pulls) {
  claim if @turn is some(turn) {
    attempt = turn.intent.attempt
    identical(result, (@life.puppet.pose_for(attempt), @life.puppet.rig.allow(attempt.pulls)))
  }

  attempt = (@turn else return (at_rest, slack)).intent.attempt
  (@life.puppet.pose_for(attempt), @life.puppet.rig.allow(attempt.pulls))
}
