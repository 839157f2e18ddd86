// A day in the nursery: one tug after another, and all that the caretaker can do in between. This
// file has the rules that every method keeps, and the methods for toys, strings and birthdays.
import random { Rng }
import ../body/skeleton { Hook, Pose, at_rest }
import ../point { Point }
import ../senses { Cord, Part, Pulls, slack }
import ./act { Act }
import ./curtains
import ./draft { Draft, Refusal }
import ./gesture { Gesture }
import ./intent { Intent, free_play, has_tried_its_strings, is_honest, plan_from, stand_still }
import ./judging {
  is_at_act_due, judge_lesson, judge_performance, judge_show, judge_step, keeps_to_the_marks,
  moves_on, row_size,
}
import ./lesson { Lesson, is_photo_of, is_success }
import ./life { Life }
import ./lure { usual_lure }
import ./performance { Performance, show_acts }
import ./puppet { Attempt, Outcome, Puppet }
import ./routine { Occasion, Routine, step_of }
import ./trick { Trick }
import ./turn { Landing, Turn, pending }

part nursery/turns, nursery/performing, nursery/tricks

const lowest_toy = -20.0

pub type Nursery {
  pub readonly life: Life,
  pub readonly lesson: Lesson? = none,
  pub readonly routine: Routine? = none,
  pub readonly turn: Turn? = none,

  // Each of these may be under way, over, or cut short. A show clears the matinee, whose verdicts
  // are under the stage. A matinee leaves the show, since what that fluffed is still to rehearse.
  pub readonly show: Performance? = none,
  pub readonly matinee: Performance? = none,
}
  // --- The tug that's under way ---
  // Until it lands, the tug that's under way is one that the puppet's memories account for.
  claim if pending(@turn) is some(intent) {
    is_honest(intent, @life.puppet.memories, @life.puppet.age)
  }
  // Once it's chosen, it can be dropped, but never altered.
  claim every method except [begin_turn] {
    @turn is none or identical(@turn?.intent, old @turn?.intent)
  }

  // --- Memories ---
  // Nothing that the caretaker does changes a memory. Only landing a tug can.
  claim every method except [land_turn] {
    identical(@life.puppet.memories, old @life.puppet.memories)
  }

  // --- Strings and help ---
  // Strings stay where they are, and help goes on, until the caretaker sees to them.
  claim every method except [rehook, replace_snapped] {
    every cord: Cord {
      @life.puppet.rig.hook(cord) == old @life.puppet.rig.hook(cord)
    }
  }
  claim every method except [toggle_tie, let_go, start_show, start_matinee, grow] {
    every cord: Cord {
      @life.puppet.rig.is_tied(cord) == old @life.puppet.rig.is_tied(cord)
    }
  }
  claim every method except [toggle_steady, let_go, start_show, start_matinee, grow] {
    every part: Part {
      @life.puppet.rig.is_steadied(part) == old @life.puppet.rig.is_steadied(part)
    }
  }

  // --- Lessons and their rows ---
  // Nothing comes between the tugs of a row.
  claim @lesson is none or @routine is none
  claim if row_size(@lesson) > 0 {
    @lesson?.break_left == 0
      and not @life.puppet.memories.all.is_empty()
      and if pending(@turn) is some(intent) { intent.purpose is :lesson(_) }
  }
  claim if pending(@turn)?.purpose is some(:lesson(_)) { @lesson?.break_left == 0 }
  // Only landing a tug adds to a row.
  claim every pub method except [land_turn] {
    row_size(@lesson) == 0
      or (identical(@lesson?.streak, old @lesson?.streak) and @lesson?.act() == old @lesson?.act())
  }

  // --- Ticks and tricks ---
  // Only landing a tug earns a tick. A tick names its trick's marks, so none can pass to marks that
  // hang somewhere else.
  claim every method except [land_turn] {
    every act in @life.mastered { old @life.mastered.has(act) }
  }
  // A trick's marks stay where they are, until the caretaker moves one.
  claim every pub method except [invent, retire, move_lesson_mark] {
    identical(@life.tricks, old @life.tricks)
  }
  // Whatever becomes of a trick, a later save never passes for one that hadn't heard of it.
  claim every pub method {
    every trick: Trick {
      if old @life.has_had(trick) { @life.has_had(trick) }
    }
  }

  // --- The album ---
  // Only landing a tug adds a photo.
  claim every method except [land_turn] { identical(@life.album, old @life.album) }
  // A photo is never changed, moved or taken out.
  claim every method {
    @life.album.photos.size >= old @life.album.photos.size
      and every i, photo in old @life.album.photos { identical(@life.album.photos[i], photo) }
  }

  // --- Encores, shows and matinees ---
  // A routine's tug is for its next step.
  claim if pending(@turn) is some(intent) {
    if intent.purpose is :encore(_) | :show(_) | :matinee(_) { is_next_step(intent, @routine) }
  }
  // A performance's steps are those of the act that's due.
  claim if @routine is some(routine) and routine.step() is some(step) {
    match step.occasion {
      :encore(_) => routine.is_by_heart()
      :show => @matinee is none and is_at_act_due(@routine, @show, @life.puppet.size())
      :matinee => is_at_act_due(@routine, @matinee, @life.puppet.size())
    }
  }
  // Nothing else, such as arranging the bill, touches a matinee or its place in its act.
  claim every pub method except [start_matinee, start_show, land_turn] {
    identical(@matinee, old @matinee)
  }
  claim every pub method except [
    start_matinee,
    start_show,
    land_turn,
    dangle,
    encore,
    grow,
    retire,
  ] { identical(@routine?.step(), old @routine?.step()) }

pub fn Nursery.new(life: Life) -> Nursery {
  // Taking up a saved puppet changes nothing about it.
  claim identical(result.life, life)

  Nursery { life }
}

// Hangs a toy in its usual place, or a trick's marks, or takes them away. The puppet drops what it
// was doing.
pub fn Nursery.dangle(edit self, act: Act?) {
  @lesson = act.map(it => Lesson(usual_lure(it, @life.puppet.size())))
  @routine = none
  @turn = none
}

pub fn Nursery.is_teaching(self, act: Act) -> Bool {
  @lesson is some(lesson) and lesson.act().is_same_as(act)
}

// The toy stays between the curtains, and off the floor. A trick's marks stay where they are.
pub fn Nursery.move_toy(edit self, place: Point) {
  x = place.x.clamp(F64(curtains.left), F64(curtains.right))
  y = place.y.clamp(F64(curtains.top), lowest_toy)
  if edit @lesson is some(lesson) { lesson.move_toy(Point { x, y }) }
}

pub fn Nursery.toggle_tie(edit self, cord: Cord) {
  claim every other: Cord {
    (@life.puppet.rig.is_tied(other) != old @life.puppet.rig.is_tied(other)) == (other == cord)
  }

  @life.puppet.toggle_tie(cord)
}

pub fn Nursery.toggle_steady(edit self, part: Part) {
  claim every other: Part {
    (@life.puppet.rig.is_steadied(other) != old @life.puppet.rig.is_steadied(other))
      == (other == part)
  }

  @life.puppet.toggle_steady(part)
}

pub fn Nursery.rehook(edit self, cord: Cord, hook: Hook) {
  claim @life.puppet.rig.hook(cord) == hook
  claim every other: Cord {
    was_on = old @life.puppet.rig.hook(other)
    other == cord or was_on == hook or @life.puppet.rig.hook(other) == was_on
  }

  @life.puppet.rehook(cord, hook)
}

pub fn Nursery.let_go(edit self) { @life.puppet.let_go() }

pub fn Nursery.replace_snapped(edit self) {
  claim every cord: Cord {
    not @life.puppet.rig.is_snapped(cord)
      and (old @life.puppet.rig.is_snapped(cord)
        or @life.puppet.rig.hook(cord) == old @life.puppet.rig.hook(cord))
  }

  @life.puppet.replace_snapped()
}

pub fn Nursery.grow(edit self) {
  if not @life.can_grow() { return }
  @dangle(none)
  @life.puppet.let_go()
  @life.grow()
}
