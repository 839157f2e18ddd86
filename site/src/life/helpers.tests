import random { Rng }
import ../senses { Part }
import ./act { Act }
import ./draft { Draft }
import ./gesture { Gesture, usual_place }
import ./life { Life }
import ./nursery { Nursery }
import ./trick { Beat, Trick }
import ./turn { Result }

// These are written out, so that a slip in the table of ages fails a test.
pub const newborn_size = 0.76
pub const toddler_size = 0.84

pub fn take_turn(edit nursery: Nursery, edit rng: Rng) -> Result {
  nursery.begin_turn(edit rng)
  nursery.land_turn()
  nursery.turn?.landing?.result else panic("the turn has landed")
}

pub fn leave(edit nursery: Nursery, tugs: Int, edit rng: Rng) {
  for _ in 0..tugs { _ = take_turn(edit nursery, edit rng) }
}

// Dangles a toy until its gesture is done, and then puts it away.
pub fn teach(edit nursery: Nursery, gesture: Gesture, edit rng: Rng) {
  teach_act(edit nursery, :gesture(gesture), edit rng)
}

pub fn teach_act(edit nursery: Nursery, act: Act, edit rng: Rng) {
  nursery.dangle(act)
  for _ in 0..1000 {
    if take_turn(edit nursery, edit rng) is :first(_) | :again(_) { return nursery.dangle(none) }
  }

  panic("it never learned to {act.name()}")
}

// Shelves a trick and teaches it.
pub fn teach_trick(edit nursery: Nursery, draft: Draft, edit rng: Rng) -> ignorable Act {
  act = Act.trick(shelve(edit nursery, draft))
  teach_act(edit nursery, act, edit rng)
  act
}

// Plays out the show or the encore that has been asked for, and says how it ended.
pub fn finish_routine(edit nursery: Nursery, edit rng: Rng) -> Result {
  loop {
    result = take_turn(edit nursery, edit rng)
    if nursery.routine?.step() is none { return result }
  }
}

// A newborn that has been taught these gestures.
pub fn taught(gestures: [Gesture]) -> Life {
  var nursery = Nursery(Life {}), rng = random.new(1)
  for gesture in gestures { teach(edit nursery, gesture, edit rng) }
  nursery.life
}

// Teaches all that its age asks for, in the shelf's order. A `steadied` lesson has the idle limbs
// held.
pub fn school(edit nursery: Nursery, edit rng: Rng, steadied: Bool) {
  for gesture in Gesture.all[..nursery.life.puppet.age.lessons] {
    needed = gesture.goals(usual_place(gesture), 1.0).map(goal => goal.part)
    for part in Part.all {
      if steadied and not needed.has(part) { nursery.toggle_steady(part) }
    }

    teach(edit nursery, gesture, edit rng)
    if steadied { nursery.let_go() }
  }
}

// Schools it at each age, until the puppet is grown and ready for a show.
pub fn raise(edit nursery: Nursery, edit rng: Rng, steadied: Bool = false) {
  loop {
    school(edit nursery, edit rng, steadied)
    if not nursery.life.can_grow() { return }
    nursery.grow()
    nursery.replace_snapped()
  }
}

// A grown puppet that has all five ticks, and hasn't put on a show.
pub fn raised() -> Life {
  var nursery = Nursery(Life {}), rng = random.new(1)
  raise(edit nursery, edit rng)
  nursery.life
}

// The hand at the star, the back foot high, the front foot at the ball, and the nose at the flower.
pub fn flourish(name: Str = "Flourish") -> Draft {
  beats: List<Beat> = [
    Beat { part: :hand, x: 174, y: -312 },
    Beat { part: :back_foot, x: -148, y: -165 },
    Beat { part: :front_foot, x: 150, y: -118 },
    Beat { part: :nose, x: 182, y: -226 },
  ]

  Draft { name, beats }
}

// The hand at the very edge of its reach, and the front foot at the ball.
pub fn stretch(name: Str = "Stretch") -> Draft {
  beats: List<Beat> = [
    Beat { part: :hand, x: 246, y: -312 },
    Beat { part: :front_foot, x: 150, y: -118 },
  ]

  Draft { name, beats }
}

pub fn shelve(edit nursery: Nursery, draft: Draft) -> ignorable Trick {
  if nursery.invent(draft) is not none { panic("{draft.name} was refused") }
  nursery.life.tricks[nursery.life.tricks.size - 1]
}

// A newborn that has been taught these gestures, and has Flourish on its shelf.
pub fn with_flourish(gestures: [Gesture], is_learned: Bool = false) -> Life {
  var nursery = Nursery(taught(gestures)), rng = random.new(1)
  act = Act.trick(shelve(edit nursery, flourish()))
  if is_learned { teach_act(edit nursery, act, edit rng) }
  nursery.life
}

// A newborn that has been taught these gestures, and has Stretch on its shelf.
pub fn with_stretch(gestures: [Gesture]) -> Life {
  var nursery = Nursery(taught(gestures))
  shelve(edit nursery, stretch())
  nursery.life
}

// Puts on a matinee, and plays it out.
pub fn play_matinee(edit nursery: Nursery, edit rng: Rng) -> List<Bool> {
  nursery.start_matinee()
  _ = finish_routine(edit nursery, edit rng)
  nursery.matinee?.verdicts else panic("no matinee was put on")
}

// A grown puppet that has learned Flourish, and hasn't had its opening night.
pub fn grown_with_flourish(edit rng: Rng) -> (Nursery, Act) {
  var nursery = Nursery(Life {})
  raise(edit nursery, edit rng)
  trick = teach_trick(edit nursery, flourish(), edit rng)
  (nursery, trick)
}
