import random { Rng }
import ./gesture { Gesture }
import ./life { Life }
import ./nursery { Nursery, Result }

pub fn take_turn(edit nursery: Nursery, edit rng: Rng) -> Result {
  nursery.begin_turn(edit rng)
  nursery.land_turn()
  nursery.turn?.landing?.result else panic("the turn has landed")
}

// Dangles a toy until its gesture is done, and then puts it away.
pub fn teach(edit nursery: Nursery, gesture: Gesture, edit rng: Rng) {
  nursery.dangle(gesture)
  for _ in 0..1000 {
    if take_turn(edit nursery, edit rng) is :first(_) | :again(_) { return nursery.dangle(none) }
  }

  panic("it never learned to {gesture.name}")
}

// A newborn that has been taught these gestures.
pub fn taught(gestures: [Gesture]) -> Life {
  var nursery = Nursery(Life {}), rng = random.new(1)
  for gesture in gestures { teach(edit nursery, gesture, edit rng) }
  nursery.life
}

// Teaches all that each age asks for, until the puppet is grown and ready for a show.
pub fn raise(edit nursery: Nursery, edit rng: Rng) {
  loop {
    for gesture in Gesture.all[..nursery.life.puppet.age.lessons] {
      teach(edit nursery, gesture, edit rng)
    }

    if not nursery.life.can_grow() { return }
    nursery.grow()
    nursery.replace_snapped()
  }
}
