import random { Rng }
import ./gesture { Gesture }
import ./nursery { Nursery, Result }

pub fn take_turn(edit nursery: Nursery, edit rng: Rng) -> Result {
  nursery.begin_turn(edit rng)
  nursery.land_turn()
  nursery.turn?.landing?.result else panic("the turn has landed")
}

// Dangles a toy until its gesture is done, and then puts it away.
pub fn teach(edit nursery: Nursery, gesture: Gesture, edit rng: Rng) {
  nursery.dangle(gesture)
  for _ in 0..1000 {
    if take_turn(edit nursery, edit rng) is :first(_) | :again(_) { return nursery.dangle(none) }
  }

  panic("it never learned to {gesture.name}")
}
