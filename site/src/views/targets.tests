import random
import ../life/draft { Draft }
import ../life/helpers { shelve, take_turn, taught }
import ../point { at }

// Marks 2 and 3 are in one place, and mark 1 is 20 to their left.
fn crowded_lesson(next: Int) -> Nursery {
  var nursery = Nursery(taught([:reach])), rng = random.new(1)
  beats = [154, 174, 174].map(x => Beat { part: :hand, x, y: -312 })
  nursery.dangle(:trick(shelve(edit nursery, Draft { name: "Crowd", beats })))
  while nursery.lesson?.beat != next { _ = take_turn(edit nursery, edit rng) }
  nursery
}

fn picked_at(x: F64, next: Int, gripped: Size?) -> Size? {
  target = target_at(at(x, -312.0), crowded_lesson(next), Motion(1.0), gripped)
  if target is :lesson_mark(beat, _) { beat } else { none }
}

test "a press picks up the nearest mark, even from under another" {
  expect picked_at(163.0, 2, 1) == 0 and picked_at(165.0, 0, 0) == 1
  expect picked_at(208.0, 0, none) == 1 and picked_at(209.0, 0, none) is none
}

test "of marks that are equally near, it picks up the chosen one, or the next, or the first" {
  expect picked_at(164.0, 0, 2) == 2 and picked_at(164.0, 2, 1) == 1
  expect picked_at(164.0, 2, none) == 2 and picked_at(174.0, 2, 0) == 2
  expect picked_at(164.0, 0, none) == 0 and picked_at(174.0, 0, none) == 1
}
