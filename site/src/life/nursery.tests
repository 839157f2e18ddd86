import random
import ./helpers { take_turn, teach }

fn encore_of(edit nursery: Nursery, gesture: Gesture, edit rng: Rng) -> Result {
  nursery.encore(gesture)
  for _ in 1..gesture.touches { _ = take_turn(edit nursery, edit rng) }
  take_turn(edit nursery, edit rng)
}

test "the album keeps the first bow, and not the second" {
  var nursery = Nursery(Life {}), rng = random.new(1)
  teach(edit nursery, :bow, edit rng)
  first_tug = nursery.life.puppet.tug_count
  teach(edit nursery, :bow, edit rng)
  expect nursery.life.album.photos.map(photo => (photo.gesture, photo.tug_number))
    == [(Gesture.bow, first_tug)]
}

test "an encore goes wrong once the strings are crossed, and right when they're put back" {
  var nursery = Nursery(Life {}), rng = random.new(1)
  teach(edit nursery, :wave, edit rng)
  expect encore_of(edit nursery, :wave, edit rng) == :nailed(:wave)
  nursery.rehook(:violet, :front_knee)
  expect encore_of(edit nursery, :wave, edit rng) == :botched(:wave)
  nursery.rehook(:violet, :elbow)
  expect encore_of(edit nursery, :wave, edit rng) == :nailed(:wave)
}

test "a tug lands once, with the strings as they are by then" {
  var nursery = Nursery(Life {}), rng = random.new(1)
  _ = take_turn(edit nursery, edit rng)
  nursery.begin_turn(edit rng)
  for cord in Cord.all { nursery.toggle_tie(cord) }
  nursery.land_turn()
  nursery.land_turn()
  expect nursery.life.puppet.memories.all.map(memory => memory.tug.pulls) == [slack, slack]
}
