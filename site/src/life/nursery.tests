import random
import ./helpers { raise, take_turn, teach }

fn encore_of(edit nursery: Nursery, gesture: Gesture, edit rng: Rng) -> Result {
  nursery.encore(gesture)
  for _ in 1..gesture.touches { _ = take_turn(edit nursery, edit rng) }
  take_turn(edit nursery, edit rng)
}

test "the album keeps the first bow, and not the second" {
  var nursery = Nursery(Life {}), rng = random.new(1)
  teach(edit nursery, :bow, edit rng)
  first_tug = nursery.life.puppet.tug_count
  teach(edit nursery, :bow, edit rng)
  expect nursery.life.album.photos.map(photo => (photo.gesture, photo.tug_number))
    == [(Gesture.bow, first_tug)]
}

test "an encore goes wrong once the strings are crossed, and right when they're put back" {
  var nursery = Nursery(Life {}), rng = random.new(1)

  // A wave that happened to pull the knee's string as hard as the elbow's would survive the swap.
  nursery.toggle_steady(:front_foot)
  teach(edit nursery, :wave, edit rng)
  nursery.let_go()
  expect encore_of(edit nursery, :wave, edit rng) == :nailed(:wave)
  nursery.rehook(:violet, :front_knee)
  expect encore_of(edit nursery, :wave, edit rng) == :botched(:wave)
  nursery.rehook(:violet, :elbow)
  expect encore_of(edit nursery, :wave, edit rng) == :nailed(:wave)
}

test "a tug lands once, with the strings as they are by then" {
  var nursery = Nursery(Life {}), rng = random.new(1)
  _ = take_turn(edit nursery, edit rng)
  nursery.begin_turn(edit rng)
  for cord in Cord.all { nursery.toggle_tie(cord) }
  nursery.land_turn()
  nursery.land_turn()
  expect nursery.life.puppet.memories.all.map(memory => memory.tug.pulls) == [slack, slack]
}

// A show is 14 tugs.
fn perform(edit nursery: Nursery, edit rng: Rng) -> Result {
  nursery.start_show()
  for _ in 1..14 { _ = take_turn(edit nursery, edit rng) }
  take_turn(edit nursery, edit rng)
}

test "a puppet can be raised from birth to a standing ovation, within three shows" {
  var nursery = Nursery(Life {}), rng = random.new(each(1..=8))
  raise(edit nursery, edit rng)
  for _ in 0..3 {
    if perform(edit nursery, edit rng) == :ovation { break }
    for gesture in copy nursery.fluffed { teach(edit nursery, gesture, edit rng) }
  }

  expect nursery.life.ovation == nursery.life.puppet.tug_count
}

test "if it was held or tied just before a show, it limbers up first, and that spoils nothing" {
  var nursery = Nursery(Life {}), rng = random.new(1)
  raise(edit nursery, edit rng)
  nursery.toggle_steady(:hand)
  nursery.toggle_tie(:red)
  nursery.dangle(:wave)
  _ = take_turn(edit nursery, edit rng)
  nursery.start_show()
  expect take_turn(edit nursery, edit rng) == :played
  expect nursery.turn?.intent.purpose == some(:limber_up) and nursery.is_showtime()
  for _ in 1..14 { _ = take_turn(edit nursery, edit rng) }
  expect take_turn(edit nursery, edit rng) == :ovation
}

test "a show with crossed strings gets no ovation, and what's fluffed has to be taught again" {
  var nursery = Nursery(Life {}), rng = random.new(1)
  raise(edit nursery, edit rng)
  nursery.rehook(
    Cord.all.first_where(cord => nursery.life.puppet.rig.hook(cord) == :elbow) else :red,
    :heel,
  )
  expect perform(edit nursery, edit rng) != :ovation and nursery.life.ovation is none
  expect nursery.fluffed.has(:wave) and not nursery.life.mastered.has(:wave)
  expect not nursery.life.can_perform()
}

test "a toy ends a show at once, with no ovation, and the next show starts from the top" {
  var nursery = Nursery(Life {}), rng = random.new(1)
  raise(edit nursery, edit rng)
  nursery.start_show()
  for _ in 0..13 { _ = take_turn(edit nursery, edit rng) }
  nursery.begin_turn(edit rng)
  nursery.dangle(:bow)
  nursery.land_turn()
  expect not nursery.is_showtime() and nursery.life.ovation is none
  nursery.start_show()
  nursery.begin_turn(edit rng)
  expect nursery.turn?.intent.purpose == some(:show(:wave)) and nursery.lesson is none
}
