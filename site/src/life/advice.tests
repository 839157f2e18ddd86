import random
import ../point { at }
import ./helpers { flourish, shelve, taught, teach, teach_act }
import ./life { Life }

test "the advice leads from birth, through a birthday, to new strings and a rusty wave" {
  var nursery = Nursery(Life {}), rng = random.new(1)
  expect advise(nursery) == :welcome
  nursery.dangle(:gesture(:bow))
  expect advise(nursery) == :coach(:gesture(:bow))
  nursery.move_toy(at(-200.0, -400.0))
  expect advise(nursery) == :snag(:bow, :out_of_reach)

  // The same gesture twice isn't enough to grow on.
  for _ in 0..2 { teach(edit nursery, :bow, edit rng) }
  expect advise(nursery) == :pick_toy
  nursery.grow()
  expect nursery.life.puppet.age == :newborn

  teach(edit nursery, :wave, edit rng)
  expect advise(nursery) == :birthday
  for _ in 0..2 { nursery.grow() }
  expect nursery.life.puppet.age == :toddler and nursery.life.mastered_count() == 0
  expect advise(nursery) == :restring([:teal, :violet])

  // The spine's string is as it was, so it's the wave that has gone wrong, and not the bow.
  nursery.replace_snapped()
  expect advise(nursery) == :rusty(:wave)
  teach(edit nursery, :wave, edit rng)
  expect advise(nursery) == :pick_toy
}

test "a trick is coached until it has its tick, and help that holds it back is pointed out" {
  var nursery = Nursery(taught([:reach, :wave])), rng = random.new(1)
  act = Act.trick(shelve(edit nursery, flourish()))
  nursery.dangle(act)
  expect advise(nursery) == :coach(act)
  nursery.toggle_tie(:yellow)
  expect advise(nursery) == :held_back(3)
  nursery.toggle_steady(:hand)
  expect advise(nursery) == :held_back(0)
  nursery.let_go()
  teach_act(edit nursery, act, edit rng)
  nursery.dangle(act)
  expect advise(nursery) == :birthday
}
