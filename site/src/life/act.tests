// Tricks, through whole lessons and lives.
import random { Rng }
import ../point { at }
import ../senses { Part, Pulls }
import ./helpers {
  finish_routine, flourish, raise, shelve, take_turn, taught, teach, teach_act, teach_trick,
  toddler_size, with_flourish,
}
import ./draft { Draft }
import ./life { Life }
import ./nursery { Nursery }

// How many of twenty puppets learn Flourish in time, with no help.
fn quick_learners(most_tugs: Int, prepare: fn(edit Nursery, edit Rng)) -> Int {
  var count = 0
  for seed in 1..=20 {
    var nursery = Nursery(Life {}), rng = random.new(seed)
    prepare(edit nursery, edit rng)
    before = nursery.life.puppet.tug_count
    act = teach_trick(edit nursery, flourish(), edit rng)
    photo = nursery.life.album.photo_of(act) else panic("it has learned the trick")
    expect photo.frames.map(frame => frame.part) == [Part.hand, :back_foot, :front_foot, :nose]
    if photo.tug_number - before <= most_tugs { count += 1 }
  }

  count
}

test "18 of 20 newborns that can reach and wave learn Flourish within 200 tugs" {
  set_time_limit(2m)
  count = quick_learners(200, (edit nursery, edit rng) => {
    for gesture in [Gesture.reach, Gesture.wave] { teach(edit nursery, gesture, edit rng) }
  })

  expect count >= 18
}

test "18 of 20 puppets that are ready for opening night learn Flourish within 80 tugs" {
  set_time_limit(2m)
  expect quick_learners(80, (edit nursery, edit rng) => raise(edit nursery, edit rng)) >= 18
}

test "a trick's photo is of its four tugs, which go straight on, and a second success adds none" {
  var nursery = Nursery(Life {}), rng = random.new(each(1..=3)), tugs = List<(Pulls, Bool)>()
  act = Act.trick(shelve(edit nursery, flourish()))
  nursery.dangle(act)
  while not nursery.life.mastered.has(act) {
    expect nursery.life.album.photos.is_empty()
    _ = take_turn(edit nursery, edit rng)
    turn = nursery.turn else panic("it has tugged")
    tugs.push((turn.intent.attempt.pulls, turn.follows_on))
  }

  (album, row) = (nursery.life.album, tugs[tugs.size - 4..])
  expect album.photos[0].frames.map(frame => frame.pulls) == row.map(tug => tug.0)
  expect row.map(tug => tug.1) == [false, true, true, true]
  teach_act(edit nursery, act, edit rng)
  expect nursery.life.album == album
}

test "a trick has no toy to move, and trying to doesn't end its row" {
  var nursery = Nursery(Life {}), rng = random.new(1)
  nursery.dangle(:trick(shelve(edit nursery, flourish())))
  while nursery.lesson?.streak.size != 2 { _ = take_turn(edit nursery, edit rng) }
  before = copy nursery.lesson
  nursery.move_toy(at(50.0, -50.0))
  expect nursery.lesson == before
}

test "a trick doesn't count toward a birthday" {
  var nursery = Nursery(taught([:reach])), rng = random.new(1)
  teach_trick(edit nursery, flourish(), edit rng)
  expect nursery.life.mastered_count() == 1 and not nursery.life.can_grow()
}

test "a birthday clears a trick's tick and spoils its encore, and it's taught again at its new size" {
  var nursery = Nursery(Life {}), rng = random.new(each(1..=5))
  act = teach_trick(edit nursery, flourish(), edit rng)
  nursery.encore(act)
  expect finish_routine(edit nursery, edit rng) == :nailed(act)
  for gesture in [Gesture.reach, Gesture.wave] { teach(edit nursery, gesture, edit rng) }
  nursery.grow()
  expect not nursery.life.mastered.has(act)
  nursery.replace_snapped()
  nursery.encore(act)
  expect finish_routine(edit nursery, edit rng) == :botched(act)

  nursery.dangle(act)
  nursery.begin_turn(edit rng)
  expect nursery.turn?.intent.attempt.reach?.goal.place == at(174.0, -312.0) * toddler_size
  teach_act(edit nursery, act, edit rng)
  expect nursery.life.mastered.has(act)
  expect nursery.life.album.photos.filter(it => it.act == act).map(it => it.age.label)
    == ["Newborn"]
}

test "a later trick of the same name is a different one, and each encore repeats its own tugs" {
  var nursery = Nursery(Life {}), rng = random.new(1)
  first = teach_trick(edit nursery, flourish(), edit rng)
  nursery.add_act(first)
  before = copy nursery.life
  nursery.retire(nursery.life.tricks[0])
  expect nursery.life == Life { puppet: before.puppet, album: before.album, next_trick_id: 1 }
  nursery.add_act(first)

  beats = each(flourish().beats, flourish().beats.reversed())
  second = Act.trick(shelve(edit nursery, Draft { name: "Flourish", beats }))
  nursery.add_act(second)
  expect nursery.life.mastered.is_empty() and nursery.life.bill.acts().is_empty()
  teach_act(edit nursery, second, edit rng)
  expect nursery.life.album.photos.map(photo => photo.act) == [first, second]
  for photo in copy nursery.life.album.photos {
    nursery.encore(photo.act)
    for frame in photo.frames {
      _ = take_turn(edit nursery, edit rng)
      expect nursery.turn?.landing?.outcome.tug.pulls == frame.pulls
    }
  }
}

test "retiring a trick ends its own lesson in the middle of a tug, and no other" {
  var nursery = Nursery(taught([:bow])), rng = random.new(1)
  (one, other) = (shelve(edit nursery, flourish()), shelve(edit nursery, flourish(name: "Other")))
  nursery.dangle(:trick(one))
  nursery.begin_turn(edit rng)
  nursery.retire(other)
  expect nursery.lesson is not none and nursery.turn is not none
  nursery.retire(one)
  expect nursery.lesson is none and nursery.turn is none
}

test "the album knows a trick wherever its marks hang, and takes no second photo of it" {
  life = with_flourish([], is_learned: true)
  var moved = copy life.tricks[0], album = copy life.album, photo = copy life.album.photos[0]
  moved.beats[0].x -= 12
  photo.act = :trick(moved)
  expect album.photo_of(:trick(moved)) == life.album.photos[0]
  expect not album.keep(photo) and album == life.album
  expect not album.has(:trick(Trick { ..life.tricks[0], id: 1 }))
}
