// Moving a trick's marks during its lesson.
import json
import random { Rng }
import ../body/skeleton { Hook }
import ../mind/plan { Goal }
import ../point { at }
import ./act { Act }
import ./helpers {
  finish_routine, flourish, newborn_size, play_matinee, raise, shelve, stretch, take_turn,
  teach_act, with_flourish,
}
import ./life { Life }
import ./nursery { Nursery }
import ./trick { Beat }
import ./turn { Turn }

fn next_aim(edit nursery: Nursery, edit rng: Rng) -> Goal? {
  _ = take_turn(edit nursery, edit rng)
  nursery.turn?.intent.attempt.reach?.goal
}

// A newborn that has learned Flourish, and has touched this many marks of another row.
fn in_a_row(touches: Int, edit rng: Rng) -> Nursery {
  var nursery = Nursery(with_flourish([:bow], is_learned: true))
  nursery.dangle(:trick(nursery.life.tricks[0]))
  while nursery.lesson?.streak.size != touches { _ = take_turn(edit nursery, edit rng) }
  nursery
}

test "18 of 20 grown puppets learn Stretch within 40 tugs, once its first mark is moved in" {
  set_time_limit(2m)
  var quick = 0
  for seed in 1..=20 {
    var nursery = Nursery(Life {}), rng = random.new(seed)
    raise(edit nursery, edit rng)
    nursery.dangle(:trick(shelve(edit nursery, stretch())))
    nursery.move_lesson_mark(0, at(174.0, -312.0))
    expect next_aim(edit nursery, edit rng) == Goal { part: :hand, place: at(174.0, -312.0) }
    for _ in 1..40 { _ = take_turn(edit nursery, edit rng) }
    if nursery.life.mastered.has(:trick(nursery.life.tricks[0])) { quick += 1 }
  }

  expect quick >= 18
}

test "a move that's refused, or to the same place, changes nothing, even in the middle of a row" {
  var rng = random.new(1), nursery = in_a_row(2, edit rng)
  before = copy nursery
  nursery.move_lesson_mark(
    2,
    each(at(200.0, -400.0), at(1e9, 1e9), at(150.0, -118.0), at(150.4, -117.6)),
  )
  expect nursery == before
}

test "a move starts the row again, and a tug that was planned for the old place doesn't count" {
  var rng = random.new(1), nursery = in_a_row(each(0..4), edit rng)
  nursery.begin_turn(edit rng)
  nursery.move_lesson_mark(0, at(173.0, -312.0))
  nursery.land_turn()
  expect nursery.lesson?.streak.size == 0
  expect next_aim(edit nursery, edit rng)
    == Goal { part: :hand, place: at(173.0, -312.0) * newborn_size }
}

test "if it's working on a mark that it missed, it follows that mark" {
  var rng = random.new(1), nursery = in_a_row(2, edit rng)
  nursery.toggle_steady(:front_foot)
  expect take_turn(edit nursery, edit rng) == :missed
  nursery.move_lesson_mark(2, at(120.0, -84.0))
  expect next_aim(edit nursery, edit rng)
    == Goal { part: :front_foot, place: at(120.0, -84.0) * newborn_size }
}

test "a moved trick keeps its photo and places but not its tick, and a matinee aims at the new mark" {
  var nursery = Nursery(with_flourish([:bow], is_learned: true)), rng = random.new(1)
  twin = shelve(edit nursery, flourish(name: "Twin"))
  (first, bow) = (Act.trick(nursery.life.tricks[0]), Act.gesture(:bow))
  for act in [first, bow, first] { nursery.add_act(act) }
  before = copy nursery.life
  nursery.dangle(first)
  nursery.move_lesson_mark(0, at(120.0, -180.0))

  var trick = copy before.tricks[0]
  trick.beats[0] = Beat { part: :hand, x: 120, y: -180 }
  moved = Act.trick(trick)
  expect nursery.life.tricks == [trick, twin] and nursery.life.mastered == [bow]
  expect nursery.life.bill.acts() == [moved, bow, moved] and nursery.life.puppet == before.puppet
  expect nursery.life.repertoire() == [bow, moved]

  teach_act(edit nursery, moved, edit rng)
  expect nursery.life.album == before.album and nursery.life.mastered == [bow, moved]
  nursery.encore(first)
  expect finish_routine(edit nursery, edit rng) == :nailed(first)
  nursery.start_matinee()
  expect next_aim(edit nursery, edit rng)
    == Goal { part: :hand, place: at(120.0, -180.0) * newborn_size }

  // A fluff still costs the tick, and retiring still ends the matinee and clears the bill.
  nursery.rehook(:violet, :heel)
  expect not play_matinee(edit nursery, edit rng)[0] and not nursery.life.mastered.has(moved)
  nursery.start_matinee()
  nursery.retire(trick)
  expect not nursery.is_performing() and nursery.life.bill.acts() == [bow]
}

test "a copy from before a move retires the trick from the shelf, the ticks, the bill and the stage" {
  var nursery = Nursery(with_flourish([:bow], is_learned: true)), rng = random.new(1)
  (earlier, bow) = (copy nursery.life.tricks[0], Act.gesture(:bow))
  for act in [Act.trick(earlier), bow] { nursery.add_act(act) }
  nursery.dangle(:trick(earlier))
  nursery.move_lesson_mark(0, at(162.0, -312.0))
  moved = Act.trick(nursery.life.tricks[0])
  teach_act(edit nursery, moved, edit rng)
  expect moved != :trick(earlier) and nursery.life.mastered == [bow, moved]
  if each(true, false) { nursery.dangle(moved) } else { nursery.start_matinee() }

  nursery.retire(earlier)
  expect nursery.life.tricks.is_empty() and nursery.life.mastered == [bow]
  expect nursery.life.bill.acts() == [bow]
    and nursery.lesson is none
    and not nursery.is_performing()
}

data Move { mark: u8, across: i8, down: i8, tugs_after: u8 }
type Moves = List<Move> where it.size <= 8

// The model keeps its own marks, and the aims of the latest tugs that touched them on purpose.
test "however its marks are moved, a trick's photo and tick are for a row of them as they hung" (
  moves: Moves,
) {
  set_time_limit(2m)
  var nursery = Nursery(with_flourish([], is_learned: true)), rng = random.new(1)
  nursery.retire(nursery.life.tricks[0])
  nursery.dangle(:trick(shelve(edit nursery, flourish())))
  var marks = flourish().beats, row = List<Goal>(), pictured: List<Beat>? = none
  var is_earned = false
  for Move { mark, across, down, tugs_after } in moves {
    // So the move comes in the middle of a tug.
    nursery.begin_turn(edit rng)
    (index, puppet) = (Int(mark) % 4, copy nursery.life.puppet)
    wanted = Beat { ..marks[index], x: marks[index].x + across, y: marks[index].y + down }
    nursery.move_lesson_mark(index, wanted.place(1.0))
    if wanted != marks[index] and wanted.can_be_touched(Hook.all) {
      marks[index] = wanted
      row.clear()
      is_earned = false
    }

    expect nursery.life.mastered.has(:trick(nursery.life.tricks[0])) == is_earned
    expect nursery.life.tricks.map(trick => trick.beats) == [marks]
      and nursery.life.puppet == puppet
    for tug in 0..=Int(tugs_after) % 8 {
      if tug > 0 { nursery.begin_turn(edit rng) }
      nursery.land_turn()
      some(Turn { intent, landing: some(landing), .. }) = nursery.turn else panic("it has landed")
      if intent.attempt.reach is some(reach)
          and reach.manner == :exact
          and landing.outcome.tug.place(reach.goal.part).distance(reach.goal.place)
            <= 24.0 * newborn_size {
        row.push(reach.goal)
      } else {
        row.clear()
      }

      is_done = row[max(row.size - 4, 0)..] == marks.map(beat => beat.goal(newborn_size))
      expect (landing.result is :first(_) | :again(_)) == is_done
      if is_done and pictured is none { pictured = copy marks }
      if is_done { is_earned = true }
    }

    photos = nursery.life.album.photos[1..]
    expect photos.size <= 1 and nursery.life.mastered.size == if is_earned { 1 } else { 0 }
    expect pictured == if photos.first()?.act is some(:trick(trick)) { trick.beats } else { none }
  }

  expect json.try_decode<Life>(json.encode(nursery.life)) == nursery.life
}
