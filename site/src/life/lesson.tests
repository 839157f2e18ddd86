import random
import ../body/rig { no_sway }
import ../body/skeleton { at_rest }
import ../mind/plan { Plan }
import ../point { at }
import ../senses { Cord, Part, Tug, slack }
import ./gesture { Gesture, usual_place }
import ./helpers { flourish, newborn_size }
import ./puppet { Reach }
import ./trick { Trick }

// Dangles a toy until its gesture is done, and returns how many tugs that took.
fn tugs_to_learn(edit puppet: Puppet, gesture: Gesture, seed: Int) -> Int {
  var rng = random.new(seed)
  var lesson = Lesson(:toy(gesture, usual_place(gesture) * puppet.size()))
  for count in 1..=400 {
    intent = lesson.next(puppet.memories, puppet.age, edit rng)
    outcome = puppet.tug(intent.attempt)
    if intent.purpose is not :lesson(_) { continue }
    if lesson.judge(puppet, intent.attempt, outcome) is :done(_) { return count }
  }

  400
}

// Judges a made-up tug, in which every part lands just within touch of the goal, or just outside.
fn judge_try(edit lesson: Lesson, is_hit: Bool, manner: Manner = :exact) -> Verdict {
  goal = lesson.goal(Puppet().size())
  plan = Plan { sources: [0], pulls: slack, expected: goal.place }
  attempt = Attempt { pulls: slack, sway: no_sway, reach: Reach { goal, plan, manner } }
  tug = Tug { pulls: slack, seen: [goal.place + at(if is_hit { 18.0 } else { 19.0 }, 0.0); 4] }
  lesson.judge(Puppet(), attempt, Outcome { tug, pose: at_rest, surprise: 0 })
}

fn usual_lesson(gesture: Gesture) -> Lesson {
  Lesson(:toy(gesture, usual_place(gesture) * newborn_size))
}

test "a wave is four planned touches in a row, and a miss or a fluke starts the count again" {
  var lesson = usual_lesson(:wave)
  for _ in 0..3 { expect judge_try(edit lesson, true) == :touched }
  expect judge_try(edit lesson, false) == :missed
  for _ in 0..3 { expect judge_try(edit lesson, true) == :touched }
  expect judge_try(edit lesson, true, manner: each(Manner.varied, Manner.tidied)) == :fluke
  for _ in 0..3 { expect judge_try(edit lesson, true) == :touched }
  expect judge_try(edit lesson, true) is :done(photo) and photo.frames.size == 4
}

test "a jig changes feet with each touch" {
  var lesson = usual_lesson(:jig)
  expect lesson.goal(1.0).part == :front_foot
  _ = judge_try(edit lesson, true)
  expect lesson.goal(1.0).part == :back_foot
}

test "a wave goes from one side of the butterfly to the other, and back" {
  var lesson = Lesson(:toy(:wave, at(100.0, -300.0)))
  for place in [at(83.0, -311.0), at(117.0, -289.0), at(83.0, -311.0), at(117.0, -289.0)] {
    expect lesson.goal(0.5) == Goal { part: :hand, place }
    _ = judge_try(edit lesson, true)
  }
}

test "it takes a break of three tugs after fourteen misses, and then comes back to the toy" {
  var puppet = Puppet()
  var rng = random.new(1)
  var lesson = Lesson(:toy(each(Gesture.all), at(0.0, -900.0)))
  _ = puppet.tug(Attempt { pulls: slack, sway: no_sway })
  for count in 0..40 {
    intent = lesson.next(puppet.memories, puppet.age, edit rng)
    expect (intent.purpose is :lesson(_)) == (count % 17 < 14)
    outcome = puppet.tug(intent.attempt)
    if intent.purpose is :lesson(_) { _ = lesson.judge(puppet, intent.attempt, outcome) }
  }
}

test "moving the toy starts the count again, and sniffing a high flower is no bow" {
  var lesson = usual_lesson(:bow)
  expect judge_try(edit lesson, true) == :touched
  lesson.move_toy(at(60.0, -245.0))
  expect lesson.streak.is_empty()
  for _ in 0..4 { expect judge_try(edit lesson, true) == :touched }
}

test "a newborn can learn any gesture with no help" {
  var puppet = Puppet()
  expect tugs_to_learn(edit puppet, each(Gesture.all), each(1..=3)) < 400
}

test "steadying the idle limbs, or tying off their strings, at least halves a wave's lesson" {
  var alone = 0, steadied = 0, tied = 0
  for seed in 0..12 {
    var first = Puppet(), second = Puppet(), third = Puppet()
    for part in [Part.nose, Part.front_foot, Part.back_foot] { second.toggle_steady(part) }
    for cord in Cord.all[..6] { third.toggle_tie(cord) }
    alone += tugs_to_learn(edit first, :wave, seed)
    steadied += tugs_to_learn(edit second, :wave, seed)
    tied += tugs_to_learn(edit third, :wave, seed)
  }

  expect steadied < alone / 2
  expect tied < alone / 2
}

test "a toy that's moved into the way of a reach is touched only by a fluke" {
  var lesson = usual_lesson(:reach)
  plan = Plan { sources: [0], pulls: slack, expected: lesson.goal(newborn_size).place }
  reach = Reach { goal: lesson.goal(newborn_size), plan, manner: :exact }
  lesson.move_toy(at(130.0, -200.0))
  outcome = Outcome {
    tug: Tug { pulls: slack, seen: [at(130.0, -200.0); 4] },
    pose: at_rest,
    surprise: 0,
  }

  expect lesson.judge(Puppet(), Attempt { pulls: slack, sway: no_sway, reach }, outcome) == :fluke
}

fn flourish_lesson() -> Lesson {
  Lesson(:marks(Trick { id: 0, name: "Flourish", beats: flourish().beats }))
}

test "after a miss or a fluke at a trick's third mark, touching that earns nothing" {
  var lesson = flourish_lesson()
  for _ in 0..2 { expect judge_try(edit lesson, true) == :touched }
  (is_hit, manner) = each((false, Manner.exact), (true, Manner.varied), (true, Manner.tidied))
  _ = judge_try(edit lesson, is_hit, manner: manner)
  for part in [Part.front_foot, Part.hand, Part.back_foot, Part.front_foot] {
    expect lesson.goal(1.0).part == part
    expect judge_try(edit lesson, true) == :touched
  }

  :done(photo) = judge_try(edit lesson, true) else panic("that was the fourth in a row")
  expect photo.frames.map(frame => frame.part) == [Part.hand, :back_foot, :front_foot, :nose]
  expect lesson.goal(1.0).part == :hand
}

type Try = touch | miss | fluke

test "a trick is done just when the latest tries touched marks 1, 2, 3 and 4 on purpose" (
  runs: List<(u8, Try)>,
) {
  var lesson = flourish_lesson(), touched = List<Goal?>()
  marks = flourish().beats.map(beat => some(beat.goal(newborn_size)))
  for (touches, last) in runs {
    for attempt in List.filled(Int(touches) % 7, Try.touch) + [last] {
      touched.push(if attempt == :touch { lesson.goal(newborn_size) } else { none })
      manner = if attempt == :fluke { Manner.varied } else { Manner.exact }
      verdict = judge_try(edit lesson, attempt != :miss, manner: manner)
      expect (verdict is :done(_)) == (touched[max(touched.size - 4, 0)..] == marks)
    }
  }
}
