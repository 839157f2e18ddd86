import json
import random { Rng }
import ../body/skeleton { Hook }
import ../senses { Cord, Part }
import ./helpers {
  finish_routine, flourish, grown_with_flourish, play_matinee, take_turn, taught, with_flourish,
}
import ./life { Hitch, Life }
import ./nursery { Nursery }
import ./turn { Result, Turn }

const bow = Act.gesture(:bow)
const wave = Act.gesture(:wave)

fn swap_strings(edit nursery: Nursery, one: Hook, other: Hook) {
  cord = Cord.all.first_where(cord => nursery.life.puppet.rig.hook(cord) == one)
  nursery.rehook(cord else panic("each hook has a string"), other)
}

test "a matinee lets go, and performs the bill that it began with, with a verdict for each act" {
  var rng = random.new(1)
  (grown, trick) = grown_with_flourish(edit rng)
  var nursery = copy grown
  for act in [bow, bow, trick, wave] { nursery.add_act(act) }
  nursery.toggle_steady(:hand)
  has_felt_it = each(false, true)
  if has_felt_it {
    nursery.dangle(wave)
    _ = take_turn(edit nursery, edit rng)
  }

  nursery.start_matinee()
  expect not nursery.life.puppet.rig.is_helped()
  if has_felt_it {
    expect take_turn(edit nursery, edit rng) == :played
    expect nursery.turn?.intent.purpose == some(:limber_up) and nursery.is_performing()
  }

  var aims = List<(Part, F64)>(), verdicts = List<(Int, Result)>()
  for tug in 1..=12 {
    result = take_turn(edit nursery, edit rng)
    if tug == 1 { nursery.move_act(3, 0) }
    reach = nursery.turn?.intent.attempt.reach else panic("each step is a reach")
    expect nursery.is_performing() and reach.manner == :exact
    aims.push((reach.goal.part, reach.goal.place.x))
    if result != :played { verdicts.push((tug, result)) }
  }

  expect aims
    == List.filled(4, (Part.nose, 182.0))
      + [(Part.hand, 174.0), (Part.back_foot, -148.0), (Part.front_foot, 150.0), (Part.nose, 182.0)]
      + [(Part.hand, 88.0), (Part.hand, 156.0), (Part.hand, 88.0), (Part.hand, 156.0)]
  expect verdicts
    == [(2, Result.nailed(bow)), (4, :nailed(bow)), (8, :nailed(trick)), (12, :nailed(wave))]
  expect nursery.matinee?.verdicts == [true, true, true, true]
  _ = take_turn(edit nursery, edit rng)
  expect not nursery.is_performing()
  nursery.start_matinee()
  expect nursery.matinee?.acts == [wave, bow, bow, trick]
}

test "16 of 20 grown puppets get a matinee's four acts right, and none has its ovation" {
  set_time_limit(2m)
  var faultless = 0
  for seed in 1..=20 {
    var rng = random.new(seed)
    (grown, trick) = grown_with_flourish(edit rng)
    var nursery = copy grown
    for act in [bow, bow, trick, wave] { nursery.add_act(act) }
    nursery.toggle_steady(:hand)
    nursery.dangle(wave)
    _ = take_turn(edit nursery, edit rng)
    if play_matinee(edit nursery, edit rng) == [true, true, true, true] { faultless += 1 }
    expect nursery.life.ovation is none and nursery.life.album == grown.life.album
  }

  expect faultless >= 16
}

test "a fluffed act loses its tick and stays on the bill, and the next act is judged by itself" {
  var rng = random.new(each(1..=3))
  (grown, trick) = grown_with_flourish(edit rng)
  var nursery = copy grown
  act = each(wave, trick)
  nursery.add_act(act)
  swap_strings(edit nursery, :elbow, :front_knee)
  expect play_matinee(edit nursery, edit rng) == [false]
  expect nursery.life.mastered == grown.life.mastered.filter(other => other != act)
  nursery.add_act(bow)
  expect play_matinee(edit nursery, edit rng) == [false, true]
}

test "a matinee needs an act and whole strings, and an act that goes right earns no tick" {
  var nursery = Nursery(taught([:bow, :kick])), rng = random.new(1)
  nursery.dangle(wave)
  nursery.start_matinee()
  expect nursery.life.hitch() == Hitch.empty_bill and nursery.lesson is not none
  nursery.add_act(bow)
  nursery.grow()
  nursery.start_matinee()
  expect nursery.life.hitch() == Hitch.snapped_string and not nursery.is_performing()
  nursery.replace_snapped()
  expect play_matinee(edit nursery, edit rng) == [true] and nursery.life.mastered.is_empty()
}

test "opening night is the same after a matinee, or in the middle of one" {
  var rng = random.new(1), nursery = grown_with_flourish(edit rng).0
  nursery.add_act(wave)
  nursery.start_matinee()
  for _ in 0..each(1, 4) { _ = take_turn(edit nursery, edit rng) }
  before = nursery.life.puppet.tug_count
  nursery.start_show()
  expect finish_routine(edit nursery, edit rng) == :ovation and nursery.life.ovation == before + 14
}

test "a toy or an encore cuts a matinee short, and adds no verdict to it" {
  var nursery = Nursery(taught([:bow])), rng = random.new(1)
  for _ in 0..2 { nursery.add_act(bow) }
  nursery.start_matinee()
  for _ in 0..3 { _ = take_turn(edit nursery, edit rng) }
  nursery.begin_turn(edit rng)
  if each(true, false) { nursery.dangle(bow) } else { nursery.encore(bow) }
  for _ in 0..4 { _ = take_turn(edit nursery, edit rng) }
  expect not nursery.is_performing() and nursery.matinee?.verdicts.size == 1
}

test "retiring a trick ends a matinee just if that began with it, whatever the bill is by now" {
  var nursery = Nursery(with_flourish([:bow], is_learned: true)), rng = random.new(1)
  (trick, began_with_it) = (nursery.life.tricks[0], each(true, false))
  nursery.add_act(bow)
  if began_with_it { nursery.add_act(:trick(trick)) }
  nursery.start_matinee()
  _ = take_turn(edit nursery, edit rng)
  if began_with_it { nursery.remove_act(1) } else { nursery.add_act(:trick(trick)) }
  nursery.retire(trick)
  expect nursery.is_performing() == not began_with_it and nursery.life.bill.acts() == [bow]
}

// A number picks one of the tricks, the photos or the places on the bill that there are by then.
type Meddling =
  | wait
  | invent
  | teach(u8)
  | retire(u8)
  | add(u8)
  | move(u8, u8)
  | remove(u8)
  | put_on
  | encore(u8)
  | steady(Part)
  | restring(Cord, Hook)

type Meddlings = List<Meddling> where it.size <= 14

fn pick<T: Owned + Copy>(items: [T], number: u8) -> T? {
  items.get(Int(number) % max(items.size, 1))
}

fn meddle(edit nursery: Nursery, meddling: Meddling) {
  life = copy nursery.life
  places = List<Size>.filled_by(life.bill.billings.size, i => i)
  match meddling {
    :wait => {}
    :invent => _ = nursery.invent(flourish(name: "Trick {life.tricks.size}"))
    :teach(n) => nursery.dangle(:trick(pick(life.tricks, n) else return))
    :retire(n) => nursery.retire(pick(life.tricks, n) else return)
    :add(n) => nursery.add_act((pick(life.album.photos, n) else return).act)
    :move(a, b) => nursery.move_act(pick(places, a) else return, pick(places, b) else return)
    :remove(n) => nursery.remove_act(pick(places, n) else return)
    :put_on => nursery.start_matinee()
    :encore(n) => nursery.encore((pick(life.album.photos, n) else return).act)
    :steady(part) => nursery.toggle_steady(part)
    :restring(cord, hook) => nursery.rehook(cord, hook)
  }
}

test "however it's meddled with, an onlooker sees the bill that a matinee began with" (
  meddlings: Meddlings,
) {
  set_time_limit(2m)
  var nursery = Nursery(with_flourish([:bow], is_learned: true)), rng = random.new(1)
  for act in [bow, bow, Act.trick(nursery.life.tricks[0])] { nursery.add_act(act) }
  var began_with = List<Act>(), judged = List<(Act, Bool)>(), tugs = 0
  for meddling in [Meddling.put_on] + meddlings {
    before = copy nursery.life
    meddle(edit nursery, meddling)
    expect nursery.life.puppet.memories == before.puppet.memories
      and nursery.life.album == before.album
    if meddling == :put_on and before.hitch() is none {
      (began_with, judged, tugs) = (before.bill.acts(), [], 0)
    }

    for _ in 0..3 {
      if nursery.turn is none { nursery.begin_turn(edit rng) }
      nursery.land_turn()
      placard = nursery.act_on_stage()
      some(Turn { intent, landing: some(landing), .. }) =
        (copy nursery.turn) else panic("it has landed")

      // So the next meddling comes in the middle of a tug.
      nursery.begin_turn(edit rng)
      :matinee(act) = intent.purpose else continue
      expect act == began_with[judged.size] and placard == judged.size
      tugs += 1
      is_over = tugs == began_with[..=judged.size].sum(it => it.touches())
      expect (landing.result != :played) == is_over
      if is_over { judged.push((act, landing.result == :nailed(act))) }
    }

    expect nursery.matinee?.verdicts == judged.map(it => it.1)
    expect nursery.life.bill.acts().all(act => nursery.life.repertoire().has(act))
  }

  expect json.try_decode<Life>(json.encode(nursery.life)) == nursery.life
}
