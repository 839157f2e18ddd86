import json
import random
import ../body/rig { no_sway }
import ../body/skeleton { Skeleton }
import ../point { at }
import ./album { Frame }
import ./helpers { raise, take_turn, teach }
import ./routine { Step }
import ./turn { Result }

fn encore_of(edit nursery: Nursery, gesture: Gesture, edit rng: Rng) -> Result {
  nursery.encore(:gesture(gesture))
  for _ in 1..gesture.touches { _ = take_turn(edit nursery, edit rng) }
  take_turn(edit nursery, edit rng)
}

test "the album keeps the first bow, and not the second" {
  var nursery = Nursery(Life {}), rng = random.new(1)
  teach(edit nursery, :bow, edit rng)
  first_tug = nursery.life.puppet.tug_count
  teach(edit nursery, :bow, edit rng)
  expect nursery.life.album.photos.map(photo => (photo.act, photo.tug_number))
    == [(Act.gesture(:bow), first_tug)]
}

test "a saved album with two photos of one gesture is refused" {
  var nursery = Nursery(Life {}), rng = random.new(1)
  for gesture in [Gesture.bow, Gesture.kick] { teach(edit nursery, gesture, edit rng) }
  saved = json.encode(nursery.life)
  expect json.try_decode<Life>(saved) == nursery.life
  expect json.try_decode<Life>(saved.replace(`"gesture":"kick"`, `"gesture":"bow"`)) is none
}

test "an encore goes wrong once the strings are crossed, and right when they're put back" {
  var nursery = Nursery(Life {}), rng = random.new(1)

  // A wave that happened to pull the knee's string as hard as the elbow's would survive the swap.
  nursery.toggle_steady(:front_foot)
  teach(edit nursery, :wave, edit rng)
  nursery.let_go()
  expect encore_of(edit nursery, :wave, edit rng) == :nailed(:gesture(:wave))
  nursery.rehook(:violet, :front_knee)
  expect encore_of(edit nursery, :wave, edit rng) == :botched(:gesture(:wave))
  nursery.rehook(:violet, :elbow)
  expect encore_of(edit nursery, :wave, edit rng) == :nailed(:gesture(:wave))
}

test "a jig that was taught by steadying the idle leg goes right in an encore" {
  var nursery = Nursery(Life {}), rng = random.new(1)
  nursery.dangle(:gesture(:jig))
  while not nursery.life.album.has(:gesture(:jig))
      and nursery.lesson?.goal(1.0).part is some(foot) {
    nursery.toggle_steady(if foot == :front_foot { :back_foot } else { :front_foot })
    _ = take_turn(edit nursery, edit rng)
    nursery.let_go()
  }

  expect encore_of(edit nursery, :jig, edit rng) == :nailed(:gesture(:jig))

  // So does one that was saved before each touch kept its strings.
  var photo = copy nursery.life.album.photos[0], older = Life { puppet: nursery.life.puppet }
  photo.frames = photo.frames.map(frame => Frame { ..frame, rig: none })
  _ = older.record(photo)
  nursery = Nursery(older)
  expect encore_of(edit nursery, :jig, edit rng) == :nailed(:gesture(:jig))
}

test "a tug lands once, with the strings as they are by then" {
  var nursery = Nursery(Life {}), rng = random.new(1)
  _ = take_turn(edit nursery, edit rng)
  nursery.begin_turn(edit rng)
  for cord in Cord.all { nursery.toggle_tie(cord) }
  nursery.land_turn()
  nursery.land_turn()
  expect nursery.life.puppet.memories.all.map(memory => memory.tug.pulls) == [slack, slack]
}

test "a toy and a mark stop at the same curtains, but only a mark goes below the floor" {
  var nursery = Nursery(Life {})
  nursery.dangle(:gesture(:reach))
  (far, toy, mark) = each(
    (at(-999.0, -999.0), at(-270.0, -490.0), at(-270.0, -490.0)),
    (at(999.0, 999.0), at(290.0, -20.0), at(290.0, 20.0)),
  )

  nursery.move_toy(far)
  expect nursery.lesson?.lure.toy_place() == toy
  expect Draft().beats[0].moved_to(far).place(1.0) == mark
}

// A show is 14 tugs.
fn perform(edit nursery: Nursery, edit rng: Rng) -> Result {
  nursery.start_show()
  for _ in 1..14 { _ = take_turn(edit nursery, edit rng) }
  take_turn(edit nursery, edit rng)
}

test "a puppet can be raised from birth to a standing ovation, within three shows" {
  var nursery = Nursery(Life {}), rng = random.new(each(1..=8))
  raise(edit nursery, edit rng)
  for _ in 0..3 {
    if perform(edit nursery, edit rng) == :ovation { break }
    for gesture in nursery.fluffed_in_show() { teach(edit nursery, gesture, edit rng) }
  }

  expect nursery.life.ovation == nursery.life.puppet.tug_count
}

test "if it was held or tied just before a show, it limbers up first, and that spoils nothing" {
  var nursery = Nursery(Life {}), rng = random.new(1)
  raise(edit nursery, edit rng)
  nursery.toggle_steady(:hand)
  nursery.toggle_tie(:red)
  nursery.dangle(:gesture(:wave))
  _ = take_turn(edit nursery, edit rng)
  nursery.start_show()
  expect take_turn(edit nursery, edit rng) == :played
  expect nursery.turn?.intent.purpose == some(:limber_up) and nursery.is_performing()
  for _ in 1..14 { _ = take_turn(edit nursery, edit rng) }
  expect take_turn(edit nursery, edit rng) == :ovation
}

test "a show with crossed strings gets no ovation, and what's fluffed has to be taught again" {
  var nursery = Nursery(Life {}), rng = random.new(1)
  raise(edit nursery, edit rng)
  nursery.rehook(
    Cord.all.first_where(cord => nursery.life.puppet.rig.hook(cord) == :elbow) else :red,
    :heel,
  )
  expect perform(edit nursery, edit rng) != :ovation and nursery.life.ovation is none
  expect nursery.fluffed_in_show().has(:wave) and not nursery.life.mastered.has(:gesture(:wave))
  expect not nursery.life.can_perform()
}

test "a toy ends a show at once, with no ovation, and the next show starts from the top" {
  var nursery = Nursery(Life {}), rng = random.new(1)
  raise(edit nursery, edit rng)
  nursery.start_show()
  for _ in 0..13 { _ = take_turn(edit nursery, edit rng) }
  nursery.begin_turn(edit rng)
  nursery.dangle(:gesture(:bow))
  nursery.land_turn()
  expect not nursery.is_performing() and nursery.life.ovation is none
  nursery.start_show()
  nursery.begin_turn(edit rng)
  expect nursery.turn?.intent.purpose == some(:show(:gesture(:wave))) and nursery.lesson is none
}

type Interruption =
  | nothing
  | new_toy(Gesture)
  | nudge
  | tie(Cord)
  | steady(Part)
  | restring(Cord, Hook)
  | release
  | repeat(Gesture)

type Interruptions = List<Interruption> where it.size <= 12

// The model counts touches from what an onlooker sees, and calls none of the lesson's judging.
test "however it's interrupted, the album gets just the first full row of touches of each toy" (
  first_toy: Gesture,
  interruptions: Interruptions,
  seed: Int,
) {
  set_time_limit(120s)
  var nursery = Nursery(Life {}), rng = random.new(seed)

  // After some play, successes come often.
  for _ in 0..80 { _ = take_turn(edit nursery, edit rng) }
  size = nursery.life.puppet.size()
  var row = List<Pulls>(), firsts = List<(Act, Int, List<Pulls>)>()
  nursery.dangle(:gesture(first_toy))
  for interruption in interruptions {
    for turn_number in 0..4 {
      nursery.begin_turn(edit rng)
      if turn_number == 1 {
        interrupt(edit nursery, interruption)
        if interruption is :new_toy(_) | :nudge { row.clear() }
      }

      lesson = copy nursery.lesson
      nursery.land_turn()
      some(Turn { intent, landing: some(landing), .. }) = nursery.turn else continue
      :lesson(:gesture(gesture)) = intent.purpose else continue
      reach = intent.attempt.reach else panic("it aims at a toy")
      toy_place = lesson?.lure.toy_place() else panic("the toy is out")
      is_hit = landing.outcome.tug.place(reach.goal.part).distance(reach.goal.place) <= 24.0 * size
      if is_hit and reach.manner == :exact and gesture.goals(toy_place, size).has(reach.goal) {
        row.push(landing.outcome.tug.pulls)
      } else {
        row.clear()
      }

      if row.size < if gesture is :wave | :jig { 4 } else { 2 } { continue }
      touches = replace(edit row, [])
      if not firsts.any(first => first.0 == :gesture(gesture)) {
        firsts.push((:gesture(gesture), nursery.life.puppet.tug_count, touches))
      }
    }

    expect firsts == nursery.life.album.photos.map(photo => {
      (photo.act, Int(photo.tug_number), photo.frames.map(frame => frame.pulls))
    })
  }

  expect json.try_decode<Life>(json.encode(nursery.life)) == nursery.life
}

// The nursery and its luck, just before the touch that completes a first gesture.
fn one_touch_short(gesture: Gesture) -> (Nursery, Rng) {
  var nursery = Nursery(Life {}), rng = random.new(1)
  nursery.dangle(:gesture(gesture))
  loop {
    before = (copy nursery, copy rng)
    if take_turn(edit nursery, edit rng) is :first(_) { return before }
  }
}

test "whatever is changed during a row, an encore expects each tug to do what it did then" {
  gesture = each(Gesture.all)
  (nearly, luck) = one_touch_short(gesture)
  changes = Cord.all.map(cord => Interruption.tie(cord))
    + Part.all.map(part => Interruption.steady(part))
    + Cord.all.flat_map(cord => Hook.all.map(hook => Interruption.restring(cord, hook)))

  var photos = 0
  for change in changes {
    var nursery = copy nearly, rng = copy luck
    interrupt(edit nursery, change)
    if take_turn(edit nursery, edit rng) is not :first(_) { continue }
    photos += 1
    rigs = List.filled(gesture.touches - 1, nearly.life.puppet.rig) + [nursery.life.puppet.rig]
    nursery.encore(:gesture(gesture))
    for rig in rigs {
      some(Step { goal, occasion: :encore(pulls), .. }) =
        nursery.routine?.step() else panic("no step")
      then = Skeleton(rig.pose(pulls, no_sway, 0.0), nursery.life.puppet.size())
      expect goal.place == then.tip(goal.part)
      _ = take_turn(edit nursery, edit rng)
    }
  }

  // Most changes are to limbs that the last touch doesn't need.
  expect photos > changes.size / 3
}

// Twelve nudges leave each toy where its gesture still looks right.
fn interrupt(edit nursery: Nursery, interruption: Interruption) {
  match interruption {
    :nothing => {}
    :new_toy(gesture) => nursery.dangle(:gesture(gesture))
    :nudge => if nursery.lesson?.lure.toy_place() is some(place) {
      nursery.move_toy(place - at(1.0, 0.0))
    }
    :tie(cord) => nursery.toggle_tie(cord)
    :steady(part) => nursery.toggle_steady(part)
    :restring(cord, hook) => nursery.rehook(cord, hook)
    :release => nursery.let_go()
    :repeat(gesture) => nursery.encore(:gesture(gesture))
  }
}
