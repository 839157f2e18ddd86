import ../senses { Pulls }
import ../body/rig { Rig, no_sway }
import ../body/skeleton { Skeleton, at_rest }

fn snag_at(puppet: Puppet, gesture: Gesture, x: F64, y: F64) -> Snag? {
  find_snag(puppet, gesture, at(x, y) * puppet.size())
}

test "every toy starts where its gesture can be done, at every age" {
  var puppet = Puppet()
  for _ in 0..each(0..4) {
    puppet.grow()
    puppet.replace_snapped()
  }

  gesture = each(Gesture.all)
  expect find_snag(puppet, gesture, usual_place(gesture) * puppet.size()) is none
}

test "the caretaker is told what's wrong with a toy's place" {
  var puppet = Puppet()
  expect snag_at(puppet, :reach, 400.0, -300.0) == Snag.out_of_reach
  expect snag_at(puppet, :bow, 80.0, -320.0) == Snag.too_easy
  puppet.toggle_tie(:yellow)
  expect snag_at(puppet, :bow, 182.0, -226.0) == Snag.held_back
  expect snag_at(puppet, :reach, 174.0, -312.0) is none
  puppet.toggle_steady(:back_foot)
  expect snag_at(puppet, :jig, 108.0, -78.0) == Snag.held_back
}

test "nothing counts as a gesture while the puppet stands at rest" (x: i16, y: i16) {
  (gesture, place) = (each(Gesture.all), at(F64(x % 300), F64(y % 450)))
  body = Skeleton(at_rest, 1.0)
  is_touched =
    gesture.goals(place, 1.0).any(goal => is_touching(body.tip(goal.part), goal.place, 1.0))
  expect not (is_touched and gesture.suits(place, 1.0))
}

test "a nose that's low enough for a bow belongs to a bent back" (pulls: Pulls) {
  body = Skeleton(Rig().pose(pulls, no_sway, 0.0), 1.0)
  if Gesture.bow.suits(body.tip(:nose) + at(0.0, touch_radius), 1.0) { expect body.lean > 18.0 }
}

test "each gesture looks right up to its line, and not a step past it" {
  (gesture, on_the_line, past_it) = each(
    (Gesture.reach, at(155.0, -300.0), at(154.0, -300.0)),
    (Gesture.wave, at(120.0, -345.0), at(120.0, -344.0)),
    (Gesture.bow, at(180.0, -255.0), at(180.0, -256.0)),
    (Gesture.kick, at(150.0, -80.0), at(150.0, -79.0)),
    (Gesture.jig, at(120.0, -55.0), at(120.0, -54.0)),
  )

  size = each(0.5, 1.0)
  expect gesture.suits(on_the_line * size, size) and not gesture.suits(past_it * size, size)
}
