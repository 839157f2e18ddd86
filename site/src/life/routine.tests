import ../point { at }
import ../senses { Part }
import ./performance { show_acts }

test "a show has every beat of every gesture, each where its toy usually hangs" {
  wave = [
    (Act.gesture(:wave), Part.hand, at(44.0, -197.0)),
    (Act.gesture(:wave), Part.hand, at(78.0, -175.0)),
  ]
  reach = (Act.gesture(:reach), Part.hand, at(87.0, -156.0))
  kick = (Act.gesture(:kick), Part.front_foot, at(75.0, -59.0))
  jig = [
    (Act.gesture(:jig), Part.front_foot, at(61.0, -39.0)),
    (Act.gesture(:jig), Part.back_foot, at(-61.0, -39.0)),
  ]
  bow = (Act.gesture(:bow), Part.nose, at(91.0, -113.0))
  steps = show_acts().flat_map(act => Routine.planned(act, :show, 0.5).steps)
  expect steps.map(step => (step.act, step.goal.part, step.goal.place)) == [
    wave[0],
    wave[1],
    wave[0],
    wave[1],
    reach,
    reach,
    kick,
    kick,
    jig[0],
    jig[1],
    jig[0],
    jig[1],
    bow,
    bow,
  ]
}
