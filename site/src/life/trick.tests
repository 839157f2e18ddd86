import ../body/rig { Rig, no_sway }
import ../senses { Pulls, slack }

fn beat_at(part: Part, place: Point) -> Beat {
  Beat {
    part,
    x: place.x.round().to_int_clamped(-999, 999),
    y: place.y.round().to_int_clamped(-999, 999),
  }
}

test "a mark grows with the puppet" {
  expect Beat { part: :nose, x: 100, y: -200 }.goal(0.75)
    == Goal { part: :nose, place: at(75.0, -150.0) }
}

test "a mark that a tug is seen to touch, however barely, can be touched" (
  pulls: Pulls,
  part: Part,
) {
  tip = Skeleton(Rig().pose(pulls, no_sway, 0.0), 1.0).tip(part)
  for degrees in 0..360 by 30 {
    beat = beat_at(part, tip + at(23.2, 0.0).turned(F64(degrees)))
    if tip.rounded().distance(beat.place(1.0)) <= 24.0 { expect beat.can_be_touched(Hook.all) }
  }
}

test "no hook swings a part faster than the search allows for" (pulls: Pulls, hook: Hook) {
  pose = Rig().pose(pulls, no_sway, 0.0)
  var lifted = copy pose
  lifted[Int(hook)] += if pose[Int(hook)] < 0.5 { 0.01 } else { -0.01 }
  for part in Part.all {
    swing = Skeleton(pose, 1.0).tip(part).distance(Skeleton(lifted, 1.0).tip(part))
    expect swing <= if hook.moves(part) { 0.01 * fastest_swing } else { 0.0 }
  }
}

// The back foot hangs at (-17, -12), and swings from a hip that's 164 above that.
test "a mark that's a step beyond a part's reach can't be touched" {
  (part, touched, beyond, hooks) = each(
    (Part.back_foot, at(-17.0, 12.0), at(-17.0, 13.0), Hook.all[..]),
    (Part.back_foot, at(-130.0, -26.0), at(-131.0, -25.0), Hook.all[..]),
    (Part.back_foot, at(-41.0, -12.0), at(-42.0, -12.0), Hook.all[2..]),
  )

  expect beat_at(part, touched).can_be_touched(hooks)
  expect not beat_at(part, beyond).can_be_touched(hooks)
}

// Where each tug that there is puts a part, if it doesn't sway.
fn every_tip(part: Part) -> List<Point> {
  (rig, hooks) = (Rig(), Hook.all.filter(hook => hook.moves(part)))
  List.filled_by(101.pow(hooks.size), code => {
    var pulls = slack
    for i, hook in hooks { pulls[Int(hook)] = code / 101.pow(i) % 101 }
    Skeleton(rig.pose(pulls, no_sway, 0.0), 1.0).tip(part)
  })
}

test "a mark passes only if some tug touches it, and fails only if none does with a step to spare" {
  set_time_limit(2m)
  part = each(Part.all)
  tips = every_tip(part)
  for degrees in 0..360 by if part == :hand { 20 } else { 2 } {
    var place = tips[tips.size / 2]
    step = at(0.5, 0.0).turned(F64(degrees))
    while beat_at(part, place + step).can_be_touched(Hook.all) { place += step }
    (last, next) = (place.rounded(), (place + step).rounded())
    expect tips.any(tip => tip.distance(last) <= 24.0 and tip.rounded().distance(last) <= 24.0)
    expect tips.all(tip => tip.distance(next) > 23.0)
  }
}
