import json

const hauled: Pulls = [100; cord_count]

fn only(cord: Cord) -> Pulls {
  var pulls = slack
  pulls[Int(cord)] = 50
  pulls
}

test "however it's restrung, each string lifts just the hook that it's on" (moves: [(Cord, Hook)]) {
  var rig = Rig()
  for (cord, hook) in moves { rig.rehook(cord, hook) }
  for cord in Cord.all {
    pose = rig.pose(only(cord), no_sway, 0.1)
    expect Hook.all.filter(hook => pose[Int(hook)] != 0.0) == [rig.hook(cord)]
    expect pose[Int(rig.hook(cord))] == 0.5
  }
}

test "a tied string and the strings of a steadied limb don't budge" {
  var rig = Rig()
  rig.toggle_tie(:red)
  rig.toggle_steady(:hand)
  expect rig.allow(hauled) == [0, 100, 100, 100, 100, 100, 0, 0]
  expect rig.felt(hauled, all_free) == [true, false, false, false, false, false, true, true]
  rig.toggle_tie(:red)
  rig.toggle_steady(:hand)
  expect rig.allow(hauled) == hauled
}

test "steadying one limb halves the sway of the others" {
  var rig = Rig()
  pulls: Pulls = [100, 100, 0, 0, 0, 0, 0, 0]
  expect rig.pose(pulls, [1.0; hook_count], 0.1)[Int(Hook.spine)] == 0.1
  rig.toggle_steady(:hand)
  expect rig.pose(pulls, [1.0; hook_count], 0.1)[Int(Hook.spine)] == 0.05
}

test "a snapped string pulls freely and lifts nothing" {
  var rig = Rig()
  rig.snap(:wrist)
  expect rig.snapped_cords() == [Cord.pink]
  expect rig.allow(only(:pink)) == only(:pink)
  expect rig.pose(only(:pink), no_sway, 0.1) == at_rest
}

test "new strings come back crossed, and the others stay where they were" {
  var rig = Rig()
  for hook in [Hook.heel, Hook.brow, Hook.wrist] { rig.snap(hook) }
  rig.replace_snapped()
  expect rig.hooks == [:brow, :back_knee, :spine, :wrist, :front_knee, :toe, :elbow, :heel]
}

test "a saved rig with two strings on one hook is refused" {
  saved = json.encode(Rig())
  expect json.try_decode<Rig>(saved) == Rig()
  expect json.try_decode<Rig>(saved.replace("wrist", "elbow")) is none
}
