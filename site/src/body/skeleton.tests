import ../senses { Pulls }

fn lifting(hook: Hook) -> Skeleton {
  var pose = at_rest
  pose[Int(hook)] = 1.0
  Skeleton(pose, 1.0)
}

test "at rest it stands with both ankles just off the floor" {
  body = Skeleton(at_rest, 1.0)
  expect body.tip(:front_foot).rounded() == at(17.0, -12.0)
  expect body.tip(:back_foot).rounded() == at(-17.0, -12.0)
}

test "a hook moves its own part, and only the spine moves another as well" {
  (hook, part) = (each(Hook.all), each(Part.all))
  moved = lifting(hook).tip(part).distance(Skeleton(at_rest, 1.0).tip(part))
  if part == hook.part or (hook == :spine and part == :hand) {
    expect moved > 60.0
  } else {
    expect moved == 0.0
  }
}

test "no pose stretches a bone or puts a part through the floor" (pulls: Pulls) {
  var pose = at_rest
  for i, pull in pulls { pose[i] = F64(pull) / 100.0 }
  body = Skeleton(pose, 0.5)
  expect body.arm.joint.distance(body.arm.end).is_near(37.0, 1e-6)
  expect body.front_leg.root.distance(body.front_leg.joint).is_near(41.0, 1e-6)
  expect body.sight().all(place => place.y < 0.0)
}
