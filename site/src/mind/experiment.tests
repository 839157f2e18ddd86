import ../body/skeleton { Hook, Skeleton, at_rest }
import ../point { at }
import ./helpers { hand_tug, pulling, remembering }

const halfway = Plan { sources: [0], pulls: pulling(:red, 50), expected: at(100.0, 0.0) }
const only_red_and_blue: Stuck = [false, true, true, true, true, false, true, true]

fn red_moves_the_hand() -> Hunches {
  Hunches(remembering(List.filled_by(11, i => hand_tug(:red, 10 * i, F64(20 * i)))).all)
}

test "a string is untried until it's been pulled, unless it's stuck" {
  expect untried_cords(remembering([hand_tug(:red, 1, 0.0)]), only_red_and_blue) == [Cord.blue]
}

test "experiments go to the strings that are free, even one that seems useless" {
  var rng = random.new(1)
  goal = Goal { part: :hand, place: at(200.0, 0.0) }
  tries =
    List.filled_by(50, _ => vary(halfway, goal, red_moves_the_hand(), only_red_and_blue, edit rng))
  expect Cord.all.filter(cord => tries.any(pulls => pulls[Int(cord)] > 0)) == [Cord.red, Cord.blue]
}

test "a miss is a surprise only if the pulls don't explain it" {
  hunches = red_moves_the_hand()
  expect surprise(halfway, :hand, hand_tug(:red, 50, 120.0), hunches) == 0
  expect surprise(halfway, :hand, hand_tug(:red, 50, 0.0), hunches) == 76
  expect surprise(halfway, :hand, hand_tug(:red, 0, 0.0), hunches) == 0
}

test "a stuck string excuses a miss, unless it's known to be for another part" {
  plan = Plan { ..halfway, pulls: [50, 0, 0, 0, 0, 40, 0, 0] }
  var missed = hand_tug(:red, 50, 0.0)
  missed.stuck[Int(Cord.blue)] = true
  expect surprise(plan, :hand, missed, red_moves_the_hand()) == 0

  var nod = hand_tug(:blue, 100, 0.0)
  nod.seen[Int(Part.nose)] = at(150.0, 0.0)
  knowing = remembering(List.filled_by(11, i => hand_tug(:red, 10 * i, F64(20 * i))) + [nod])
  expect surprise(plan, :hand, missed, Hunches(knowing.all)) > 60
}

test "no string moves a part farther than it allows for" (pulls: Pulls, hook: Hook, part: Part) {
  var pose = at_rest
  for i, pull in pulls { pose[i] = F64(pull) / 100.0 }
  (lift, pulled) = (pose[Int(hook)], Skeleton(pose, 1.0).tip(part))
  pose[Int(hook)] = 0.0
  expect Skeleton(pose, 1.0).tip(part).distance(pulled) <= greatest_effect * lift
}

test "tidying drops the strings that do nothing for the part, if the plan is any good" {
  flailing = Plan { ..halfway, pulls: [50, 0, 30, 0, 0, 40, 0, 0] }
  (near, far) =
    (Goal { part: :hand, place: at(110.0, 0.0) }, Goal { part: :hand, place: at(200.0, 0.0) })
  hunches = red_moves_the_hand()
  expect tidy(flailing.pulls, :hand, hunches) == pulling(:red, 50)
  expect is_worth_tidying(flailing, near, hunches)
  expect not is_worth_tidying(flailing, far, hunches)
    and not is_worth_tidying(halfway, near, hunches)
}
