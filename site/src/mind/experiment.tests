import ../point { at }
import ./helpers { hand_tug, pulling, remembering }

const halfway = Plan { sources: [0], pulls: pulling(:red, 50), expected: at(100.0, 0.0) }
const only_red_and_blue: Stuck = [false, true, true, true, true, false, true, true]

fn red_moves_the_hand() -> Hunches {
  Hunches(remembering(List.filled_by(11, i => hand_tug(:red, 10 * i, F64(20 * i)))).all)
}

test "a string is untried until it's been pulled, unless it's stuck" {
  expect untried_cords(remembering([hand_tug(:red, 1, 0.0)]), only_red_and_blue) == [Cord.blue]
}

test "experiments go to the strings that are free, even one that seems useless" {
  var rng = random.new(1)
  goal = Goal { part: :hand, place: at(200.0, 0.0) }
  tries =
    List.filled_by(50, _ => vary(halfway, goal, red_moves_the_hand(), only_red_and_blue, edit rng))
  expect Cord.all.filter(cord => tries.any(pulls => pulls[Int(cord)] > 0)) == [Cord.red, Cord.blue]
}

test "a miss is a surprise only if the pulls don't explain it" {
  hunches = red_moves_the_hand()
  expect surprise(halfway, :hand, halfway.pulls, at(120.0, 0.0), hunches) == 0
  expect surprise(halfway, :hand, halfway.pulls, at(0.0, 0.0), hunches) == 76
  expect surprise(halfway, :hand, slack, at(0.0, 0.0), hunches) == 0
}

test "tidying drops the strings that do nothing for the part, if the plan is any good" {
  flailing = Plan { ..halfway, pulls: [50, 0, 30, 0, 0, 40, 0, 0] }
  (near, far) =
    (Goal { part: :hand, place: at(110.0, 0.0) }, Goal { part: :hand, place: at(200.0, 0.0) })
  hunches = red_moves_the_hand()
  expect tidy(flailing.pulls, :hand, hunches) == pulling(:red, 50)
  expect is_worth_tidying(flailing, near, hunches)
  expect not is_worth_tidying(flailing, far, hunches)
    and not is_worth_tidying(halfway, near, hunches)
}
