import ../senses { Tug, slack }
import ./helpers { remembering }

const far_off = Point { x: 900.0, y: 900.0 }
const idle = Tug { pulls: slack, seen: [far_off; 4] }

// Tugs that put the patch's part exactly on each of its spots.
fn mastering(patch: Patch) -> List<Tug> {
  patch.spots(1.0).map(spot => {
    var tug = idle
    tug.seen[Int(patch.part)] = spot
    tug
  })
}

fn progress_in(patch: Patch, tugs: [Tug]) -> (Int, Int) {
  progress = take_stock(remembering(tugs).all, 1.0)[Int(patch)]
  (progress.skill, progress.gain)
}

test "a gain counts for ten tugs, and the skill stays" {
  expect progress_in(:back_high, []) == (0, 0)
  expect progress_in(:back_high, mastering(:back_high) + List.filled(7, idle)) == (100, 100)
  expect progress_in(:back_high, mastering(:back_high) + List.filled(10, idle)) == (100, 0)
}

test "the spots are 31 apart, so touching one of three is a skill of 83" {
  expect progress_in(:nose_up, mastering(:nose_up)[..1]) == (83, 83)
}

test "doubt takes a skill away, and doing it again is a gain" {
  var memories = remembering(mastering(:back_high) + List.filled(10, idle))
  memories.doubt_back_from(2, :back_foot, 60)
  expect take_stock(memories.all, 1.0)[Int(Patch.back_high)].skill == 50
  for tug in mastering(:back_high) { memories.remember(tug) }
  expect take_stock(memories.all, 1.0)[Int(Patch.back_high)].gain == 50
}

test "it prefers where it's improving to where it's best and where it's worst" (whim: Size) {
  tugs = mastering(:hand_high) + List.filled(10, idle) + mastering(:back_high)[..1]
  expect most_improved(take_stock(remembering(tugs).all, 1.0), whim).patch == :back_high
}

test "when nothing has improved, a whim can take it anywhere" {
  expect List.filled_by(9, whim => most_improved(take_stock([], 1.0), whim).patch) == Patch.all
}
