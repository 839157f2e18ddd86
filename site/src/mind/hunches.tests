import ../senses { Tug, slack }
import ./helpers { hand_tug, pulling, remembering }

// Pulling `mover` all the way moves the hand by 200, and `dud` does nothing.
fn lessons(mover: Cord, dud: Cord) -> List<Tug> {
  List.filled_by(12, i => if i % 2 == 0 {
    hand_tug(mover, 10 * i, F64(20 * i))
  } else {
    hand_tug(dud, 9 * i, 0.0)
  })
}

test "with no memories it has no idea what any string does" {
  expect Hunches([]).part_moved_by(each(Cord.all)) is none
}

test "it finds the string that moves its hand, and how far" {
  hunches = Hunches(remembering(lessons(:blue, :red)).all)
  expect Cord.all.filter(cord => hunches.part_moved_by(cord) is not none) == [Cord.blue]
  expect hunches.part_moved_by(:blue) == Part.hand
  expect hunches.effect(:blue, :hand).is_near(200.0, 10.0)
  expect hunches.shift(:hand, slack, pulling(:blue, 50)).is_near(100.0, 5.0)
}

test "memories that disagree leave it unsure, until the old ones are doubted" {
  var memories = remembering(lessons(:blue, :red) + lessons(:red, :blue))
  expect Hunches(memories.all).part_moved_by(:red) is none
  memories.doubt_back_from(11, :hand, 100)
  expect Hunches(memories.all).part_moved_by(:blue) is none
  expect Hunches(memories.all).part_moved_by(:red) == Part.hand
}

test "a hunch fades while its string is left idle, but not while it's stuck" {
  var idle = hand_tug(:red, 0, 0.0)
  expect Hunches(remembering(lessons(:blue, :red) + List.filled(480, idle)).all)
      .effect(:blue, :hand)
    < 20.0

  idle.stuck[Int(Cord.blue)] = true
  hunches = Hunches(remembering(lessons(:blue, :red) + List.filled(480, idle)).all)
  expect hunches.effect(:blue, :hand).is_near(200.0, 10.0)
}
