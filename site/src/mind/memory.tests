import ./helpers { hand_tug, remembering }

// Remembers a tug that put the hand at each of these places.
fn after_reaching(places: [Int]) -> Memories {
  remembering(places.map(x => hand_tug(:red, 50, F64(x))))
}

fn places_in(memories: Memories) -> List<Int> {
  memories.all.map(memory => memory.tug.place(:hand).x.to_int() else panic("it's on the stage"))
}

// Places that are each in a square of their own.
fn far_apart(count: Int) -> List<Int> { List.filled_by(count, i => 20 * (i + 1)) }

test "a full memory forgets its oldest tug, if later ones have done much the same" {
  places = List.filled_by(502, i => i)
  expect places_in(after_reaching(places)) == places[2..]
}

test "it keeps its latest four tugs to a place, however long it then stays in another" {
  memories = after_reaching([101, 102, 103, 104, 105, 300] + List.filled(1000, 0))
  expect places_in(memories) == [102, 103, 104, 105, 300] + List.filled(495, 0)
}

test "it forgets a tug with fewer stand-ins sooner than one with none" {
  places = far_apart(499)
  memories = after_reaching(places + [places[250] + 1, 0])
  expect places_in(memories) == places[..250] + places[251..] + [places[250] + 1, 0]
}

test "it keeps its latest hundred tugs, even if they're all alike and no other is" {
  memories = after_reaching(far_apart(400) + List.filled(101, 0))
  expect places_in(memories) == far_apart(400)[1..] + List.filled(101, 0)
}

test "a tug is kept for any part that it trusts, and for none that it has given up on" {
  var memories = after_reaching([300] + List.filled(499, 0))
  (part, doubt) = each((Part.hand, 120), (Part.hand, 119), (Part.nose, 400))
  memories.doubt_back_from(0, part, doubt)
  memories.remember(hand_tug(:red, 50, 0.0))
  expect places_in(memories).has(300) == (doubt != 120)
}

test "doubt falls on one part, spares newer memories, and adds up to a limit" {
  var memories = remembering(List.filled(3, hand_tug(:red, 50, 0.0)))
  memories.doubt_back_from(1, :nose, 150)
  memories.doubt_back_from(0, :nose, 300)
  expect memories.all.map(memory => memory.doubts) == [[0, 400, 0, 0], [0, 150, 0, 0], [0, 0, 0, 0]]
}
