import ./helpers { hand_tug, remembering }

test "a full memory forgets its oldest tug" {
  memories = remembering(List.filled_by(capacity + 2, i => hand_tug(:red, 50, F64(i))))
  expect memories.all.size == 500
  expect memories.all[0].tug.place(:hand).x == 2.0
  expect memories.all[499].tug.place(:hand).x == 501.0
}

test "doubt falls on one part, spares newer memories, and adds up to a limit" {
  var memories = remembering(List.filled(3, hand_tug(:red, 50, 0.0)))
  memories.doubt_back_from(1, :nose, 150)
  memories.doubt_back_from(0, :nose, 300)
  expect memories.all.map(memory => memory.doubts) == [[0, 400, 0, 0], [0, 150, 0, 0], [0, 0, 0, 0]]
}
