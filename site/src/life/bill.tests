import ./helpers { with_flourish }
import ./nursery { Nursery }

test "an act needs a photo and not a tick, and may be repeated up to eight times" {
  var nursery = Nursery(with_flourish([:bow, :kick]))
  nursery.grow()
  for act in [Act.trick(nursery.life.tricks[0]), Act.gesture(:wave)] { nursery.add_act(act) }
  expect nursery.life.bill.acts().is_empty()
  for _ in 0..8 { nursery.add_act(:gesture(:bow)) }
  nursery.add_act(:gesture(:kick))
  expect nursery.life.bill.acts() == List.filled(8, Act.gesture(:bow))
}
