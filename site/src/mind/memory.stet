// What the puppet remembers: the tugs that it has kept, and how far it has come to doubt each.
import json { Json }
import ../senses { Cord, Part, Stuck, Tug, all_free, part_count }

pub const capacity = 500

// It never forgets one of its latest this many tugs.
pub const always_kept = 100

// A tug can be spared once later ones have put each part in the same square of the stage. A plan
// blends several tugs, so it's worth keeping a few for each square.
const square_width = 20.0
const enough_stand_ins = 4

// A part that has only ever come this near a place has no skill there at all, so a memory that's
// doubted this much is worth nothing.
pub const hopeless = 120.0

// A doubt is a distance on the stage. A memory counts as having missed by that much more.
pub const greatest_doubt = 400
pub type Doubt = Int where 0 <= it <= greatest_doubt

// The doubts are in the order of Part, since an arm can go wrong while the legs work as ever.
pub data Memory { tug: Tug, doubts: [Doubt; part_count] = [0; part_count] }
pub Memory is Json

pub fn Memory.doubt(self, part: Part) -> F64 { F64(@doubts[Int(part)]) }

// The oldest comes first.
pub type Memories { pub readonly all: List<Memory> }
  claim @all.size <= capacity

pub Memories is Json

pub fn Memories.new() -> Memories { Memories { all: [] } }

// Adds a tug. If there's no room, one older tug is forgotten.
pub fn Memories.remember(edit self, tug: Tug) {
  spec earlier = old @all
  claim if earlier.size < capacity {
    identical(@all, earlier + [Memory { tug }])
  } else {
    spare = spare_tug(earlier)
    spare < capacity - always_kept
      and identical(@all, earlier[..spare] + earlier[spare + 1..] + [Memory { tug }])
  }

  if @all.size == capacity { _ = @all.remove(spare_tug(@all)) }
  @all.push(Memory { tug })
}

// The position of the tug that it can best spare, which is the oldest of those that have the most
// stand-ins. A limb that's held stays in one square, so its tugs never stand in for its old skills.
fn spare_tug(memories: [Memory]) -> Size {
  claim result == 0 or result < memories.size - always_kept

  var visits = Map<(Part, Int, Int), Int>(), spare = 0, most = 0
  for index, memory in reverse memories {
    var stand_ins = enough_stand_ins
    for part in Part.all {
      if memory.doubt(part) >= hopeless { continue }
      place = memory.tug.place(part)
      edit later = visits.get_or_insert((part, band(place.x), band(place.y)), 0)
      stand_ins = min(stand_ins, later)
      later += 1
    }

    if index < memories.size - always_kept and stand_ins >= most {
      (spare, most) = (index, stand_ins)
    }
  }

  spare
}

// The row or the column of squares that a coordinate is in. The stage is far smaller than the
// limits.
fn band(coordinate: F64) -> Int {
  (coordinate / square_width).floor().to_int_clamped(-1000, 1000)
}

// One part's doubt has grown by this much, up to the limit, and the others are as they were.
pub spec fn is_doubted_by(before: Memory, after: Memory, part: Part, amount: Int) -> Bool {
  every i in 0..part_count {
    after.doubts[i]
      == min(before.doubts[i] + if i == Int(part) { amount } else { 0 }, greatest_doubt)
  }
}

// A memory has proved wrong about a part, so the body must have changed since it was made. That
// puts everything that's as old as it in doubt.
pub fn Memories.doubt_back_from(edit self, index: Int, part: Part, amount: Doubt) {
  claim @all.size == old @all.size
  claim every i, memory in @all { identical(memory.tug, old @all[i].tug) }
  claim every i, memory in @all {
    is_doubted_by(old @all[i], memory, part, if i <= index { amount } else { 0 })
  }

  for i in 0..min(index + 1, @all.size) {
    edit doubt = @all[i].doubts[Int(part)]
    doubt = min(Int(doubt) + amount, greatest_doubt)
  }
}

// The strings that wouldn't budge in its latest tug, whatever has happened to them since.
pub fn Memories.stuck(self) -> Stuck { @all.last()?.tug.stuck else all_free }

pub fn Memories.has_tugged(self, cord: Cord) -> Bool {
  @all.any(memory => memory.tug.pulls[Int(cord)] > 0)
}
