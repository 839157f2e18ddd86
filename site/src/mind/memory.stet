// What the puppet remembers: its latest tugs, and how far it has come to doubt each.
import json { Json }
import ../senses { Cord, Part, Stuck, Tug, all_free, part_count }

pub const capacity = 500

// A doubt is a distance on the stage. A memory counts as having missed by that much more.
pub const greatest_doubt = 400
pub type Doubt = Int where 0 <= it <= greatest_doubt

// The doubts are in the order of Part, since an arm can go wrong while the legs work as ever.
pub data Memory { tug: Tug, doubts: [Doubt; part_count] = [0; part_count] }
pub Memory is Json

pub fn Memory.doubt(self, part: Part) -> F64 { F64(@doubts[Int(part)]) }

// The oldest comes first.
pub type Memories { pub readonly all: List<Memory> }
  claim @all.size <= capacity

pub Memories is Json

pub fn Memories.new() -> Memories { Memories { all: [] } }

// Adds a tug. If there's no room, the oldest is forgotten.
pub fn Memories.remember(edit self, tug: Tug) {
  spec forgotten = if old @all.size == capacity { 1 } else { 0 }
  claim identical(@all, (old @all)[forgotten..] + [Memory { tug }])

  if @all.size == capacity { _ = @all.remove(0) }
  @all.push(Memory { tug })
}

// One part's doubt has grown by this much, up to the limit, and the others are as they were.
pub spec fn is_doubted_by(before: Memory, after: Memory, part: Part, amount: Int) -> Bool {
  every i in 0..part_count {
    after.doubts[i]
      == min(before.doubts[i] + if i == Int(part) { amount } else { 0 }, greatest_doubt)
  }
}

// A memory has proved wrong about a part, so the body must have changed since it was made. That
// puts everything that's as old as it in doubt.
pub fn Memories.doubt_back_from(edit self, index: Int, part: Part, amount: Doubt) {
  claim @all.size == old @all.size
  claim every i, memory in @all { identical(memory.tug, old @all[i].tug) }
  claim every i, memory in @all {
    is_doubted_by(old @all[i], memory, part, if i <= index { amount } else { 0 })
  }

  for i in 0..min(index + 1, @all.size) {
    edit doubt = @all[i].doubts[Int(part)]
    doubt = min(Int(doubt) + amount, greatest_doubt)
  }
}

// The strings that wouldn't budge in its latest tug, whatever has happened to them since.
pub fn Memories.stuck(self) -> Stuck { @all.last()?.tug.stuck else all_free }

pub fn Memories.has_tugged(self, cord: Cord) -> Bool {
  @all.any(memory => memory.tug.pulls[Int(cord)] > 0)
}
