// Choosing where to practice, when there's no toy to go for.
import random { Rng }
import ../point { Point, at }
import ../senses { Part }
import ./memory { Memory, hopeless }

// "Lately" means in this many tugs.
pub const lately = 10

pub const patch_radius = 30.0

// The places around it where it can practice. `x` and `y` are a grown-up's.
pub table Patch | label: Str        | part: Part  | x: F64 | y: F64 {
  hand_high     | "Hand up high"    | :hand       | 95.0   | -400.0
  hand_ahead    | "Hand out ahead"  | :hand       | 168.0  | -305.0
  hand_low      | "Hand down low"   | :hand       | 115.0  | -190.0
  nose_up       | "Nose in the air" | :nose       | 52.0   | -352.0
  nose_down     | "Nose down low"   | :nose       | 178.0  | -232.0
  front_low     | "Front foot low"  | :front_foot | 92.0   | -52.0
  front_high    | "Front foot high" | :front_foot | 152.0  | -135.0
  back_low      | "Back foot low"   | :back_foot  | -98.0  | -52.0
  back_high     | "Back foot high"  | :back_foot  | -148.0 | -165.0
}

pub fn Patch.center(self, size: F64) -> Point { at(@x, @y) * size }

// The places in a patch that it aims for, and judges itself by.
pub fn Patch.spots(self, size: F64) -> List<Point> {
  List.filled_by(3, i => @center(size) + at(0.0, -0.6 * patch_radius * size).turned(120.0 * F64(i)))
}

// How near the best trusted tugs have come to a patch's spots, as a percentage.
fn skill_in(memories: [Memory], patch: Patch, size: F64) -> Int {
  spots = patch.spots(size)
  var total_gap = 0.0
  for spot in spots {
    var gap = hopeless
    for memory in memories {
      gap = min(gap, memory.tug.place(patch.part).distance(spot) + memory.doubt(patch.part))
    }

    total_gap += gap
  }

  (100.0 * (1.0 - total_gap / F64(spots.size) / hopeless)).round().to_int_clamped(0, 100)
}

// `gain` is how much of the skill it owes to its latest tugs.
pub data Progress { key patch: Patch, skill: Int, gain: Int }

pub fn take_stock(memories: [Memory], size: F64) -> List<Progress> {
  claim result.size == Patch.all.size
  claim every i, progress in result { progress.patch == Patch.all[i] }
  claim every progress in result {
    before = skill_in(memories[..max(memories.size - lately, 0)], progress.patch, size)
    progress.skill == skill_in(memories, progress.patch, size)
      and progress.gain == progress.skill - before
  }

  earlier = memories[..max(memories.size - lately, 0)]
  Patch.all.map(patch => {
    skill = skill_in(memories, patch, size)
    Progress { patch, skill, gain: skill - skill_in(earlier, patch, size) }
  })
}

// A position in the stock, which is likelier to be that of a patch where it has much to learn.
pub fn whim(stock: [Progress], edit rng: Rng) -> Size {
  weights = stock.map(progress => F64(105 - progress.skill))
  rng.weighted(weights) else panic("every patch has some weight")
}

// Picks the patch that has improved most. The one at `tiebreak` wins a tie, as when none has
// improved.
pub fn most_improved(stock: [Progress], tiebreak: Size) -> Progress {
  require not stock.is_empty()

  claim stock.has(result)
  claim every other in stock { result.gain >= other.gain }

  var best = stock[tiebreak % stock.size]
  for progress in stock {
    if progress.gain > best.gain { best = progress }
  }

  best
}
