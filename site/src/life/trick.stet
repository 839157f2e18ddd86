// The tricks that the caretaker makes up.
import json { Json }
import ../body/skeleton { Hook, Pose, Skeleton, at_rest, hook_count }
import ../mind/plan { Goal }
import ../point { Point, at }
import ../senses { Part, Pull }
import ./curtains
import ./gesture { is_touching, touch_radius }

pub const fewest_beats = 2
pub const most_beats = 6

// A foot can touch a mark that's a little below the floor.
const lowest_mark = 20

// A part, and the mark that it has to touch. `x` and `y` are a grown-up's.
pub data Beat { part: Part, x: Int, y: Int }
pub Beat is Json

pub type Beats = List<Beat> where fewest_beats <= it.size <= most_beats

// The `id` tells it from a retired trick that had the same name and marks.
pub data Trick { key id: Size, name: Text, beats: Beats }
pub Trick is Json

// A trick is copied wherever it's used, and there are two ways to compare copies.
// - This one says whether they're the same trick, wherever their marks hang. It's safe with any
//   copy, even one from before a mark was moved, as a photo, a dialog or another tab may have.
// - `==` also compares the marks. It's only safe among the shelf, the ticks, the bill and the
//   lesson, which a move keeps in step. So it's kept for where the marks matter: asking about a
//   tick, adding an act to the bill, and moving a mark.
pub fn Trick.is_same_as(self, other: Trick) -> Bool { @id == other.id and @name == other.name }

pub fn Trick.with_mark_at(self, index: Size, place: Point) -> Trick {
  var moved = copy self
  moved.beats[index] = @beats[index].moved_to(place)
  moved
}

// The place is a grown-up's. The mark stays between the curtains, however large Pip grows.
pub fn Beat.moved_to(self, place: Point) -> Beat {
  Beat {
    part: @part,
    x: place.x.round().to_int_clamped(curtains.left, curtains.right),
    y: place.y.round().to_int_clamped(curtains.top, lowest_mark),
  }
}

pub fn Beat.place(self, size: F64) -> Point { at(F64(@x), F64(@y)) * size }
pub fn Beat.goal(self, size: F64) -> Goal { Goal { part: @part, place: @place(size) } }

// No hook moves a part faster than by this much for a full lift.
const fastest_swing = 350.0

// How far each hook is lifted, as a percentage, in the order of Hook.
type Lifts = [Pull; hook_count]

// Whether any tug touches the mark without swaying, if only these hooks are lifted. A mark that
// fails is refused, so this is exact, and leaves no tug out as a grid of poses would.
pub fn Beat.can_be_touched(self, hooks: [Hook]) -> Bool {
  claim if result {
    any pose: Pose { is_touch(self, pose) }
  }

  var highest: Lifts = [0; hook_count]
  for hook in hooks {
    if hook.moves(@part) { highest[Int(hook)] = 100 }
  }

  // Each entry stands for all the lifts from one set to another.
  var to_search: List<(Lifts, Lifts)> = [([0; hook_count], highest)]
  while to_search.pop() is some((low, high)) {
    var middle = copy low, leeway = 0, widest = 0
    for i in 0..hook_count {
      middle[i] = (low[i] + high[i]) / 2
      leeway += high[i] - middle[i]
      if high[i] - low[i] > high[widest] - low[widest] { widest = i }
    }

    // A lesson goes by where the part is seen, which is to the nearest whole step.
    pose = pose_of(middle)
    (tip, place) = (Skeleton(pose, 1.0).tip(@part), @place(1.0))
    if is_touching(tip, place, 1.0) and is_touching(tip.rounded(), place, 1.0) {
      prove is_touch(self, pose)
      return true
    }

    gap = tip.distance(place) - touch_radius
    if leeway == 0 or gap > fastest_swing * F64(leeway) / 100.0 { continue }

    var below = high, above = low
    below[widest] = middle[widest]
    above[widest] = middle[widest] + 1
    to_search.extend([(low, below), (above, high)])
  }

  false
}

fn pose_of(lifts: Lifts) -> Pose {
  claim every hook: Hook { 0.0 <= result[Int(hook)] <= 1.0 }

  var pose = at_rest
  for i, lift in lifts { pose[i] = F64(lift) / 100.0 }
  pose
}

// A grown-up can take this pose. Its part then touches the mark, and is seen to, as a lesson asks.
spec fn is_touch(beat: Beat, pose: Pose) -> Bool {
  opaque
  body = Skeleton(pose, 1.0)
  (every hook: Hook { 0.0 <= pose[Int(hook)] <= 1.0 })
    and is_touching(body.tip(beat.part), beat.place(1.0), 1.0)
    and is_touching(body.sight()[Int(beat.part)], beat.place(1.0), 1.0)
}
