// The tricks that the caretaker makes up.
import json { Json }
import ../body/skeleton { Hook, Pose, Skeleton, at_rest }
import ../mind/plan { Goal }
import ../point { Point, at }
import ../senses { Part }
import ./gesture { is_touching, touch_radius }

pub const fewest_beats = 2
pub const most_beats = 6

// A part, and the mark that it has to touch. `x` and `y` are a grown-up's.
pub data Beat { part: Part, x: Int, y: Int }
pub Beat is Json

pub type Beats = List<Beat> where fewest_beats <= it.size <= most_beats

// The `id` tells it from a retired trick that had the same name and marks.
pub data Trick { key id: Size, name: Text, beats: Beats }
pub Trick is Json

// It's the same trick wherever its marks hang, and a photo has them where they hung that day.
pub fn Trick.is_same_as(self, other: Trick) -> Bool { @id == other.id and @name == other.name }

pub fn Trick.with_mark_at(self, index: Size, place: Point) -> Trick {
  var moved = copy self
  moved.beats[index] = @beats[index].moved_to(place)
  moved
}

// The place is a grown-up's. The mark stays between the curtains, however large Pip grows.
pub fn Beat.moved_to(self, place: Point) -> Beat {
  Beat {
    part: @part,
    x: place.x.round().to_int_clamped(-270, 290),
    y: place.y.round().to_int_clamped(-490, 20),
  }
}

pub fn Beat.place(self, size: F64) -> Point { at(F64(@x), F64(@y)) * size }
pub fn Beat.goal(self, size: F64) -> Goal { Goal { part: @part, place: @place(size) } }

// No hook moves a part faster than by this much for a full lift.
const fastest_swing = 350.0

// A mark that's this little beyond a part's reach gets the benefit of the doubt.
const hair = 0.5

// Whether any pose touches the mark, if only these hooks are lifted. A toy that's out of reach only
// gets advice, so a grid of poses will do for that. A trick is refused, so this leaves none out.
pub fn Beat.can_be_touched(self, hooks: [Hook]) -> Bool {
  claim if result {
    any pose: Pose { is_touch(self, pose) }
  }

  useful = hooks.filter(hook => hook.moves(@part))
  var middle = at_rest
  for hook in useful { middle[Int(hook)] = 0.5 }

  // Each entry stands for all the poses whose useful hooks are within some leeway of its own.
  var to_search: List<(Pose, F64)> = [(middle, 0.5)]
  while to_search.pop() is some((pose, leeway)) {
    gap = Skeleton(pose, 1.0).tip(@part).distance(@place(1.0)) - touch_radius
    if gap <= hair { return true }
    if gap > fastest_swing * leeway * F64(useful.size) { continue }
    for corner in 0..1 << useful.size {
      var nearby = pose
      for i, hook in useful {
        nearby[Int(hook)] += leeway * if (corner >> i) & 1 == 1 { 0.5 } else { -0.5 }
      }

      to_search.push((nearby, leeway / 2.0))
    }
  }

  false
}

// A grown-up can take this pose. Its part then touches the mark, and is seen to, as a lesson asks.
spec fn is_touch(beat: Beat, pose: Pose) -> Bool {
  body = Skeleton(pose, 1.0)
  (every hook: Hook { 0.0 <= pose[Int(hook)] <= 1.0 })
    and is_touching(body.tip(beat.part), beat.place(1.0), 1.0)
    and is_touching(body.sight()[Int(beat.part)], beat.place(1.0), 1.0)
}
