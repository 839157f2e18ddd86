// The gestures that can be taught, and the toy that tempts the puppet into each.
import json { Json }
import ../body/skeleton { Hook, Skeleton, at_rest }
import ../mind/plan { Goal }
import ../point { Point, at }
import ../senses { Part }
import ./puppet { Puppet }

// A gesture is done when the toy is touched `touches` times in a row, on purpose.
pub table Gesture | label: Str | toy: Str    | touches: Int {
  reach           | "Reach"    | "Star"      | 2
  wave            | "Wave"     | "Butterfly" | 4
  bow             | "Bow"      | "Flower"    | 2
  kick            | "Kick"     | "Ball"      | 2
  jig             | "Jig"      | "Bells"     | 4
}

pub Gesture is Json

// These go from one beat straight to the next. The others go back to rest between touches.
pub fn Gesture.has_rhythm(self) -> Bool { self is :wave | :jig }

// A part touches a toy if it comes this near, for a grown-up.
pub const touch_radius = 24.0

// Where a grown-up's toy hangs until it's moved.
pub table usual_place(gesture: Gesture) -> Point {
  :reach => at(174.0, -312.0)
  :wave  => at(122.0, -372.0)
  :bow   => at(182.0, -226.0)
  :kick  => at(150.0, -118.0)
  :jig   => at(122.0, -78.0)
}

// What the puppet has to touch, in turn, if the toy hangs at this place. The butterfly flits from
// side to side, and there's a bell for each foot.
pub fn Gesture.goals(self, place: Point, size: F64) -> List<Goal> {
  claim 1 <= result.size <= 2

  flit = at(34.0, 22.0) * size
  match self {
    :reach => [Goal { part: :hand, place }]
    :wave => [Goal { part: :hand, place: place - flit }, Goal { part: :hand, place: place + flit }]
    :bow => [Goal { part: :nose, place }]
    :kick => [Goal { part: :front_foot, place }]
    :jig => [
      Goal { part: :front_foot, place: at(place.x.abs(), place.y) },
      Goal { part: :back_foot, place: at(-place.x.abs(), place.y) },
    ]
  }
}

// Whether touching a toy here would look like the gesture. A sniff at head height isn't a bow.
pub fn Gesture.suits(self, place: Point, size: F64) -> Bool {
  grown = place / size
  match self {
    :reach => grown.x >= 155.0
    :wave => grown.y <= -345.0
    :bow => grown.y >= -255.0
    :kick => grown.y <= -80.0
    :jig => grown.y <= -55.0
  }
}

pub fn is_touching(tip: Point, place: Point, size: F64) -> Bool {
  tip.distance(place) <= touch_radius * size
}

// What the caretaker can see is wrong with where a toy hangs. The puppet is never told.
pub type Snag = out_of_reach | held_back | too_easy

pub fn find_snag(puppet: Puppet, gesture: Gesture, place: Point) -> Snag? {
  size = puppet.size()
  goals = gesture.goals(place, size)
  if not goals.all(goal => can_touch(goal, Hook.all, size)) { return :out_of_reach }
  working = puppet.rig.working_hooks()
  if not goals.all(goal => can_touch(goal, working, size)) { return :held_back }

  if gesture.suits(place, size) { none } else { :too_easy }
}

// Tries a grid of poses, in which only the given hooks are lifted.
fn can_touch(goal: Goal, hooks: [Hook], size: F64) -> Bool {
  notches = 13
  useful = hooks.filter(hook => hook.moves(goal.part))
  for code in 0..notches.pow(useful.size) {
    var pose = at_rest, rest = code
    for hook in useful {
      pose[Int(hook)] = F64(rest % notches) / F64(notches - 1)
      rest /= notches
    }

    if is_touching(Skeleton(pose, size).tip(goal.part), goal.place, size) { return true }
  }

  false
}
