// The gestures that can be taught, and the toy that tempts the puppet into each.
import json { Json }
import ../body/pose_grid { PoseGrid }
import ../body/skeleton { Hook }
import ../mind/plan { Goal }
import ../point { Point, at }
import ./puppet { Puppet }

// A gesture is done when the toy is touched `touches` times in a row, on purpose.
pub table Gesture | label: Str | toy: Str    | touches: Int {
  reach           | "Reach"    | "Star"      | 2
  wave            | "Wave"     | "Butterfly" | 4
  bow             | "Bow"      | "Flower"    | 2
  kick            | "Kick"     | "Ball"      | 2
  jig             | "Jig"      | "Bells"     | 4
}

pub Gesture is Json

// These go from one beat straight to the next. The others go back to rest between touches.
pub fn Gesture.has_rhythm(self) -> Bool { self is :wave | :jig }

// A part touches a toy if it comes this near, for a grown-up.
pub const touch_radius = 24.0

// Where a grown-up's toy hangs until it's moved.
pub table usual_place(gesture: Gesture) -> Point {
  :reach => at(174.0, -312.0)
  :wave  => at(122.0, -372.0)
  :bow   => at(182.0, -226.0)
  :kick  => at(150.0, -118.0)
  :jig   => at(122.0, -78.0)
}

// What the puppet has to touch, in turn, if the toy hangs at this place. The butterfly flits from
// side to side, and there's a bell for each foot.
pub fn Gesture.goals(self, place: Point, size: F64) -> List<Goal> {
  claim 1 <= result.size <= 2

  flit = at(34.0, 22.0) * size
  match self {
    :reach => [Goal { part: :hand, place }]
    :wave => [Goal { part: :hand, place: place - flit }, Goal { part: :hand, place: place + flit }]
    :bow => [Goal { part: :nose, place }]
    :kick => [Goal { part: :front_foot, place }]
    :jig => [
      Goal { part: :front_foot, place: at(place.x.abs(), place.y) },
      Goal { part: :back_foot, place: at(-place.x.abs(), place.y) },
    ]
  }
}

// Whether touching a toy here would look like the gesture. A sniff at head height isn't a bow.
pub fn Gesture.suits(self, place: Point, size: F64) -> Bool {
  grown = place / size
  match self {
    :reach => grown.x >= 155.0
    :wave => grown.y <= -345.0
    :bow => grown.y >= -255.0
    :kick => grown.y <= -80.0
    :jig => grown.y <= -55.0
  }
}

pub fn is_touching(tip: Point, place: Point, size: F64) -> Bool {
  tip.distance(place) <= touch_radius * size
}

// What the caretaker can see is wrong with where a toy hangs. The puppet is never told.
pub type Snag = out_of_reach | held_back | too_easy

pub fn find_snag(puppet: Puppet, gesture: Gesture, place: Point) -> Snag? {
  size = puppet.size()
  goals = gesture.goals(place, size)
  if not goals.all(goal => seems_in_reach(goal, Hook.all, size)) { return :out_of_reach }
  working = puppet.rig.working_hooks()
  if not goals.all(goal => seems_in_reach(goal, working, size)) { return :held_back }

  if gesture.suits(place, size) { none } else { :too_easy }
}

// A toy only gets advice, so a grid of poses will do, though it can miss a touch at the very edge.
// A mark gets the exact `Beat.can_be_touched`.
fn seems_in_reach(goal: Goal, hooks: [Hook], size: F64) -> Bool {
  notches = 13
  PoseGrid(goal.part, hooks, notches, size).any(tip => is_touching(tip, goal.place, size))
}
