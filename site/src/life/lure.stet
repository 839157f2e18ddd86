// What Pip has to touch for an act: a gesture's toy, wherever that hangs, or a trick's marks.
import ../mind/plan { Goal }
import ../point { Point }
import ./act { Act }
import ./gesture { Gesture, usual_place }
import ./trick { Trick }

pub type Lure = toy(gesture: Gesture, place: Point) | marks(Trick)

// A toy hangs in its usual place until it's moved.
pub fn usual_lure(act: Act, size: F64) -> Lure {
  claim result.act() == act

  match act {
    :gesture(gesture) => :toy(gesture, usual_place(gesture) * size)
    :trick(trick) => :marks(trick)
  }
}

pub fn Lure.act(self) -> Act {
  match self {
    :toy(gesture, _) => :gesture(gesture)
    :marks(trick) => :trick(trick)
  }
}

pub fn Lure.toy_place(self) -> Point? {
  if self is :toy(_, place) { place } else { none }
}

// The goals come round again, since a gesture may have more beats than goals.
pub fn Lure.goal(self, beat: Size, size: F64) -> Goal {
  goals = match self {
    :toy(gesture, place) => gesture.goals(place, size)
    :marks(trick) => trick.beats.map(it => it.goal(size))
  }

  goals[beat % goals.size]
}

// Whether touching its goals would look like its act.
pub fn Lure.looks_right(self, size: F64) -> Bool {
  self is not :toy(gesture, place) or gesture.suits(place, size)
}
