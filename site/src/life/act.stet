// Something that can be taught, photographed and performed: a gesture, or a trick.
import json { Json }
import ../mind/plan { Goal }
import ../point { Point }
import ./gesture { Gesture, usual_place }
import ./trick { Trick }

pub type Act = gesture(Gesture) | trick(Trick)
pub Act is Json

// Unlike `==`, this takes no notice of where a trick's marks hang.
pub fn Act.is_same_as(self, other: Act) -> Bool {
  if self is :trick(one) and other is :trick(another) { return one.is_same_as(another) }
  self == other
}

// What it's called in a sentence.
pub fn Act.name(self) -> Text {
  match self {
    :gesture(gesture) => gesture.name
    :trick(trick) => trick.name
  }
}

// What it's called in a list.
pub fn Act.label(self) -> Text {
  if self is :gesture(gesture) { gesture.label } else { @name() }
}

// How many touches in a row it takes.
pub fn Act.touches(self) -> Int {
  match self {
    :gesture(gesture) => gesture.touches
    :trick(trick) => trick.beats.size
  }
}

// Whether it goes from one beat straight to the next.
pub fn Act.has_rhythm(self) -> Bool { self is not :gesture(gesture) or gesture.has_rhythm() }

// Where its toy hangs until it's moved. A trick has no toy, and takes no notice of this.
pub fn Act.usual_place(self, size: F64) -> Point {
  if self is :gesture(gesture) { usual_place(gesture) * size } else { Point {} }
}

// What the puppet has to touch, in turn.
pub fn Act.goals(self, toy_place: Point, size: F64) -> List<Goal> {
  match self {
    :gesture(gesture) => gesture.goals(toy_place, size)
    :trick(trick) => trick.beats.map(beat => beat.goal(size))
  }
}

pub fn Act.goal(self, beat: Size, toy_place: Point, size: F64) -> Goal {
  goals = @goals(toy_place, size)
  goals[beat % goals.size]
}

// Whether touching its goals would look like it.
pub fn Act.suits(self, toy_place: Point, size: F64) -> Bool {
  self is not :gesture(gesture) or gesture.suits(toy_place, size)
}
