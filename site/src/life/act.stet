// Something that can be taught, photographed and performed: a gesture, or a trick.
import json { Json }
import ./gesture { Gesture }
import ./trick { Trick }

pub type Act = gesture(Gesture) | trick(Trick)
pub Act is Json

// Unlike `==`, this takes no notice of where a trick's marks hang. See `Trick.is_same_as`.
pub fn Act.is_same_as(self, other: Act) -> Bool {
  if self is :trick(one) and other is :trick(another) { return one.is_same_as(another) }
  self == other
}

// What it's called in a sentence.
pub fn Act.name(self) -> Text {
  match self {
    :gesture(gesture) => gesture.name
    :trick(trick) => trick.name
  }
}

// What it's called in a list.
pub fn Act.label(self) -> Text {
  if self is :gesture(gesture) { gesture.label } else { @name() }
}

// How many touches in a row it takes.
pub fn Act.touches(self) -> Int {
  match self {
    :gesture(gesture) => gesture.touches
    :trick(trick) => trick.beats.size
  }
}

// Whether it goes from one beat straight to the next.
pub fn Act.has_rhythm(self) -> Bool { self is not :gesture(gesture) or gesture.has_rhythm() }
