// All that lasts from one visit to the next.
import json { Json }
import ./album { Album, Photo }
import ./gesture { Gesture }
import ./puppet { Puppet }

// `mastered` has the gestures that it has done since it last grew, and hasn't fluffed in a show.
// `ovation` is the number of the tug that ended its first faultless show.
pub data Life {
  puppet: Puppet = Puppet(),
  album: Album = Album(),
  mastered: List<Gesture> = [],
  ovation: Size? = none,
}

pub Life is Json

pub fn Life.mastered_count(self) -> Int { Gesture.all.count(gesture => @mastered.has(gesture)) }

// Says whether this was the first time.
pub fn Life.record(edit self, photo: Photo) -> Bool {
  if not @mastered.has(photo.gesture) { @mastered.push(photo.gesture) }
  @album.keep(photo)
}

// Whether it has done what this age asks of it, and has all its strings.
pub fn Life.is_ready(self) -> Bool {
  @mastered_count() >= @puppet.age.lessons and @puppet.rig.snapped_cords().is_empty()
}

pub fn Life.can_grow(self) -> Bool { @is_ready() and @puppet.age != :trouper }
pub fn Life.can_perform(self) -> Bool { @is_ready() and @puppet.age == :trouper }

pub fn Life.grow(edit self) {
  @puppet.grow()
  @mastered.clear()
}
