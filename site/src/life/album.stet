// The album, which keeps the first time that each gesture or trick went right.
import json { Json }
import ../body/age { Age }
import ../body/rig { Rig }
import ../body/skeleton { Pose }
import ../point { Point }
import ../senses { Part, Pulls }
import ./act { Act }
import ./gesture { Gesture }

// One touch of the toy. It has its own rig, since the caretaker may see to the strings during a
// row.
pub data Frame { part: Part, pulls: Pulls, pose: Pose, rig: Rig? = none }
pub Frame is Json

pub type Frames = List<Frame> where it.size >= 1

// A photo keeps the body and strings of its day, so it looks the same however the puppet changes.
// Every saved photo has a `toy_place`, but a trick's is (0, 0), and is never read.
pub data Photo { act: Act, age: Age, rig: Rig, tug_number: Size, toy_place: Point, frames: Frames }

pub Photo is Json {
  version = 2

  fn upgrade(take old: PhotoV1) -> Photo {
    PhotoV1 { gesture, age, rig, tug_number, toy_place, frames } = take old
    Photo { act: :gesture(gesture), age, rig, tug_number, toy_place, frames }
  }
}

// A photo as it was saved before there were tricks.
data PhotoV1 {
  gesture: Gesture,
  age: Age,
  rig: Rig,
  tug_number: Size,
  toy_place: Point,
  frames: Frames,
}

pub PhotoV1 is Json

// The strings that a touch was made on. An older save has only those of the last touch, whose help
// mustn't hold back the others.
pub fn Photo.rig_in(self, frame: Frame) -> Rig {
  if frame.rig is some(rig) { return rig }
  var unhelped = copy @rig
  unhelped.let_go()
  unhelped
}

pub type Album { pub readonly photos: List<Photo> }
  // allow(slow-guard): each photo takes a whole lesson to earn.
  claim every later in 0..@photos.size {
    every earlier in 0..later { not @photos[earlier].act.is_same_as(@photos[later].act) }
  }

pub Album is Json

pub fn Album.new() -> Album { Album { photos: [] } }

pub fn Album.has(self, act: Act) -> Bool { @photos.any(photo => photo.act.is_same_as(act)) }

pub fn Album.photo_of(self, act: Act) -> Photo? {
  @photos.first_where(photo => photo.act.is_same_as(act))
}

// Keeps a photo if it's the first of its act, and says whether it was.
pub fn Album.keep(edit self, photo: Photo) -> Bool {
  claim result == every kept in old @photos { not kept.act.is_same_as(photo.act) }
  claim identical(@photos, if result { old @photos + [photo] } else { old @photos })

  if @has(photo.act) { return false }
  @photos.push(photo)
  true
}
