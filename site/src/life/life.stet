// All that lasts from one visit to the next.
import json { Json }
import ../body/skeleton { Hook }
import ./act { Act }
import ./album { Album, Photo }
import ./bill { Bill }
import ./draft { Draft, Refusal, most_tricks }
import ./gesture { Gesture }
import ./puppet { Puppet }
import ./trick { Trick }

pub type Tricks = List<Trick> where it.size <= most_tricks

// `mastered` has the acts that it has done since it last grew or their marks last moved, and hasn't
// fluffed on stage.
// `ovation` is the number of the tug that ended its first faultless show.
// `next_trick_id` outlasts the tricks, and even the puppet, so no trick's id is given out again.
pub data Life {
  puppet: Puppet = Puppet(),
  album: Album = Album(),
  mastered: List<Act> = [],
  ovation: Size? = none,
  tricks: Tricks = [],
  bill: Bill = Bill(),
  next_trick_id: Size = 0,
}

pub Life is Json {
  is_saved = true
  version = 2

  fn upgrade(take old: LifeV1) -> Life {
    mastered = old.mastered.map(gesture => Act.gesture(gesture))
    Life { puppet: old.puppet, album: old.album, mastered, ovation: old.ovation }
  }
}

// A life as it was saved before there were tricks.
data LifeV1 {
  puppet: Puppet = Puppet(),
  album: Album = Album(),
  mastered: List<Gesture> = [],
  ovation: Size? = none,
}

pub LifeV1 is Json

// A trick's tick is for its marks just where they hung when it was earned.
pub fn Life.has_tick(self, act: Act) -> Bool { @mastered.has(act) }

pub fn Life.clear_tick(edit self, act: Act) { @mastered.retain(other => not other.is_same_as(act)) }

pub fn Life.mastered_count(self) -> Int {
  Gesture.all.count(gesture => @has_tick(:gesture(gesture)))
}

// Says whether this was the first time.
pub fn Life.record(edit self, photo: Photo) -> Bool {
  claim @mastered.has(photo.act) and @album.has(photo.act)
  claim every act in @mastered { old @mastered.has(act) or act == photo.act }

  if not @has_tick(photo.act) { @mastered.push(photo.act) }
  @album.keep(photo)
}

// Whether it has done what this age asks of it, and has all its strings.
pub fn Life.is_ready(self) -> Bool {
  @mastered_count() >= @puppet.age.lessons and @puppet.rig.snapped_cords().is_empty()
}

pub fn Life.can_grow(self) -> Bool { @is_ready() and @puppet.age != :trouper }
pub fn Life.can_perform(self) -> Bool { @is_ready() and @puppet.age == :trouper }

// What stops a matinee from going on.
pub type Hitch = empty_bill | snapped_string

pub fn Life.hitch(self) -> Hitch? {
  if @bill.billings.is_empty() { return :empty_bill }
  if @puppet.rig.snapped_cords().is_empty() { none } else { :snapped_string }
}

pub fn Life.grow(edit self) {
  @puppet.grow()
  @mastered.clear()
}

// Puts a draft on the shelf, or says why it can't.
pub fn Life.invent(edit self, draft: Draft) -> Refusal? {
  claim result == draft.refusal(old @tricks)
  claim if result is not none { identical(self, old self) }

  // It's a different trick from any that's on the shelf or in the album, and nothing else changes.
  claim if result is none {
    trick = @tricks[@tricks.size - 1]
    identical(self, Life { ..old self, tricks: @tricks, next_trick_id: @next_trick_id })
      and @tricks == old @tricks + [trick]
      and trick.name == draft.trimmed_name()
      and trick.beats == draft.beats
      and (every beat in trick.beats { beat.can_be_touched(Hook.all) })
      and not old @tricks.any(other => other.is_same_as(trick))
      and not @album.has(:trick(trick))
      and not old @has_had(trick)
      and @has_had(trick)
  }

  if draft.refusal(@tricks) is some(refusal) { return refusal }
  id = @unused_id()
  @tricks.push(Trick { id, name: draft.trimmed_name(), beats: draft.beats })
  @next_trick_id = id + 1
  none
}

// Whether it has shelved this trick, though it may have retired it since. A tab that hadn't heard
// of the trick has either not given out its id, or given it to another.
pub fn Life.has_had(self, trick: Trick) -> Bool {
  trick.id < @next_trick_id
    and @tricks.all(other => other.id != trick.id or other.is_same_as(trick))
}

pub fn Life.is_shelved(self, trick: Trick) -> Bool { @tricks.any(other => other.is_same_as(trick)) }

// An older save has no `next_trick_id`, but has ids on its shelf and in its album.
fn Life.unused_id(self) -> Size {
  claim result >= @next_trick_id
  claim every trick in @tricks { trick.id < result }
  claim every photo in @album.photos {
    if photo.act is :trick(trick) { trick.id < result }
  }

  var id = @next_trick_id
  for trick in @tricks { id = max(id, trick.id + 1) }
  for photo in @album.photos {
    if photo.act is :trick(trick) { id = max(id, trick.id + 1) }
  }

  id
}

// The shelf and the bill each have a copy of the trick. So may the album, but a photo never
// changes.
pub fn Life.revise(edit self, trick: Trick, revised: Trick) {
  @tricks = @tricks.map(other => if other == trick { revised } else { other })
  @bill.substitute(:trick(trick), :trick(revised))
}

pub fn Life.retire(edit self, trick: Trick) {
  @bill.strike(:trick(trick))
  @clear_tick(:trick(trick))
  @tricks.retain(other => not other.is_same_as(trick))
}

pub spec fn Life.shelf(self) -> [Act] { @tricks.map(trick => Act.trick(trick)) }

// The acts that can go on the bill, in the shelf's order.
pub fn Life.repertoire(self) -> List<Act> {
  shelf = Gesture.all.map(gesture => Act.gesture(gesture)) + @tricks.map(trick => Act.trick(trick))
  shelf.filter(act => @album.has(act))
}
