// What the caretaker might do next.
import ../body/skeleton { Hook }
import ../senses { Cord }
import ./act { Act }
import ./gesture { Gesture, Snag, find_snag }
import ./nursery { Nursery }
import ./routine { Routine }

pub type Advice =
  | welcome
  | pick_toy
  | coach(Act)
  | snag(Gesture, Snag)
  | held_back(beat: Size)
  | birthday
  | restring(List<Cord>)
  | rusty(Gesture)
  | opening_night
  | hush
  | rehearse(Gesture)
  | famous

// What's beside the tally: a button, or a word on what the gestures are needed for.
pub type Offer = birthday | new_strings | encore(Gesture) | show | not_yet | nothing

pub data Guidance { advice: Advice, offer: Offer }

pub fn guide(nursery: Nursery) -> Guidance {
  // Whatever it says, it offers just what has been earned, unless Pip is performing.
  spec is_offstage = not nursery.is_performing()
  claim (result.offer == :birthday) == (is_offstage and nursery.life.can_grow())
  claim (result.offer == :show) == (is_offstage and nursery.life.can_perform())

  advice = advise(nursery)
  offer: Offer = match advice {
    :hush => :nothing
    _ if nursery.life.can_grow() => :birthday
    _ if nursery.life.can_perform() => :show
    :restring(_) => :new_strings
    :rusty(gesture) => :encore(gesture)
    else => :not_yet
  }

  Guidance { advice, offer }
}

fn advise(nursery: Nursery) -> Advice {
  life = nursery.life
  if nursery.is_performing() { return :hush }
  snapped = life.puppet.rig.snapped_cords()
  if not snapped.is_empty() { return :restring(snapped) }
  if nursery.lesson?.lure is some(:toy(gesture, place))
      and find_snag(life.puppet, gesture, place) is some(snag) {
    return :snag(gesture, snag)
  }

  if nursery.lesson?.lure is some(:marks(trick)) {
    // Searching for a mark at the very edge is slow, so it's left out when there's no help to
    // blame. Nor is help to blame for an older save's mark that's out of reach anyway.
    working = life.puppet.rig.working_hooks()
    if life.puppet.rig.is_helped()
        and trick.beats.find_where(
          beat => not beat.can_be_touched(working) and beat.can_be_touched(Hook.all)
        ) is some(beat) {
      return :held_back(beat)
    }

    // A trick is no step toward anything, so it's coached even when Pip is ready to move on.
    if not life.has_tick(:trick(trick)) { return :coach(:trick(trick)) }
  }

  if life.can_grow() { return :birthday }
  if life.can_perform() {
    return if life.ovation is none { :opening_night } else { :famous }
  }

  if nursery.lesson is some(lesson) {
    return if life.has_tick(lesson.act()) { :pick_toy } else { :coach(lesson.act()) }
  }

  if life.album.photos.is_empty() { return :welcome }
  if nursery.fluffed_in_show().first_where(gesture => not life.has_tick(:gesture(gesture)))
      is some(gesture) {
    return :rehearse(gesture)
  }

  for photo in life.album.photos {
    :gesture(gesture) = photo.act else continue
    if life.has_tick(photo.act) { continue }
    if Routine.would_slip(photo, life.puppet) { return :rusty(gesture) }
  }

  :pick_toy
}
