// A trick that's being invented, and what would stop it from being kept.
import unicode
import ../body/skeleton { Hook }
import ../point { Point }
import ./gesture { Gesture }
import ./trick { Beat, Trick, fewest_beats, most_beats }

pub const longest_name = 20
pub const most_tricks = 6

// `chosen` is the beat whose mark is being placed.
pub data Draft { name: Text, beats: List<Beat>, chosen: Size = 0 }

pub type Refusal =
  | name_blank
  | name_too_long
  | name_taken
  | beat_count
  | out_of_reach(beat: Size)
  | shelf_full

// A new beat starts at one of these, so that it's in reach and doesn't hide another.
const fresh_beats: List<Beat> = [
  Beat { part: :hand, x: 150, y: -360 },
  Beat { part: :front_foot, x: 120, y: -84 },
  Beat { part: :back_foot, x: -120, y: -84 },
  Beat { part: :nose, x: 156, y: -276 },
  Beat { part: :hand, x: 120, y: -180 },
  Beat { part: :back_foot, x: -156, y: -144 },
]

pub fn Draft.new() -> Draft { Draft { name: "", beats: fresh_beats[..fewest_beats] } }

pub fn Draft.add_beat(edit self) {
  if @beats.size >= most_beats { return }
  @chosen = @beats.size
  @beats.push(fresh_beats.first_where(beat => not @beats.has(beat)) else panic("there are six"))
}

// There's always a beat to choose.
pub fn Draft.remove_beat(edit self, index: Size) {
  if @beats.size == 1 { return }
  _ = @beats.remove(index)
  @chosen = min(index, @beats.size - 1)
}

pub fn Draft.move_chosen_mark(edit self, place: Point) {
  @beats[@chosen] = @beats[@chosen].moved_to(place)
}

pub fn Draft.trimmed_name(self) -> Text { unicode.trim(@name) }

pub fn Draft.refusal(self, shelf: [Trick]) -> Refusal? {
  if not is_visible(@name) { return :name_blank }
  if unicode.grapheme_count(@trimmed_name()) > longest_name { return :name_too_long }
  if Gesture.all.any(gesture => is_same_name(gesture.label, @name))
      or shelf.any(trick => is_same_name(trick.name, @name)) {
    return :name_taken
  }

  if not (fewest_beats <= @beats.size <= most_beats) { return :beat_count }
  if @beats.find_where(beat => not beat.can_be_touched(Hook.all)) is some(beat) {
    return :out_of_reach(beat)
  }

  if shelf.size >= most_tricks { :shelf_full } else { none }
}

fn is_visible(name: Str) -> Bool {
  name.chars.any(
    c => not c.is_space() and unicode.char_width(c) > 0 and not unicode.is_default_ignorable(c)
  )
}

fn is_same_name(one: Str, other: Str) -> Bool { unicode.name_key(one) == unicode.name_key(other) }
